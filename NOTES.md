# Notes

## Rules that must always hold
1. No fan is ever set above its rated maximum.
2. Every surviving zone, which is one that's neither failed nor weak, still gets at least its own required airflow.
3. A failed or weak zone is delivered the sum of each neighbour's increase times its coupling. A zone's airflow plus what it's delivered meets its requirement, or the plan reports exactly what's missing.
4. No zone is short while one of its working fans, or a surviving neighbour that reaches it, has headroom, and a plan asks nothing of a failed zone's fans.
5. A failure or a repair that was acknowledged always reaches the published plan, and an older plan never replaces a newer one.
6. A hall's staff see only their own hall.
7. Only the building controller reports failures and repairs, and its key can do nothing else but read the current plan.
8. A failed zone stays in its hall's plan until it's repaired.
9. A plan never overcounts if the unshared zones alone could leave the same shortfalls.
10. A layout sent with a tag never replaces any layout but that tag's.
11. A dead fan is asked for no air, and stays in its hall's plan until its own repair.
12. A plan that was created at or after a clearing's `before`, or that belongs to another hall, is never removed. Nor is a hall's current plan, even if it's stale, and it isn't counted in `removed`.
13. A plan is served whole or not at all, even while it's being removed, or after a crash.
14. A hall's zones and fans can be listed to the last page, however many plans it or any other hall has. A page of an ordinary search takes under 2 s, with nobody clearing plans or tending the database.
15. A small hall's report reaches its plan in under 3 s, even with 40 saves of other halls' layouts under way.
16. A request with a parameter that its route doesn't take changes nothing, and nor does a report with any body but an empty one or `{}`.
17. A plan's `created_at` is no earlier than the arrival of any report or layout that it shows, or than the date of its hall's previous plan, and no later than when it can first be read. So a plan that shows a report is never removed by clearing before a time when that report hadn't yet been sent.

## Other rules
- Requirements, ratings, settings and percentages are whole numbers. What's delivered and the shortfall have two exact decimal places, so nothing is rounded.
- An engineer sees every hall. A member of a hall's staff belongs to one hall, and only reads.
- A fan that's reported failed is *dead* until its own repair, and keeps its rating. Reports on a fan and on its zone are independent, so neither ends or overrides the other, and a fan can be reported while its zone is failed.
- A zone that hasn't failed is *weak* if its working fans' ratings total less than its requirement, even if every fan is dead. They run at their ratings, and it gives nothing to others. Neighbours cover its *need*, which is its requirement less its airflow, as they do a failed zone's requirement.
- A failed zone is planned the same whatever its fans, and is never weak. Its dead fans still count in `dead_fans`.
- A surviving zone that isn't raised moves exactly its requirement, divided among its working fans in proportion to their ratings. An increase is divided in proportion to what each has left, so no fan slows down when its zone is raised.
- One failed or weak zone is covered with the least extra airflow in all, by raising the best-coupled neighbours first. With several, no zone could be turned down without hurting one of them, but the total may not be the least.
- One increase counts toward every failed or weak zone that it reaches, at each one's own coupling. A surviving zone is *shared* if its couplings to those zones total over 100%, so that more air is counted than it adds. A plan that raises one says `overcounts: true`, and its shortfall may be too low.
- A shared zone is the last resort. It's only raised if one unit less would leave a zone short, or shorter, even with every unshared zone flat out and the other shared zones as planned.
- A published plan is never rewritten, so one from an earlier build may overcount needlessly until the hall's next failure, repair or layout. One from before fans could be reported shows no dead fan or weak zone.
- An increase is a whole number, so a failed or weak zone may get a fraction of a unit more than it needs. With several such zones it may get much more, from a neighbour that's raised for another.
- A coupling has one direction, and is a whole percentage from 0 to 100. It only joins zones of one hall, and air isn't passed on through a third zone.
- A layout is refused if a zone's own fans, dead ones included, can't meet its requirement.
- Every accepted layout gets a new tag, even if it's the same as the last, and no two halls share one. Reports don't change it. An `if-match` has to be exactly the current tag, with its quotes, or `*`, so a weak tag or a list of tags gets 412.
- A layout's refusals come in this order: 400 if it's invalid, 404 for an unknown hall, 412 `layout_changed`, 409 `zone_failed`, and 409 `fan_failed`.
- Headroom is rated airflow that isn't in use. A dead fan has none, and nor do a failed or weak zone and its fans. A fan is listed with its zone's shortfall.
- A fan `is_failed` if it's dead or its zone is failed. A zone `is_failed` only if the whole zone was reported.
- Only a repair ends a failure, and a zone or a fan with a new name counts as working.
- A layout that leaves out a failed zone is refused once the failure is acknowledged, planned or not. If the two arrive together, either the layout is refused or the failure gets 404. Other edits to a failed zone are allowed.
- The same goes for a layout that leaves a dead fan out of its zone, by renaming, moving or removing the fan or the zone. The refusal names the first by zone name and then fan name, in the order that `GET /halls/:hall/layout` lists them. A dead fan's rating may be edited, and it stays dead.
- A zone's failure that an earlier build left outside the layout blocks nothing. It can be repaired, and until then it counts again if a zone of that name is added.
- A zone's reports count in the order that they arrive, at whichever copy of the server, and so do a fan's. One that's saved after a later one is acknowledged and changes nothing. Two that are sent within moments of each other may arrive either way round, so the controller should wait for the reply before it sends the next report on that zone or fan.
- The controller doesn't number its reports, so one that's resent after a later one for its zone or fan can undo that one.
- A report that changes nothing makes no new plan, and reports that arrive together may share one. A report that has queued for 25 s gets 503, and isn't saved.
- To keep a late retry of a saved report from undoing a later one, the controller should send an `idempotency-key` header. That's remembered for a day, whichever of the controller's keys sent it, so each report needs a value of its own.
- A report is acknowledged without waiting for a rebuild. It does wait while a plan is checked and committed, and while a new layout's plan is saved, which takes about a second for the largest hall.
- A hall has no plan until it has a layout, and can't be renamed or removed.
- Plans are dated by the database's clock. If that's set back, a hall's new plans have its previous plan's date until the clock catches up, though that date is in the future. A plan from an earlier build keeps its date, which may be seconds too early.
- A plan is kept until an engineer or an admin clears it. One of the largest hall takes about 15 MB. Clearing makes no new plan, and no revision is used twice.
- A clearing's `before` is any RFC 3339 time, even a future one, and digits past the microsecond are dropped. A bad one gets 400 before an unknown hall gets 404.
- A clearing removes a few plans at a time, lowest revision first, and has no time limit. If it's cut short, what it had removed stays removed, and sending it again removes the rest. `removed` counts only that request's, and an `idempotency-key` is ignored.
- A report is acknowledged without waiting for a clearing. Its plan, or a new layout, waits only for the few plans that each copy of the server is removing just then.
- A hall has at most 500 zones, and a zone 64 fans and 64 neighbours. A requirement or a rating is at most 100,000,000.
- The name of a hall, a zone or a fan is 1 to 64 ASCII letters, digits, dots, hyphens or underscores, and begins with a letter or a digit. Case matters.
- Each copy of the server runs four searches of zones, fans or plans at a time, and two for one person. One that has waited 5 s for its turn gets 503, and one that isn't done in 10 s gets 504.
- Each copy of the server saves two layouts at a time, and one for each hall, whatever their size. A save that has waited 25 s for its turn gets 503 and changes nothing, even if it would have been refused for another reason. One that has begun has until 55 s after it arrived.
- Each copy of the server runs four rebuilds at a time, and one waits while its hall's layout is being saved. So if several copies are saving four halls that all have reports, another hall's plan may wait for one of those saves.
- Each `DELETE` and a logout refuse a body, as a report does. A read's body and a login's unknown field are ignored.
- The 400 for a parameter or a body that a route doesn't take comes after a 401, or a 403 for the caller's role, and before any hall is looked up. Case matters in a parameter's name. `{}` may have spaces in or around it, and a body of over 64 KiB gets 413 instead.
- Another hall's layout or plan gets 404, as if it didn't exist.
- A controller's key covers every hall, and works until it's revoked, even if the admin who made it is removed.
- An admin only comes from `ADMIN_NAME` and `ADMIN_PASSWORD`, once for each name. So a restart doesn't reset their password, or bring back one who was removed.
- An admin can remove anyone but themselves, which ends that person's sessions at once. If two admins remove each other at once, one remains, and the other gets 401.
- An admin chooses each person's first password. To move someone to another hall, or if they forget their password, remove the account and add it again.
