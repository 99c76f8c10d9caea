# Notes

README.md defines the words that are used here.

## Rules that must always hold
1. No fan is ever set above its rated maximum.
2. Every surviving zone, which is one that's neither failed nor weak, still gets at least its own required airflow.
3. A failed or weak zone is delivered the sum of each neighbour's increase times its coupling. A zone's airflow plus what it's delivered meets its requirement, or the plan reports exactly what's missing.
4. No zone is short while one of its working fans, or a surviving neighbour that reaches it, has headroom, and a plan asks nothing of a failed zone's fans.
5. A failure or a repair that was acknowledged always reaches the published plan, and an older plan never replaces a newer one.
6. A hall's staff see only their own hall.
7. Only the building controller reports failures and repairs, and its key can do nothing else but read the current plan.
8. A failed zone stays in its hall's plan until it's repaired.
9. A plan never overcounts if the unshared zones alone could leave the same shortfalls.
10. A layout sent with a tag never replaces any layout but that tag's.
11. A dead fan is asked for no air, and stays in its hall's plan until its own repair.
12. A plan that was created at or after a clearing's `before`, or that belongs to another hall, is never removed. Nor is a hall's current plan, even if it's stale, and it isn't counted in `removed`.
13. A plan is served whole or not at all, even while it's being removed, or after a crash.
14. A hall's zones and fans can be listed to the last page, however many plans it or any other hall has. A page of an ordinary search takes under 2 s, with nobody clearing plans or tending the database.
15. A small hall's report reaches its plan in under 3 s, even with 40 saves of other halls' layouts under way.
16. A request with a parameter that its route doesn't take changes nothing, and nor does a report, a `DELETE` or a logout with any body but an empty one or `{}`.
17. A plan's `created_at` is no earlier than the arrival of any report or layout that it shows, or than the date of its hall's previous plan, and no later than when it can first be read. So a plan that shows a report is never removed by clearing before a time when that report hadn't yet been sent.

## Other rules

### Planning
- A surviving zone's requirement is divided among its working fans in proportion to their ratings. An increase is divided in proportion to what each has left, so no fan slows down when its zone is raised.
- One failed or weak zone is covered by raising the best-coupled neighbours first, and of two that tie, the later by name. It may get a fraction of a unit more than it needs. With several, one may get much more, from a neighbour that's raised for another, and the total may not be the least.
- A failed zone is planned the same whatever its fans. They can still be reported, and count in `dead_fans`. A zone doesn't fail just because all of its fans are dead.
- `/fans` lists each fan with its zone's shortfall.

### Halls and layouts
- A hall has no plan until it has a layout, and can't be renamed or removed. To another hall's staff, its layout and plans get 404, as if it didn't exist.
- The name of a hall, a zone or a fan is 1 to 64 ASCII letters, digits, dots, hyphens or underscores, and begins with a letter or a digit. Case matters.
- A hall has at most 500 zones, and a zone 64 fans and 64 neighbours. A requirement or a rating is at most 100,000,000. A zone's own fans, dead ones included, have to be rated for its requirement.
- A coupling has one direction, and is from 0 to 100. It only joins zones of one hall, and air isn't passed on through a third zone.
- A hall has a tag even before its first layout. Every accepted layout gets a new one, even if it's the same as the last, and no two halls share one. Reports don't change it. An `if-match` has to be exactly that tag, with its quotes, or `*`, so a weak tag or a list of tags gets 412.
- A layout has to keep a failed zone or a dead fan from when its failure is acknowledged, planned or not. If the two arrive together, either the layout is refused or the failure gets 404. Renaming or moving one counts as leaving it out, and any other edit is allowed, and leaves it failed or dead. A refusal names the first by zone and then by fan, in the order that the layout is shown. A zone or a fan with a new name counts as working.
- A zone's failure that an earlier build left outside the layout blocks nothing. It can be repaired, and until then it counts again if a zone of that name is added.

### Reports
- Two reports that are sent within moments of each other, to any copies of the server, may arrive either way round. So the controller should wait for the reply before it sends the next on that zone or fan. One that's saved after a later one is acknowledged and changes nothing.
- A report that changes nothing makes no new plan, and reports that arrive together may share one.
- A report's `idempotency-key` is remembered for a day, whichever of the controller's keys sent it, so each report needs a value of its own.

### Old plans
- A published plan is never rewritten. So one from an earlier build may overcount needlessly, or be dated seconds too early, and one from before fans could be reported shows no dead fan or weak zone.
- Plans are dated by the database's clock. If that's set back, a hall's new plans have its previous plan's date until the clock catches up, though that date is in the future.
- A clearing's `before` is any RFC 3339 time, even a future one, and digits past the microsecond are dropped.
- A clearing removes a few plans at a time, lowest revision first, and has no time limit. Each plan of the largest hall takes about 15 MB. `removed` counts only that request's, and an `idempotency-key` is ignored. It makes no new plan, and no revision is used twice.

### Waiting
- A report that has queued for 25 s gets 503, and isn't saved. It doesn't wait for a rebuild or a clearing. It does wait while a plan is checked and committed, and while a new layout's plan is saved, which takes about a second for the largest hall.
- Each copy of the server runs four rebuilds at a time, and one waits while its hall's layout is being saved. So if several copies are saving four halls that all have reports, another hall's plan may wait for one of those saves. During a clearing, a rebuild or a save waits only for the few plans that each copy is removing just then.
- Each copy saves two layouts at a time, and one for each hall, whatever their size. A save that has waited 25 s for its turn gets 503 and changes nothing, even if it would have been refused for another reason. One that has begun has until 55 s after it arrived.
- Each copy runs four searches of zones, fans or plans at a time, and two for one person. One that has waited 5 s for its turn gets 503, and one that isn't done in 10 s gets 504.

### Refusals
- Refusals come in this order: 401, 403 for the caller's role, 400 for a parameter or a body that the route doesn't take, 400 for an invalid layout or `before`, and 404 for an unknown hall. For a layout, 412 `layout_changed`, 409 `zone_failed` and 409 `fan_failed` then follow.
- Case matters in a parameter's name. Where a write takes no body, `{}` may have spaces in or around it, and a body of over 64 KiB gets 413.

### Accounts
- An admin only comes from `ADMIN_NAME` and `ADMIN_PASSWORD`, once for each name. So a restart doesn't reset their password, or bring back one who was removed. If two admins remove each other at once, one remains, and the other gets 401.
- To move someone to another hall, or if they forget their password, remove the account and add it again.
