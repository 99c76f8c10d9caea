# Fan Zone Failover Planner

An HTTP service on Postgres. When the building controller reports that a fan or a whole zone has died, it raises the zone's other fans and those of its neighbours to cover the loss, and publishes the new settings with the exact shortfall. [NOTES.md](NOTES.md) has the finer rules.

## Running it

`stet build` writes the program to tmp/main, and `stet release` writes one for production to out/. It needs Postgres 14 or later, and creates its own tables. Any number of copies can share a database.

    export ADMIN_NAME=admin ADMIN_PASSWORD='choose a long password'
    kit/bin/with-database tmp/main    # on a development database, unless DATABASE_URL is set

It listens on 127.0.0.1:8080, unless `HOST` or `PORT` is set. In another shell, log in, describe a hall, and make the controller's key:

    api=127.0.0.1:8080
    field() { python3 -c "import json, sys; print(json.load(sys.stdin)['$1'])"; }
    admin="Authorization: Bearer $(curl -s $api/login --json '{"name": "admin", "password": "choose a long password"}' | field token)"

    curl $api/halls -H "$admin" --json '{"name": "east"}'
    curl $api/halls/east/layout -H "$admin" -X PUT --json '{"zones": [
      {"name": "a", "required": 100, "fans": [{"name": "a1", "rated_max": 180}], "reaches": {"b": 50}},
      {"name": "b", "required": 90, "reaches": {"a": 45},
       "fans": [{"name": "b1", "rated_max": 70}, {"name": "b2", "rated_max": 70}]}]}'
    controller="Authorization: Bearer $(curl -s $api/controller-keys -H "$admin" --json '{"label": "bms", "password": "choose a long password"}' | field key)"

`"reaches": {"a": 45}` is a coupling: 45% of b's extra airflow reaches a. Now let a fail:

    curl $api/halls/east/zones/a/failure -H "$controller" -X POST
    sleep 1
    curl $api/halls/east/plan -H "$controller"
    curl -G $api/zones -H "$admin" --data-urlencode 'filter=shortfall > 0' -d sort=-shortfall

The plan raises b1 and b2 from 45 to 70 each, which delivers 22.50 to a, and reports a shortfall of 77.50.

A single fan is reported in the same way. Repair a, and let one fan of b die:

    curl $api/halls/east/zones/a/repair -H "$controller" -X POST
    curl $api/halls/east/zones/b/fans/b2/failure -H "$controller" -X POST
    sleep 1
    curl -G $api/fans -H "$admin" --data-urlencode 'filter=is_dead = true'
    curl $api/halls/east/plan -H "$controller"

b2 is *dead*, and stays at 0 until `…/fans/b2/repair`. If b1 could meet b's requirement alone, nothing else would change. But it's rated for 70 of the 90, so b is *weak*: b1 runs at 70, and a is raised by 40 to deliver the other 20.00.

**The controller must never resend a report once it has sent a later one for that zone or fan.** Reports count in the order that they arrive, so an old repair that's sent again would show a failed zone or a dead fan as working. An `idempotency-key` doesn't prevent that if the first try was lost or refused.

To edit a layout without undoing someone else's change, send back the `etag` that came with it:

    tag=$(curl -s $api/halls/east/layout -H "$admin" -o layout.json -w '%header{etag}')
    sed 's/"rated_max":180/"rated_max":160/' layout.json |
      curl -i $api/halls/east/layout -H "$admin" -H "if-match: $tag" -X PUT --json @-

The reply has the new layout's `etag`. If another layout has been saved since, it's 412 `layout_changed` and nothing changes, so read the layout again and redo the edit. With no `if-match`, or with `*`, the later save wins.

Plans pile up until someone clears them. To remove a hall's plans that are over 90 days old:

    before=$(python3 -c "import time; print(time.strftime('%Y-%m-%dT%H:%M:%SZ', time.gmtime(time.time() - 90 * 86400)))")
    curl "$api/halls/east/plans?before=$before" -H "$admin" -X DELETE

The reply says how many went, as in `{"removed": 0}`. **The hall's current plan is always kept,** however old it is. If the request is cut short, send it again to remove the rest.

## Routes

An admin can do all that an engineer can. A *reader* is an engineer, or a member of that hall's staff.

| Route | Who | What it does |
|-|-|-|
| `POST /login` | anyone | Takes `name` and `password`, and returns a bearer `token` |
| `POST /logout`, `POST /password` | any person | The second takes `old_password` and `new_password`, and returns a new token |
| `POST /accounts` | admin | Takes `name`, `password` and a `role`: `engineer`, or `hall_staff` with a `hall` |
| `GET /accounts`, `DELETE /accounts/:id` | admin | Removes anyone but the caller, and ends their sessions. Controller keys that they made work until they're revoked, so check each key's `creator` |
| `POST /controller-keys` | admin | Takes a `label` and the admin's `password`, and shows the `key` once |
| `GET /controller-keys`, `DELETE /controller-keys/:id` | admin | |
| `POST /halls` | engineer | Takes a `name` |
| `PUT /halls/:hall/layout` | engineer | Replaces all of the hall's zones, fans and couplings, and publishes a plan at once. Saves take turns, and one that waits too long gets 503. It takes an `if-match`, and returns an `etag`. If it would leave out a failed zone, it gets 409 `zone_failed`, whose `field` is the first such zone's name. Otherwise, if it would leave a dead fan out of its zone, it gets 409 `fan_failed`, whose `field` is the first such `zone/fan` |
| `DELETE /halls/:hall/plans?before=TIME` | engineer | Removes the hall's plans whose `created_at` is earlier than `TIME`, apart from the current one, and returns how many it `removed`. `TIME` is like `2027-01-01T00:00:00Z`, and may have a fraction of a second |
| `POST /halls/:hall/zones/:zone/failure`, `…/repair` | controller | Answers 202 with a `revision`. Each plan from that revision on has the report |
| `POST /halls/:hall/zones/:zone/fans/:fan/failure`, `…/repair` | controller | The same, for one fan. Reports on a fan and on its zone don't end each other |
| `GET /halls/:hall/plan` | controller, reader | The current plan, with every fan's setting. It `is_stale` while a report waits to be planned |
| `GET /halls`, `GET /halls/:hall/layout`, `GET /halls/:hall/plans/:revision` | reader | A layout comes with its `etag`, even if it's empty |
| `GET /zones`, `GET /fans`, `GET /plans` | reader | Browses the current plans' zones and fans, or every plan that hasn't been cleared |
| `GET /healthz` | anyone | |

A fan shows `is_dead`, and `is_failed` if it's dead or its zone is failed. A zone shows `is_failed`, `is_weak` and a count of `dead_fans`, and a plan counts its `failed_zones`, `weak_zones` and `dead_fans`.

The three browsing routes take a `filter` and a `sort` on any field that they show, as in `filter=hall = "east" and headroom < 500` and `sort=-shortfall,headroom`. Those three, `GET /halls` and `GET /accounts` come in pages: pass a page's `next` as `after`, and optionally a `limit`.

On every route but `/healthz`, a query parameter that isn't listed here gets 400, whose `field` names it, and nothing changes. A report, a `DELETE` and a logout take no body, so any but an empty one or `{}` gets 400 too.

## What's proved, and what isn't

**Proved,** of the planner (`build` in src/hall_plan.stet and `plan` in src/planner.stet), for any layout within the size limits in NOTES.md, and any failed zones and dead fans:
- It always returns a plan. It can't overflow, panic or loop for ever, though the proof says nothing of time or memory.
- It has every zone and fan of the layout, with their ratings, and shows as failed or dead just those that it's told are.
- No fan is set above its rated maximum. A dead fan is set to 0, and so are a failed zone's fans.
- A zone is weak just if it hasn't failed and its working fans' ratings total less than its requirement. Those fans then run at their ratings.
- Each surviving zone, which is neither failed nor weak, has its fans move at least its required airflow.
- A failed or weak zone is delivered exactly the sum of each neighbour's increase times its coupling. A zone's shortfall is exactly what that and its own airflow leave of its requirement.
- A zone is only short if its own working fans, and every neighbour that reaches it, have no headroom left.
- A zone is only raised if one unit less would leave a failed or weak zone short, or shorter.
- Each zone's reported airflow, increase, headroom and count of dead fans agree with its fans. A dead fan adds no headroom, and a failed or weak zone has no increase or headroom.
- The hall's shortfall, headroom and counts of failed zones, weak zones and dead fans are the totals of its zones. Its shortfall is 0 just if each zone's airflow, plus what it's delivered, meets its requirement.
- A plan says `overcounts` just if it raises a *shared* zone, which is one whose couplings to the failed and weak zones total over 100%. Any other plan never delivers more air in all than its fans add.
- A shared zone is the last resort. It's only raised if one unit less would leave a zone short, or shorter, even with every unshared zone flat out and the other shared zones as planned.
- A plan never overcounts if the unshared zones alone could leave the same shortfalls.

**If a plan says `overcounts`, a zone may lack air even though its shortfall is 0.** The sums above are still exact, but they count the same air toward several zones. `/zones` and `/fans` don't show that flag, so look at the plan.

These proofs take the layout and the failures as given. That the planner is given the right ones, and that its plan is saved unchanged, is checked by the database and by tests, as below.

**Proved,** of the code around it. These proofs know which functions are called, and not what a SQL statement does:
- When a plan is shown, each fan that was read from the database is listed under its own zone, with its numbers unchanged. It's shown as failed just if it's dead or its zone is failed (`with_fans` in src/plans.stet).
- Only a report or a new layout starts a new revision. A report that does so queues a rebuild of its hall, and a layout runs one before it replies. That every report which changes something starts a revision, and that the rebuild then publishes a plan, is only tested.
- A search of zones, fans or plans waits for a slot before it runs. That the slots leave room for the controller is only tested.

**Checked by the database,** whichever route, job or program writes. A write that breaks one of these is refused, so a bad rebuild would be retried and logged while the last plan stayed up, marked `is_stale`.
- In every plan, a setting is within its rating, a dead fan's is 0, a surviving zone's airflow meets its requirement, and a zone's shortfall agrees with its airflow and what it's delivered.
- An older plan never replaces a newer one.
- At each commit, a hall's current plan has just the layout's zones, requirements, fans and ratings. Each zone's airflow, increase, headroom, `dead_fans` and `is_weak` agree with its fans. What's delivered agrees with the increases and couplings, and no zone is short while a neighbour has headroom. The totals and `overcounts` agree with the zones. These are in src/plan_rules.stet, and aren't checked again once a plan has been replaced, or after a `truncate`.
- Unless the current plan is stale, its failed zones are just those of the layout that are recorded as failed, and its dead fans just those that are recorded as dead.
- A zone that's recorded as failed isn't deleted from the layout, and a fan that's recorded as dead is always in it.

**Only tested:**
- Saving and loading a layout, and reading, showing and browsing plans. Random layouts and reports are sent to the server, and the plans that it serves are judged by the spec's own words (src/audit.tests). So is each hall's plan after a run of generated requests.
- How a zone's airflow is divided among its fans, and that one failed zone is covered with the least extra airflow in all. A weak zone is covered as a failed one with the same need would be.
- That plans from before fans could be reported keep their numbers.
- That an acknowledged failure, repair or layout reaches the plan, through races, crashes and database faults.
- That a layout which leaves out a failed zone or a dead fan gets 409 and changes nothing, even if the failure arrives with it.
- That a layout sent with a tag replaces only that tag's, and that just one of several saves with the same tag succeeds, even at two copies (test/layout_tags.py).
- That a zone's or a fan's reports count in the order that they arrive, even at two copies (test/report_order.py, which needs `psql`), and that a retry counts once, even with a new key.
- That a report isn't held up by the building and saving of a plan in the background, by another hall's reports or by slow searches.
- That a report reaches its plan within 3 s while 40 layouts of other halls are sent to one copy, and that a save which runs out of time for its turn changes nothing (at full size, slow/report_while_saving.py).
- That a layout or a plan that's read while it's replaced is all old or all new.
- That a clearing removes just that hall's earlier plans, apart from the current one, and that a plan is served whole or not at all, through races, crashes and database faults.
- That a plan is dated no earlier than the reports and layouts that it shows, or than the plan before it, so a clearing from before they were sent keeps it, even at two copies (test/plan_dates.py).
- That reports aren't held up by a clearing, even one of 20 plans of the largest hall (test/clear_largest_hall.py).
- That a page of zones or fans reads no more rows than the current plans have, whatever came before them (test/browse_history.py, which needs `psql`), and takes under 2 s in a large hall with 161 plans, or in a new one (slow/browse_only_hall.py and slow/browse_new_hall.py).
- That every route refuses the parameters that aren't its own, and each write that takes no body refuses one, with nothing changed.
- Who may see and do what, on every route. A hall's staff get the same replies, orders, page cursors and refusals whatever other halls hold. How long a reply takes isn't compared.
- That a removed admin stays out, even after a restart, and that one remains if admins remove each other at once.
- That the largest hall allowed is planned and served in time, by two real copies of the server, also with half or all of its fans dead (test/largest_hall.py, which needs `psql`).

The scripts in slow/ take minutes, so `stet test --scripts` leaves them out. Run them with `stet build && slow/run`.
