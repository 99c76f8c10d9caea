# Fan Zone Failover Planner

This HTTP service keeps a datacenter's halls supplied with air when fans die. The building controller reports that a fan or a whole zone has failed. The planner then raises the zone's other fans and those of its neighbours to cover the loss, never past their ratings, and publishes the new settings as a *plan*. If the loss can't be covered, the plan gives the exact *shortfall*.

Engineers describe each hall in a *layout*. That gives each zone's required airflow, its fans' ratings, and its *couplings*, which say what percentage of its extra airflow reaches each neighbour. These are all whole numbers. What a zone is delivered, and its shortfall, have two decimal places, so nothing is rounded.

- A zone is *failed*, or a fan is *dead*, from the report of its failure until that of its repair.
- A zone that hasn't failed is *weak* if its working fans can't meet its requirement. Its neighbours make up the difference.
- Any other zone is *surviving*. Only those are raised, and only they have *headroom*, which is the rated airflow of working fans that isn't in use.

## Running it

It needs Postgres 14 or later, and creates its own tables. From the project's top, build it and start it:

    stet build
    export ADMIN_NAME=admin ADMIN_PASSWORD='choose a long password'
    kit/bin/with-database tmp/main

That uses a development database unless `DATABASE_URL` is set, and listens on 127.0.0.1:8080 unless `HOST` or `PORT` is. In another shell, with Python 3 and curl 7.84 or later, log in, describe a hall, and make the controller's key:

    api=127.0.0.1:8080
    field() { python3 -c "import json, sys; print(json.load(sys.stdin)['$1'])"; }
    admin="Authorization: Bearer $(curl -s $api/login --json '{"name": "admin", "password": "choose a long password"}' | field token)"

    curl $api/halls -H "$admin" --json '{"name": "east"}'
    curl $api/halls/east/layout -H "$admin" -X PUT --json '{"zones": [
      {"name": "a", "required": 100, "fans": [{"name": "a1", "rated_max": 180}], "reaches": {"b": 50}},
      {"name": "b", "required": 90, "reaches": {"a": 45},
       "fans": [{"name": "b1", "rated_max": 70}, {"name": "b2", "rated_max": 70}]}]}'
    controller="Authorization: Bearer $(curl -s $api/controller-keys -H "$admin" --json '{"label": "bms", "password": "choose a long password"}' | field key)"

`"reaches": {"a": 45}` says that 45% of b's extra airflow reaches a. Now let a fail, read the plan, and list the zones that are short:

    curl $api/halls/east/zones/a/failure -H "$controller" -X POST
    sleep 1
    curl $api/halls/east/plan -H "$controller"
    curl -G $api/zones -H "$admin" --data-urlencode 'filter=shortfall > 0' -d sort=-shortfall

The plan raises b1 and b2 from 45 to 70 each, which delivers 22.50 to a, and reports a shortfall of 77.50.

A single fan is reported in the same way. Repair a, and let one fan of b die:

    curl $api/halls/east/zones/a/repair -H "$controller" -X POST
    curl $api/halls/east/zones/b/fans/b2/failure -H "$controller" -X POST
    sleep 1
    curl -G $api/fans -H "$admin" --data-urlencode 'filter=is_dead = true'
    curl $api/halls/east/plan -H "$controller"

b2 is dead, so it's set to 0. b1 is rated for only 70 of the 90 that b requires, so b is weak. b1 runs at 70, and a is raised by 40 to deliver the other 20.00.

## Before you rely on it

**The controller must never resend a report once it has sent a later one for that zone or fan.** Reports count in the order that they arrive, so an old repair that's sent again would show a failed zone or a dead fan as working. An `idempotency-key` header makes a retry count only once, but that doesn't help if the first try was lost or refused.

**If a plan says `overcounts`, a zone may lack air even though its shortfall is 0.** One increase counts toward every failed or weak zone that it reaches. A zone is *shared* if its couplings to those total over 100%, so a plan that raises it counts more air than it adds. `/zones` and `/fans` don't show that flag, so look at the plan.

For production, `stet release` writes the program to out/. Any number of copies can share a database, with these limits:
- **A frozen copy can stall a hall's plans,** if it freezes while it's saving one. The other copies serve the old plan until it resumes or ends, so have a health check kill any copy that stops answering `/healthz`.
- **A crash during a rebuild delays that plan by about 20 s,** even if the server is back at once.
- **A build from before fans could be reported mustn't run beside this one.** It still starts, but a hall with a dead fan can then go without a new plan until it's stopped.

## Routes

An admin can do all that an engineer can. A *reader* is an engineer, who sees every hall, or a member of one hall's staff, who sees only that hall. [NOTES.md](NOTES.md) has the size limits and the finer rules.

| Route | Who | What it does |
|-|-|-|
| `POST /login` | anyone | Starts a session |
| `POST /logout` | any person | Ends the session |
| `POST /password` | any person | Changes their password |
| `POST /accounts`, `GET /accounts`, `DELETE /accounts/:id` | admin | Adds, lists or removes people |
| `POST /controller-keys`, `GET /controller-keys`, `DELETE /controller-keys/:id` | admin | Makes, lists or revokes keys |
| `POST /halls` | engineer | Adds a hall |
| `GET /halls` | reader | Lists halls |
| `PUT /halls/:hall/layout` | engineer | Replaces a layout |
| `GET /halls/:hall/layout` | reader | Shows a layout |
| `POST /halls/:hall/zones/:zone/failure`, `…/repair` | controller | Reports on a zone |
| `POST /halls/:hall/zones/:zone/fans/:fan/failure`, `…/repair` | controller | Reports on a fan |
| `GET /halls/:hall/plan` | controller, reader | Shows the current plan |
| `GET /halls/:hall/plans/:revision` | reader | Shows any plan |
| `GET /zones`, `GET /fans`, `GET /plans` | reader | Browses zones, fans or plans |
| `DELETE /halls/:hall/plans?before=TIME` | engineer | Clears old plans |
| `GET /healthz` | anyone | Says that the server is up |

On every route but `/healthz`, a query parameter that this page doesn't give it gets 400, whose `field` names it. A report, each `DELETE` and a logout take no body, so any but an empty one or `{}` gets 400 too. A read's body and a login's unknown field are ignored.

### People and keys

A login takes a `name` and a `password`, and returns a bearer `token`. A change of password takes an `old_password` and a `new_password`, and returns a new token. A new account takes a `name`, a `password` and a `role`, which is `engineer`, or else `hall_staff` with a `hall`. An admin can remove anyone but themselves, which ends that person's sessions at once.

A new key for the controller takes a `label` and the admin's `password`, and the reply shows the `key` just once. It covers every hall. **A key works until it's revoked, even if the admin who made it is removed,** so check each key's `creator` when you remove one.

### Layouts

A save replaces all of a hall's zones, fans and couplings, and publishes a plan before it replies. To edit a layout without undoing someone else's change, send back the `etag` that came with it:

    tag=$(curl -s $api/halls/east/layout -H "$admin" -o layout.json -w '%header{etag}')
    sed 's/"rated_max":180/"rated_max":160/' layout.json |
      curl -i $api/halls/east/layout -H "$admin" -H "if-match: $tag" -X PUT --json @-

The reply has the new layout's `etag`. If another layout has been saved since, it's 412 `layout_changed` and nothing changes, so read the layout again and redo the edit. With no `if-match`, or with `*`, the later save wins.

A layout has to keep what's broken until it's repaired. One that leaves out a failed zone gets 409 `zone_failed`, and one that leaves a dead fan out of its zone gets 409 `fan_failed`. The reply's `field` names the first such zone, or `zone/fan`.

### Reports and plans

A report gets 202 with a `revision`, and every plan from that revision on takes it into account. The plan is rebuilt in the background, and until then the current one says `is_stale`. Reports on a fan and on its zone are independent, so neither ends or overrides the other.

A plan has each fan's `setting`. A fan shows `is_dead`, and `is_failed` if it's dead or its zone is failed. A zone shows `is_failed`, `is_weak` and a count of `dead_fans`. The plan counts its `failed_zones`, `weak_zones` and `dead_fans`, and totals its `headroom` and `shortfall`.

### Browsing

`/zones` and `/fans` list what the current plans have, and `/plans` lists every plan that hasn't been cleared. They take a `filter` and a `sort` on any field that they show, as in `filter=hall = "east" and headroom < 500` and `sort=-shortfall,headroom`. Those three, `GET /halls` and `GET /accounts` come in pages. Pass a page's `next` as `after`, and optionally a `limit`.

### Clearing old plans

Plans pile up until someone clears them. A clearing removes the hall's plans whose `created_at` is earlier than a time such as `2027-01-01T00:00:00Z`. To remove those that are over 90 days old:

    before=$(python3 -c "import time; print(time.strftime('%Y-%m-%dT%H:%M:%SZ', time.gmtime(time.time() - 90 * 86400)))")
    curl "$api/halls/east/plans?before=$before" -H "$admin" -X DELETE

The reply says how many went, as in `{"removed": 0}`. **The hall's current plan is always kept,** however old it is. If the request is cut short, send it again to remove the rest.

## What's proved, and what isn't

The planner's arithmetic is proved. That it's given the right layout and failures, and that its plan is saved and served unchanged, is checked by the database and by tests.

### Proved

These hold for any layout within the size limits, and any failed zones and dead fans. The claims are on `plan` in src/planner.stet and `build` in src/hall_plan.stet.
- The planner always returns a plan. It can't overflow, panic or loop for ever, though the proof says nothing of time or memory.
- The plan has every zone and fan of the layout, with their ratings, and shows as failed or dead just those that the planner is told are.
- No fan is set above its rated maximum. A dead fan is set to 0, and so are a failed zone's fans.
- A zone is weak just if it hasn't failed and its working fans' ratings total less than its requirement. Those fans then run at their ratings.
- Each surviving zone's fans move at least its required airflow.
- A failed or weak zone is delivered exactly the sum of each neighbour's increase times its coupling. A zone's shortfall is exactly what that and its own airflow leave of its requirement.
- A zone is only short if its own working fans, and every neighbour that reaches it, have no headroom left.
- A zone is only raised if one unit less would leave a failed or weak zone short, or shorter.
- Each zone's airflow, increase, headroom and count of dead fans agree with its fans. A dead fan adds no headroom, and a failed or weak zone has no increase or headroom.
- The hall's shortfall, headroom and counts are the totals of its zones. Its shortfall is 0 just if each zone's airflow, plus what it's delivered, meets its requirement.
- A plan says `overcounts` just if it raises a shared zone. Any other plan never delivers more air in all than its fans add.
- A shared zone is the last resort. It's only raised if one unit less would leave a zone short, or shorter, even with every unshared zone flat out and the other shared zones as planned. A plan never overcounts if the unshared zones alone could leave the same shortfalls.

Three things are proved of the code around the planner. These proofs know which functions are called, and not what a SQL statement does.
- When a plan is shown, each fan that was read from the database is listed under its own zone, with its numbers unchanged. It's shown as failed just if it's dead or its zone is failed.
- Only a report or a new layout starts a new revision. A report that does so queues a rebuild of its hall, and a layout runs one before it replies. That every report which changes something starts a revision, and that the rebuild then publishes a plan, is only tested.
- A search of zones, fans or plans waits for its turn before it runs. That the turns leave room for the controller is only tested.

### Checked by the database

The database refuses a write that breaks one of these, whichever route, job or program makes it. So a bad rebuild would be retried and logged while the last plan stayed up, marked `is_stale`.
- In every plan, a setting is within its rating, a dead fan's is 0, a surviving zone's airflow meets its requirement, and a zone's shortfall agrees with its airflow and what it's delivered.
- An older plan never replaces a newer one.
- A hall's current plan has just the layout's zones, requirements, fans and ratings. Each zone's numbers agree with its fans, what's delivered agrees with the increases and couplings, no zone is short while a neighbour has headroom, and the totals and `overcounts` agree with the zones. This isn't checked again once a plan has been replaced, or after a `truncate`.
- Unless the current plan is stale, it shows as failed or dead just those of the layout's zones and fans that are recorded so.
- A zone that's recorded as failed isn't deleted from the layout, and a fan that's recorded as dead is always in it.

### Only tested

**Plans.** It's only tested how a zone's airflow is divided among its fans, and that one failed or weak zone is covered with the least extra airflow in all. The same goes for storing layouts and plans, and for reading and browsing them, including plans from earlier builds. Tests send random layouts and reports to the server, and judge the plans that it serves by the spec's own words.

**Reports and layouts.** Tests show that an acknowledged report or layout reaches the plan through races, crashes and database faults, that reports count in the order that they arrive, and that a retry counts once. They race saves against reads, failures and each other, to show that a reader gets all of the old layout or all of the new, that nothing broken is left out, and that a tag admits just one save.

**Clearing.** Tests show that a clearing removes just the plans that it should, that a plan is served whole or not at all, and that a plan is dated no earlier than what it shows, or than the plan before it.

**Access.** Who may see and do what is tested on every route, as is the refusal of parameters and bodies. A hall's staff get the same replies whatever other halls hold, though how long a reply takes isn't compared. Other tests show that a removed admin stays out, and that one admin always remains.

**Speed.** No time limit is proved. Tests show that reports get through while the server is busy with rebuilds, clearings, slow searches or other halls' reports and layouts. Scripts run the largest hall allowed through two real copies of the server, and check that browsing doesn't slow down as plans pile up.

## Running the checks

`stet prove` proves the claims, and `stet test --scripts` runs the tests and the scripts in test/, some of which need `psql`. The scripts in slow/ take minutes, so they're run apart, by `stet build && slow/run`. To have those try an upgrade too, set `OLD_PROGRAM` to the path of an earlier build.
