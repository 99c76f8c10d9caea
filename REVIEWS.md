# Reviews

## 2027-01-07, at 80a8c42

One bug, in browsing. No wrong plan, lost report or leak between halls was found.

### Bug: `GET /fans` keeps timing out for a hall that's added to a building with a long history

**Input,** on a new database with Postgres's usual settings, and with nothing else running:
1. Make the hall `east`, with the zones `z0` to `z499`. Each requires 3840, has the fans `f0` to `f63` rated 100, and reaches the next 8 zones at 20%.
2. Fail and repair `z0/f0` by turns, 80 reports in all, waiting for each plan. Then leave the server idle for 70 s.
3. Make the hall `west` with the same layout, and an account for its staff. Send 5 such reports for `west`, waiting for each plan.
4. As that member of staff, send `GET /fans`. Or as an admin, send README.md's sort of search: `filter=hall = "west" and headroom < 500` and `sort=-shortfall,headroom`.

**The right answer** is 200 with a page of fans. SPEC.md has staff and engineers browse fans by hall, the hall is within the quotas, and the same search of `east`, which is as large and has 81 plans to `west`'s 6, takes 0.03 s.

**What it did:** each got 504 `the request took too long` after 10 s, and did so again after two idle minutes. So the new hall's staff can't list their fans. `/zones` still answered at once.
- It's the same with three older halls of 31 plans each, even with `limit=1`. The current plan was still served in 0.1 s.
- It gets worse with each plan of the new hall: 1.4 to 2.2 s with one plan, and 504 with six.
- Smaller halls have it too. With 200 zones of 16 fans, 1,201 plans of `east` and 81 of `west`, a search of `west` took 7 to 9.5 s, and one of `east` 0.01 s.
- Clearing `west`'s old plans brought it down to about 2 s. Running `analyze` in the database by hand brought it to 0.03 s.

### For the owner to decide
README.md or NOTES.md names each of these gaps, so they aren't counted as bugs. Each was tried, and could hurt.
1. **A plan can show no shortfall when air is missing.** `a` and `b` each require 100 and have failed. `c` has 100 to spare, and reaches both at 100%. The plan adds 100, delivers 200, and shows a shortfall of 0.00. It does say `overcounts: true`, but `/zones` and `/fans` have no such field, so a search by shortfall misses both zones. Should they show it, or should a layout whose couplings from one zone total over 100% be refused?
2. **A resent repair hides a later failure.** After a zone's failure, a late repair with an `idempotency-key` that the server hadn't seen got 202, and the plan showed the zone as working. Only the controller's good behaviour prevents it. Should it number its reports?
3. **Saving large layouts holds up other halls' failover.** With 20 saves of the largest layout at once, a small hall's report took up to 18 s to reach its plan. With 40 it took 29 s, where NOTES.md says "seconds". Most of those saves got 503. Should saves take turns, as searches do?
4. **A save with no `if-match` can put back a rating that was lowered.** One engineer lowered `b1` from 70 to 30, and an older copy was then saved without its tag. The plan set `b1` to 45. Should the tag be required?
5. **A removed admin's controller key still works.** It reported a failure and a repair after the account had gone. `GET /controller-keys` gives its `creator` only as an id, which `GET /accounts` no longer lists. Should a removal at least name the keys that are left?
6. **Avoiding a shared zone can cost far more air.** `a` needs 100, `c` reaches it at 100%, and `d` at 1%. The plan raises `c` by 100. Then `b`, which `c` reaches at 1%, fails too, and the plan raises `d` by 10,000 and `c` not at all, even if `b` requires nothing. Is that wanted at any price?

Clearing also keeps a hall's current plan, which is NOTES.md's open question. That did no harm.

### What else was tried, and held
- 300 random halls with 8 reports each, judged by a separate model: settings, deliveries, exact and least shortfalls, and the least total for one needy zone. They had ties, zero ratings, zones without fans, and the largest numbers.
- Every field of `/zones`, `/fans` and `/plans` as a filter and as a sort both ways, page by page, and odd filters, limits and cursors.
- Malformed layouts, names such as `NULL` and `1.0`, names that differ only in case, reused idempotency keys, and 30 odd values of `before`.
- A stranger, a bad token, another hall's staff and the controller's key on the routes that read or clear plans, and a flood of wrong passwords.
- Two copies for 30 s, with 4,500 reports, 740 layouts, 2,500 clearings and 27,000 reads at once. Each plan was whole or 404, and the last had every report.
- Killing, stopping and pausing a copy just after a report, cutting its database connections, and killing it during a clearing.
- The largest hall: a layout in 2 to 9 s, a rebuild in about 1 s, and 21 plans cleared in 2.3 s.

## 2027-01-07, a second review, at 186fbbc

Two more bugs: one in browsing, and a small one in plans' dates. The code hasn't changed since the first review, so its bug and its questions still stand.

### Bug 1: with one hall, `GET /fans` times out on its second page once plans have piled up

**Input,** on a new database with Postgres's usual settings, and with nothing else running:
1. Make just one hall, `east`, with the zones `z0` to `z499`. Each requires 3840, has the fans `f0` to `f63` rated 100, and reaches the next 8 zones at 20%.
2. Fail and repair `z0/f0` by turns, 160 reports in all, waiting for each plan.
3. As the hall's staff or as an admin, send `GET /fans`, and then send it again with the reply's `next` as `after`.

**The right answer** is 200 with the next 500 fans. README.md says to page a list in just this way. The list has only the current plan's fans, so it's no longer than it was with one plan.

**What it did:** the first page took 0.02 s, and the second got 504 `the request took too long` after 10 s, every time. So the plain list never gets past 500 of the 32,000 fans.
- This isn't the first review's bug. No hall is new, and neither 70 idle seconds nor running `analyze` helped.
- The second page took 0.8 s with 11 plans, 3.5 s with 41 and 6.2 s with 81. With 200 zones of 16 fans, it took 2.4 s with 301 plans, and 8.6 s or got 504 with 1,501.
- It also got 504 with `limit=1`, with `filter=hall = "east"`, and with `filter=shortfall > 0` once half of each zone's fans were dead.
- It was quick with a `sort` by `zone`, `name` or `headroom`, and in a building of two such halls with 161 plans each. Clearing the old plans brought it down to 0.9 s.

### Bug 2, a small one: a plan is dated before a failure that it shows, so a clearing can remove a plan that was made after `before`

**Input,** with the same hall:
1. Send its layout twice at once.
2. After 0.3 s, while those are being saved, note the time T, and then report that `z0` has failed.
3. Wait for both saves. Repair `z0`, and wait for its plan.
4. Send `GET /plans`, and then clear before T.

**The right answer:** both layouts' plans show the failure, so they were made after T. Their `created_at` should say so, and by NOTES.md's rule 12 the clearing should keep them.

**What it did,** in three tries of three: both had `failed_zones` 1 and a `created_at` 0.3 s before T, and both were removed. The clearing does agree with the dates that are shown.
- With six saves at once, three plans were dated 4 s before the failure that they showed.
- Once, revision 12 was dated before revision 11, so the order of `created_at` isn't always the order in which plans were published.

### For the owner to decide
Each was seen, but isn't counted as a bug, since it depends on how the service is run or called.
1. **A frozen copy can stop a hall's failover until it's resumed or killed.** A copy was paused while it sent the largest hall's plan to the database. For the 5 minutes that this was watched, a healthy copy acknowledged that hall's report, but served the old plan, marked `is_stale`, and a layout got 503. Another hall was unaffected, and the plan came 0.4 s after the frozen copy was killed. The window is narrow, and was only hit with names of 31 characters. Stet's manual says to have a health check kill such a copy. Should README.md say so too?
2. **A crash in a rebuild delays that hall's plan by 20 s,** even if the server is back at once. An orderly stop caused no delay. Is that soon enough?
3. **A build from before dead fans still starts on today's database, and can stall a hall.** With the build of 0464016 beside today's, a hall with a dead fan stayed stale for the 60 s until the old copy was stopped. The database refused each of its plans. Should such a build refuse to start?
4. **Parts of a request that aren't understood are ignored.** A clearing with `&dry_run=1` removed 16 plans, `GET /zones?hall=west` listed `east` too for an admin, and `POST …/zones/z1/failure?fan=f0` was taken for the whole zone. Should those get 400?

### What else was tried, and held
- Accounts: 24 odd names, odd passwords and key labels, paging, an admin's own id written in other ways, moving someone to another hall, and `ADMIN_NAME` set to a member of staff's name.
- Revoking a key, removing an engineer, changing a password and logging out, each while that caller wrote without a pause. Each took under 3 s, and every later request got 401.
- Idempotency keys on layouts, across halls and people, and very long or non-ASCII ones on reports. Paths with `..`, `//` or `%2F`.
- Bursts of up to 8,000 fans' reports from 500 callers. All got 202, and the plan caught up within a second.
- A report that waited 17 s for one hall, which didn't slow another's.
- The largest hall with the longest names, 64 random neighbours for each zone, and 250, 499 and 500 failed zones. A layout of 11 MB, with indents.
- Layouts, rebuilds and clearings of a large hall that's added beside a tiny one, or beside a long history. The slowest took 5.3 s.
- Upgrading a database from the build of 0464016, and restoring a dump with its names in an English collation. Paging then lost and repeated nothing.
