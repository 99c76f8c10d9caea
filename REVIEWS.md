# Reviews

## 2027-01-07, at 80a8c42

One bug, in browsing. No wrong plan, lost report or leak between halls was found.

### Bug: `GET /fans` keeps timing out for a hall that's added to a building with a long history

**Input,** on a new database with Postgres's usual settings, and with nothing else running:
1. Make the hall `east`, with the zones `z0` to `z499`. Each requires 3840, has the fans `f0` to `f63` rated 100, and reaches the next 8 zones at 20%.
2. Fail and repair `z0/f0` by turns, 80 reports in all, waiting for each plan. Then leave the server idle for 70 s.
3. Make the hall `west` with the same layout, and an account for its staff. Send 5 such reports for `west`, waiting for each plan.
4. As that member of staff, send `GET /fans`. Or as an admin, send README.md's sort of search: `filter=hall = "west" and headroom < 500` and `sort=-shortfall,headroom`.

**The right answer** is 200 with a page of fans. SPEC.md has staff and engineers browse fans by hall, the hall is within the quotas, and the same search of `east`, which is as large and has 81 plans to `west`'s 6, takes 0.03 s.

**What it did:** each got 504 `the request took too long` after 10 s, and did so again after two idle minutes. So the new hall's staff can't list their fans. `/zones` still answered at once.
- It's the same with three older halls of 31 plans each, even with `limit=1`. The current plan was still served in 0.1 s.
- It gets worse with each plan of the new hall: 1.4 to 2.2 s with one plan, and 504 with six.
- Smaller halls have it too. With 200 zones of 16 fans, 1,201 plans of `east` and 81 of `west`, a search of `west` took 7 to 9.5 s, and one of `east` 0.01 s.
- Clearing `west`'s old plans brought it down to about 2 s. Running `analyze` in the database by hand brought it to 0.03 s.

### For the owner to decide
README.md or NOTES.md names each of these gaps, so they aren't counted as bugs. Each was tried, and could hurt.
1. **A plan can show no shortfall when air is missing.** `a` and `b` each require 100 and have failed. `c` has 100 to spare, and reaches both at 100%. The plan adds 100, delivers 200, and shows a shortfall of 0.00. It does say `overcounts: true`, but `/zones` and `/fans` have no such field, so a search by shortfall misses both zones. Should they show it, or should a layout whose couplings from one zone total over 100% be refused?
2. **A resent repair hides a later failure.** After a zone's failure, a late repair with an `idempotency-key` that the server hadn't seen got 202, and the plan showed the zone as working. Only the controller's good behaviour prevents it. Should it number its reports?
3. **Saving large layouts holds up other halls' failover.** With 20 saves of the largest layout at once, a small hall's report took up to 18 s to reach its plan. With 40 it took 29 s, where NOTES.md says "seconds". Most of those saves got 503. Should saves take turns, as searches do?
4. **A save with no `if-match` can put back a rating that was lowered.** One engineer lowered `b1` from 70 to 30, and an older copy was then saved without its tag. The plan set `b1` to 45. Should the tag be required?
5. **A removed admin's controller key still works.** It reported a failure and a repair after the account had gone. `GET /controller-keys` gives its `creator` only as an id, which `GET /accounts` no longer lists. Should a removal at least name the keys that are left?
6. **Avoiding a shared zone can cost far more air.** `a` needs 100, `c` reaches it at 100%, and `d` at 1%. The plan raises `c` by 100. Then `b`, which `c` reaches at 1%, fails too, and the plan raises `d` by 10,000 and `c` not at all, even if `b` requires nothing. Is that wanted at any price?

Clearing also keeps a hall's current plan, which is NOTES.md's open question. That did no harm.

### What else was tried, and held
- 300 random halls with 8 reports each, judged by a separate model: settings, deliveries, exact and least shortfalls, and the least total for one needy zone. They had ties, zero ratings, zones without fans, and the largest numbers.
- Every field of `/zones`, `/fans` and `/plans` as a filter and as a sort both ways, page by page, and odd filters, limits and cursors.
- Malformed layouts, names such as `NULL` and `1.0`, names that differ only in case, reused idempotency keys, and 30 odd values of `before`.
- A stranger, a bad token, another hall's staff and the controller's key on the routes that read or clear plans, and a flood of wrong passwords.
- Two copies for 30 s, with 4,500 reports, 740 layouts, 2,500 clearings and 27,000 reads at once. Each plan was whole or 404, and the last had every report.
- Killing, stopping and pausing a copy just after a report, cutting its database connections, and killing it during a clearing.
- The largest hall: a layout in 2 to 9 s, a rebuild in about 1 s, and 21 plans cleared in 2.3 s.
