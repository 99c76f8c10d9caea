# Notes

## Open questions about the spec
- **What becomes of a fraction of a unit?** Airflow is in whole units, but 5 extra units at a coupling of 30% deliver 1.5. Requirements, ratings, settings and percentages are all whole. What's delivered and the shortfall have two decimal places, so they're exact and nothing is rounded.
- **Does one increase count toward two failed zones?** The spec's sum says that it does, at each zone's own coupling, and plans follow that. But if a zone's couplings to the failed zones total over 100%, that sum counts more air than the zone adds. The measurements aren't refused, since each may be right for a single failure. The plan says `overcounts: true`, and its shortfall may then be too low.
- **Who is an engineer?** Here, someone who looks after the whole building, and sees every hall. A member of a hall's staff belongs to one hall, and only reads.

## Rules that must always hold
1. No fan is ever set above its rated maximum.
2. Every surviving zone still gets at least its own required airflow.
3. A failed zone is delivered the sum of each neighbour's increase times its coupling, and the plan reports exactly what's still missing.
4. A failed zone is never left short while a neighbour that reaches it has airflow to spare, and no plan relies on a dead fan.
5. A failure or a repair that was acknowledged always reaches the published plan, and an older plan never replaces a newer one.
6. A hall's staff see only their own hall.
7. Only the building controller reports failures and repairs, and its key can do nothing else but read the current plan.
