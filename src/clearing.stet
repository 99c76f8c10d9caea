// Engineers clear out a hall's old plans.
import error
import json { Json }
import server/db { Tx }
import server/http
import server/slots
import server/verbs { Verbs }
import ./access { Engineer, LockedPlans }
import ./connections
import ./name { Name }
import ./strict { Inputs }

pub fn add_routes(edit router: http.Router<Text>) {
  // Nothing limits how many plans a hall has.
  router.with(http.Options { time_limit: forever }, group => {
    group.write("DELETE /halls/:hall/plans", clear_plans)
  })
}

// A route refuses any query parameter, and a write any body, that isn't listed here.
pub const inputs: List<Inputs> = [
  Inputs { route: "DELETE /halls/:hall/plans", parameters: ["before"] },
]

data Cutoff is http.Query { before: Moment }
data Cleared is Json { removed: Int }

// A rebuild has to wait for a batch. In the largest hall, this many take about as long as it does.
const batch_size = 5

fn clear_plans(engineer: Engineer, hall: Name, cutoff: Cutoff) -> Cleared {
  var removed = 0
  loop {
    // Batches take turns here, or those that wait for a hall's lock could hold every connection.
    count = slots.run_when_free("clearing", () => connections.clearing_batches, forever, () => {
      db.transaction(tx => {
        remove_batch(edit tx, access.lock_for_engineer(engineer, edit tx, hall), cutoff.before)
      })
    }) else fail error.unavailable("a clearing was stopped")

    removed += count
    if count < batch_size { return Cleared { removed } }
  }
}

// Returns how many plans it removed. The current one stays however old it is, since it's the one
// that the controller reads.
fn remove_batch(edit tx: Tx, locked: LockedPlans, before: Moment) -> Int {
  revisions = tx.all<Int>("""
    select revision from {locked.plans()}
    where created_at < {before} and revision < (select planned_revision from {locked.hall.row()})
    order by revision limit {batch_size}
    """)

  for revision in revisions {
    tx.execute("delete from {locked.plan_fans()} where revision = {revision}")
    tx.execute("delete from {locked.plan_zones()} where revision = {revision}")
    tx.must_change("delete from {locked.plans()} where revision = {revision}")
  }

  revisions.size
}
