// How each copy of the server shares out its database connections. Work that can be slow, or can
// wait for a hall's lock, waits for a turn before it takes one. So whatever other halls are doing,
// a report and its rebuild find a connection free.

pub const searches = 4
pub const searches_per_person = 2

pub const saves = 2
pub const saves_per_hall = 1

pub const clearing_batches = 1

// This also keeps a hall's reports in order.
pub const reports_per_hall = 1

pub const rebuilds = 4
pub const rebuilds_per_hall = 1

test "the turns leave room for another hall's report and its rebuild" {
  // There are 16 unless SQL_POOL is set, and the library keeps two for lone statements.
  for_transactions = 16 - 2

  // A save can keep its hall's report and rebuild waiting, each with a connection of its own. A
  // clearing only keeps the rebuild waiting.
  waiting_reports = saves * reports_per_hall
  waiting_rebuilds = (saves + clearing_batches) * rebuilds_per_hall
  held = searches + saves + clearing_batches + waiting_reports + waiting_rebuilds

  expect held + reports_per_hall + rebuilds_per_hall <= for_transactions
  expect waiting_rebuilds < rebuilds
}
