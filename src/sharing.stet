// One increase counts toward every needy zone that it reaches. A zone is shared if that counts more
// air than the zone adds.
import ./layout { Zone }
import ./planner { measured }

// The total of a zone's couplings to the needy zones, given their names.
pub fn percent_to_needy(source: Zone, needy: [Text]) -> Int {
  claim result == needy.sum(target => measured(source, target))

  var total = 0
  for target in needy { total += source.coupling_to(target) }
  total
}

pub fn is_shared(total_percent: Int) -> Bool { total_percent > 100 }
