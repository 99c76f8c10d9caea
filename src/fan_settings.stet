// Divides a zone's airflow among its fans.
import ./layout { max_airflow, max_capacity, max_fans_per_zone }

// Returns a setting for each fan, given the most that each can move, so that together they move
// `required` plus `increase`. The two are shared out separately, so that no fan slows down when its
// zone is raised.
pub fn for_zone(limits: [Int], required: Int, increase: Int) -> List<Int> {
  require limits.size <= max_fans_per_zone and limits.all(limit => 0 <= limit <= max_airflow)
  require 0 <= required <= limits.sum() and 0 <= increase <= limits.sum() - required
  claim never panics
  claim result.size == limits.size
  claim every at, setting in result { 0 <= setting <= limits[at] }
  claim result.sum() == required + increase

  normal = share(required, limits)
  extra = share(increase, List.filled_by(limits.size, at => limits[at] - normal[at]))
  List.filled_by(limits.size, at => normal[at] + extra[at])
}

// Splits `total` into whole parts in proportion to `limits`, none of them over its limit. What a
// part loses to rounding is left for those after it.
fn share(total: Int, limits: [Int]) -> List<Int> {
  require limits.size <= max_fans_per_zone and limits.all(limit => 0 <= limit <= max_airflow)
  require 0 <= total <= limits.sum()
  claim never panics
  claim result.size == limits.size and result.sum() == total
  claim every at, part in result { 0 <= part <= limits[at] }

  var parts = List<Int>(), left = total, room = limits.sum()
  for at, limit in limits {
    invariant room == limits[at..].sum() and 0 <= left <= room
    invariant room <= max_capacity
    invariant parts.size == at and parts.sum() + left == total

    part = if limit == 0 { 0 } else { left * limit / room }
    parts.push(part)
    left -= part
    room -= limit
  }

  parts
}
