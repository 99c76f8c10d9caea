// What a plan says of each zone and each fan.
part of planner

// Airflow that has passed through a coupling.
pub type CoupledAirflow = Decimal(2)

pub data FanPlan {
  name: Text,
  rated_max: Int,
  setting: Int,
  is_dead: Bool,
  is_failed: Bool = false,  // It's dead, or its zone has failed.
}

pub FanPlan is Json

// Its zone's row says the rest, so plans from before fans could be reported need no rewriting.
pub FanPlan is Row { skip is_failed }

pub data ZonePlan {
  name: Text,
  required: Int,
  is_failed: Bool,  // The whole zone was reported.
  is_weak: Bool,    // It wasn't, but its working fans can't meet its requirement.
  dead_fans: Int,
  fans: List<FanPlan> = [],
  airflow: Int,               // what its own fans move
  increase: Int,              // the part of that which is above its requirement
  headroom: Int,              // how much more its fans could move
  delivered: CoupledAirflow,  // what a needy zone gets from its neighbours
  shortfall: CoupledAirflow,  // what a needy zone still lacks
}

pub ZonePlan is Json
pub ZonePlan is Row { skip fans }

pub fn ZonePlan.is_needy(self) -> Bool { @is_failed or @is_weak }
