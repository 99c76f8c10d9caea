// Shows a published plan in full.
import error
import format
import json { Json }
import sql { Row }
import server/db { Tx }
import server/http
import server/verbs { Verbs }
import ./access { Viewer }
import ./name { Name }
import ./planner { CoupledAirflow, FanPlan, ZonePlan }
import ./strict { Inputs }

pub fn add_routes(edit router: http.Router<Text>) {
  router.with(http.Options { cpu: 5s }, group => {
    group.with(
      access.people_and_controller,
      open => open.query("GET /halls/:hall/plan", show_current),
    )
    group.query("GET /halls/:hall/plans/:revision", show_revision)
  })
}

// A route refuses any query parameter, and a write any body, that isn't listed here.
pub const inputs: List<Inputs> = []

pub data Summary {
  hall: Text,
  revision: Int,
  created_at: Moment,
  is_current: Bool,  // It's the hall's latest.
  is_stale: Bool,    // The hall has changed since it was built.
  failed_zones: Int,
  weak_zones: Int,
  dead_fans: Int,
  headroom: Int,
  shortfall: CoupledAirflow,
  overcounts: Bool,
}

pub Summary is Json
pub Summary is Row

pub fn summaries(viewer: Viewer) -> sql.Rows<Summary> {
  """
    select plan.*,
      plan.revision = hall.planned_revision as is_current,
      plan.revision < hall.revision as is_stale
    from {viewer.plans()} join {viewer.halls()} on hall.name = plan.hall
    """
}

data Plan is Json { summary: format.Flat<Summary>, zones: List<ZonePlan> }

fn show_current(viewer: Viewer, edit tx: Tx, hall: Name) -> Plan {
  revision = tx.one<Int>("select planned_revision from {viewer.halls()} where name = {hall}")
  show_revision(viewer, edit tx, hall, error.found(revision))
}

data FanRow is Row { zone: Text, plan: FanPlan }

fn show_revision(viewer: Viewer, edit tx: Tx, hall: Name, revision: Int) -> Plan {
  summary = error.found(
    tx.one<Summary>(
      "select * from {summaries(viewer)} where hall = {hall} and revision = {revision}"
    )
  )

  fans = tx.all<FanRow>("""
    select * from {viewer.plan_fans()} where hall = {hall} and revision = {revision} order by zone, name
    """)
  zones = tx.all<ZonePlan>("""
    select * from {viewer.plan_zones()} where hall = {hall} and revision = {revision} order by name
    """)
  Plan { summary: format.Flat(summary), zones: with_fans(zones, fans) }
}

// Each zone is shown as it was read, with all of its own fans and no other's. A fan is failed if
// it's dead or its zone is.
fn with_fans(zones: [ZonePlan], fans: [FanRow]) -> List<ZonePlan> {
  claim result.size == zones.size
  claim every at, zone in zones {
    result[at] == ZonePlan { ..zone, fans: result[at].fans }
      and result[at].fans == fans.filter(fan => fan.zone == zone.name).map(fan => {
        FanPlan { ..fan.plan, is_failed: fan.plan.is_dead or zone.is_failed }
      })
  }

  by_zone = fans.group_by(fan => fan.zone)
  zones.map(zone => {
    own = if by_zone.get(zone.name) is some(rows) {
      rows.map(fan => FanPlan { ..copy fan.plan, is_failed: fan.plan.is_dead or zone.is_failed })
    } else {
      []
    }

    ZonePlan { ..copy zone, fans: own }
  })
}
