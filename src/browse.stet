// Lists zones, fans and plans by a client's own filter and sort order, as in
// `/zones?filter=hall = "east" and headroom < 500&sort=-shortfall`.
import error
import filters
import json { Json }
import sql { Row }
import server/db { Page }
import server/db_query { Query, Table, column }
import server/http
import server/owned
import server/slots
import server/verbs { Verbs }
import ./access { Viewer }
import ./connections
import ./planner { CoupledAirflow }
import ./plans { Summary }
import ./strict { Inputs }

pub fn add_routes(edit router: http.Router<Text>) {
  router.with(http.Options { time_limit: 10s }, group => {
    group.read("GET /zones", list_zones)
    group.read("GET /fans", list_fans)
    group.read("GET /plans", list_plans)
  })
}

// A route refuses any query parameter, and a write any body, that isn't listed here.
pub const inputs: List<Inputs> = [
  Inputs { route: "GET /zones", parameters: search_parameters },
  Inputs { route: "GET /fans", parameters: search_parameters },
  Inputs { route: "GET /plans", parameters: search_parameters },
]

data Search is http.Query { filter: Text = "", sort: Text = "" }
type Paging = owned.Wanted<500>
const search_parameters: List<Text> = ["filter", "sort"] + strict.paging_parameters

fn list_zones(viewer: Viewer, search: Search, paging: Paging) -> Page<ListedZone> {
  page_in_turn<ListedZone>(search.query("zones", () => zone_table(viewer)), paging)
}

fn list_fans(viewer: Viewer, search: Search, paging: Paging) -> Page<ListedFan> {
  page_in_turn<ListedFan>(search.query("fans", () => fan_table(viewer)), paging)
}

fn list_plans(viewer: Viewer, search: Search, paging: Paging) -> Page<Summary> {
  page_in_turn<Summary>(search.query("plans", () => plan_table(viewer)), paging)
}

fn Search.query(self, name: Str, table: fn() -> Table) -> Query {
  filter = if @filter.is_blank() { filters.everything() } else { filters.parse(@filter) }
  db_query.build(name, filter, filters.parse_sort(@sort), _ => table())
}

fn page_in_turn<R: Row + Owned>(query: Query, paging: Paging) -> Page<R> {
  slots.run_when_free(
    "searches",
    () => connections.searches,
    5s,
    max_per_tenant: connections.searches_per_person,
    () => page_by_index<R>(query, paging),
  ) else fail error.unavailable("too many searches are running")
}

// If its statistics are from when a table held little else, Postgres would read all of it to find
// one zone's rows. A scan that it can't avoid then looks so costly that it would compile the query.
fn page_by_index<R: Row + Owned>(query: Query, paging: Paging) -> Page<R> {
  db.snapshot(tx => {
    _ = tx.one<Text>(
      "select set_config('enable_seqscan', 'off', true) || set_config('jit', 'off', true)"
    )
    query.page_in<R>(edit tx, paging.page())
  })
}

// ## The tables
// A viewer's rows are already limited to their halls, so these need no rule of their own. Zones and
// fans are shown as their hall's current plan has them.
//
// Nothing limits how many earlier plans there are, so a search mustn't read any. Given a plain
// join, Postgres may start from every plan's rows. So each hall's zones, and each zone's fans, are
// looked up by their key in a lateral subquery, and `offset 0` keeps that from being turned into a
// join.

data ListedZone is Json, Row {
  hall: Text,
  name: Text,
  required: Int,
  is_failed: Bool,
  is_weak: Bool,
  dead_fans: Int,
  airflow: Int,
  increase: Int,
  headroom: Int,
  delivered: CoupledAirflow,
  shortfall: CoupledAirflow,
  is_stale: Bool,
}

fn zone_table(viewer: Viewer) -> Table {
  from constants

  rows: sql.Rows<ListedZone> = """
    select hall.name as hall, zones.name, required, is_failed, is_weak, dead_fans, airflow, increase,
      headroom, delivered, shortfall, hall.planned_revision < hall.revision as is_stale
    from {viewer.halls()}
    cross join lateral (
      select * from {viewer.plan_zones()}
      where plan_zone.hall = hall.name and plan_zone.revision = hall.planned_revision offset 0) zones
    """
  db_query.table(
    rows,
    fields: [
      column("hall", :text),
      column("name", :text),
      column("required", :int),
      column("is_failed", :bool),
      column("is_weak", :bool),
      column("dead_fans", :int),
      column("airflow", :int),
      column("increase", :int),
      column("headroom", :int),
      column("delivered", :decimal),
      column("shortfall", :decimal),
      column("is_stale", :bool),
    ],
    rule: filters.everything(),
    key: ["hall", "name"],
  )
}

data ListedFan is Json, Row {
  hall: Text,
  zone: Text,
  name: Text,
  rated_max: Int,
  setting: Int,
  headroom: Int,
  is_dead: Bool,
  is_failed: Bool,
  shortfall: CoupledAirflow,  // its zone's
  is_stale: Bool,
}

fn fan_table(viewer: Viewer) -> Table {
  from constants

  rows: sql.Rows<ListedFan> = """
    select hall.name as hall, zones.name as zone, fans.name, rated_max, setting, is_dead,
      is_dead or zones.is_failed as is_failed, zones.shortfall,
      case when is_dead or zones.is_failed then 0 else rated_max - setting end as headroom,
      hall.planned_revision < hall.revision as is_stale
    from {viewer.halls()}
    cross join lateral (
      select * from {viewer.plan_zones()}
      where plan_zone.hall = hall.name and plan_zone.revision = hall.planned_revision offset 0) zones
    cross join lateral (
      select * from {viewer.plan_fans()}
      where plan_fan.hall = zones.hall and plan_fan.revision = zones.revision
        and plan_fan.zone = zones.name offset 0) fans
    """
  db_query.table(
    rows,
    fields: [
      column("hall", :text),
      column("zone", :text),
      column("name", :text),
      column("rated_max", :int),
      column("setting", :int),
      column("headroom", :int),
      column("is_dead", :bool),
      column("is_failed", :bool),
      column("shortfall", :decimal),
      column("is_stale", :bool),
    ],
    rule: filters.everything(),
    key: ["hall", "zone", "name"],
  )
}

fn plan_table(viewer: Viewer) -> Table {
  from constants

  db_query.table(
    plans.summaries(viewer),
    fields: [
      column("hall", :text),
      column("revision", :int),
      column("created_at", :time),
      column("is_current", :bool),
      column("is_stale", :bool),
      column("failed_zones", :int),
      column("weak_zones", :int),
      column("dead_fans", :int),
      column("headroom", :int),
      column("shortfall", :decimal),
      column("overcounts", :bool),
    ],
    rule: filters.everything(),
    key: ["hall", "revision"],
  )
}
