// The requests that scenes send about halls, and ways to read their replies. Unless a hall is
// named, it's "east".
import json
import time
import server/scenarios { Reply, TestClient, becomes_true }
import server/test_db
import /src/audit

// ## Reports

pub type Subject = zone(Text) | fan(zone: Text, name: Text)
pub type Event = failure | repair

pub fn report(controller: TestClient, subject: Subject, event: Event, hall: Str = "east") -> Reply {
  path = match subject {
    :zone(zone) => "zones/{zone}"
    :fan(zone, fan) => "zones/{zone}/fans/{fan}"
  }

  controller.post("/halls/{hall}/{path}/{event.name}", "")
}

pub fn fail_in_a(controller: TestClient, fans: [Text]) {
  for fan in fans {
    expect report(controller, :fan("a", fan), :failure).status() == 202
  }
}

// ## Halls and layouts

pub fn add_hall(client: TestClient, name: Str) -> Reply {
  client.post("/halls", json.object().put("name", name).finish())
}

pub fn tag_of(reader: TestClient, hall: Str = "east") -> Text {
  reader.get("/halls/{hall}/layout").header("etag")
}

pub fn save_if(engineer: TestClient, tag: Str, layout: Str, hall: Str = "east") -> Reply {
  engineer.with_header("if-match", tag).put("/halls/{hall}/layout", layout)
}

// ## Refusals

pub fn is_bad_field(reply: Reply, field: Str) -> Bool {
  reply.status() == 400 and reply.text_at("field") == field
}

pub fn is_outdated(reply: Reply) -> Bool {
  reply.status() == 412 and reply.text_at("code") == "layout_changed"
}

// Whether a layout was refused for leaving out `subject`, which has failed.
pub fn is_refused_for(reply: Reply, subject: Subject) -> Bool {
  (code, field): (Text, Text) = match subject {
    :zone(zone) => ("zone_failed", zone)
    :fan(zone, fan) => ("fan_failed", "{zone}/{fan}")
  }

  reply.status() == 409 and reply.text_at("code") == code and reply.text_at("field") == field
}

// ## Plans

pub fn plan_in(reply: Reply) -> audit.Plan {
  expect reply.status() == 200
  json.decode<audit.Plan>(reply.body)
}

// Waits for the plan that has every change so far.
pub fn settled_plan(client: TestClient, hall: Str = "east") -> Reply {
  expect becomes_true(2m, () => client.get("/halls/{hall}/plan").contains(`"is_stale":false`))
  client.get("/halls/{hall}/plan")
}

// The same plan, decoded.
pub fn settled(client: TestClient, hall: Str = "east") -> audit.Plan {
  plan_in(settled_plan(client, hall))
}

// Reads `path` over and over, until it has `text`.
pub fn reads_until(client: TestClient, path: Str, text: Str) -> List<Reply> {
  var replies: List<Reply> = [client.get(path)]
  while not replies[replies.size - 1].contains(text) {
    expect replies.size < 500
    replies.push(client.get(path))
  }

  replies
}

pub fn all_settings(plan: audit.Plan) -> List<Int> {
  plan.zones.flat_map(zone => zone.fans.map(fan => fan.setting))
}

pub fn created_at(reader: TestClient, revision: Int, hall: Str = "east") -> Text {
  reader.get("/halls/{hall}/plans/{revision}").text_at("created_at")
}

pub fn moment(text: Str) -> Moment { time.parse(text) else panic("it's a time") }

// ## Browsing

pub fn search(client: TestClient, path: Str, filter: Str, sort: Str = "") -> Reply {
  client.get("{path}?filter={filter.percent_encode()}&sort={sort}")
}

// Each item's hall and `field`, as in "east/a west/b".
pub fn listed(page: Reply, field: Str = "name") -> Text {
  List
    .filled_by(page.int_at("items.size"), at => {
      "{page.text_at("items.{at}.hall")}/{page.text_at("items.{at}.{field}")}"
    })
    .join(" ")
}

pub fn items_of<T: json.Json + Owned>(reader: TestClient, path: Str, hall: Str) -> List<T> {
  json.decode<List<T>>(search(reader, path, "hall = \"{hall}\"").json_at("items"))
}

// ## Clearing

pub const far_future: Str = "9999-12-31T23:59:59.999999Z"

pub fn clear(client: TestClient, before: Str, hall: Str = "east") -> Reply {
  client.delete("/halls/{hall}/plans?before={before.percent_encode()}")
}

pub fn removed_by(reply: Reply) -> Int {
  expect reply.status() == 200
  reply.int_at("removed")
}

// Each plan that's listed for the hall, as it's served. Nothing of any other may be stored.
pub fn kept_plans(reader: TestClient, hall: Str = "east") -> List<Text> {
  revisions = items_of<audit.Plan>(reader, "/plans", hall).map(plan => plan.revision)
  stored = test_db.rows("""
    select hall, revision from plan union select hall, revision from plan_zone
    union select hall, revision from plan_fan order by revision
    """)
  expect stored.filter(row => row[0] == some(hall)).filter_map(row => row[1]?.to_int()) == revisions
  revisions.map(revision => reader.get("/halls/{hall}/plans/{revision}").body)
}
