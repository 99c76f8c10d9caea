// Refuses a request that has a part which its route wouldn't read. The library would ignore that
// part and carry out the rest, which may be far from what the caller meant.
import error
import json
import url
import server/http

// The query parameters that a route takes, and whether it takes a body. The library can't tell us
// what a handler reads, so each module lists these beside its routes.
pub data Inputs { route: Text, parameters: List<Text> = [], has_body: Bool = false }

// The parameters of a handler's `owned.Wanted`.
pub const paging_parameters: List<Text> = ["limit", "after"]

// Every request but a health check comes here, and a route that isn't in `inputs` takes nothing.
// This reads no rows, so a refusal says nothing of which halls there are.
pub data Strict { inputs: List<Inputs>, max_body: Size }

pub Strict is http.Order<Text> {
  fn answer(self, edit arrived: http.Arrived<Text>, steps: http.OrderSteps<Text>) -> http.Response {
    arrived.require_path()
    found = arrived.require_route()
    arrived.require_caller()

    method: Str = if found.method == "HEAD" { "GET" } else { found.method }
    route = "{method} {arrived.pattern(found)}"
    taken = @inputs.first_where(listed => listed.route == route) else Inputs { route }
    check_query(arrived.request().target(), taken.parameters)
    if found.writes and not taken.has_body {
      arrived.read_body(steps, @max_body)
      check_empty(arrived.body())
    }

    arrived.run(steps, found)
  }
}

fn check_query(target: Str, parameters: [Text]) {
  (_, query) = target.cut('?')
  for sent in url.parse_query(query else return) {
    if not parameters.has(sent.name) {
      fail error.with_field(error.bad_request("this route takes no such parameter"), sent.name)
    }
  }
}

// Some clients always send JSON, so an object with no fields counts as empty.
fn check_empty(body: [u8]) {
  if body.is_empty() { return }
  refusal = error.bad_request("this route takes no body")
  fields = json.try_decode<Map<Text, json.RawJson>>(body.utf8() else fail refusal) else fail refusal
  if fields.keys().first() is some(name) { fail error.with_field(refusal, name) }
}
