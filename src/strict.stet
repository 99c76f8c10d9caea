// Refuses a request that has a part which its route wouldn't read. The library would ignore that
// part and carry out the rest, which may be far from what the caller meant.
import error
import json
import url
import server/http

// Every request but a health check comes here, so a new route takes nothing until it's listed
// below. This reads no rows, so a refusal says nothing of which halls there are.
pub data Strict {}

pub Strict is http.Order<Text> {
  fn answer(self, edit arrived: http.Arrived<Text>, steps: http.OrderSteps<Text>) -> http.Response {
    arrived.require_path()
    found = arrived.require_route()
    arrived.require_caller()

    method: Str = if found.method == "HEAD" { "GET" } else { found.method }
    route = "{method} {arrived.pattern(found)}"
    check_query(arrived.request().target(), route)
    if found.writes and not takes_body(route) {
      arrived.read_body(steps, max_body)
      check_empty(arrived.body())
    }

    arrived.run(steps, found)
  }
}

// For any route that doesn't set its own.
pub const max_body = 65_536

fn takes_parameter(route: Str, name: Str) -> Bool {
  match route {
    "GET /zones" | "GET /fans" | "GET /plans" => name is "filter" | "sort" | "limit" | "after"
    "GET /halls" | "GET /accounts" => name is "limit" | "after"
    "DELETE /halls/:hall/plans" => name == "before"
    else => false
  }
}

table takes_body(route: Str) -> Bool {
  "POST /login" or "POST /password" or "POST /accounts" or "POST /controller-keys" => true
  "POST /halls" or "PUT /halls/:hall/layout" => true
  else                                       => false
}

fn check_query(target: Str, route: Str) {
  (_, query) = target.cut('?')
  for sent in url.parse_query(query else return) {
    if not takes_parameter(route, sent.name) {
      fail error.with_field(error.bad_request("this route takes no such parameter"), sent.name)
    }
  }
}

// Some clients always send JSON, so an object with no fields counts as empty.
fn check_empty(body: [u8]) {
  if body.is_empty() { return }
  refusal = error.bad_request("this route takes no body")
  fields = json.try_decode<Map<Text, json.RawJson>>(body.utf8() else fail refusal) else fail refusal
  if fields.keys().first() is some(name) { fail error.with_field(refusal, name) }
}
