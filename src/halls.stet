// Adds and lists the building's halls.
import error
import json { Json }
import sql { Row }
import server/db { Page, Tx }
import server/http
import server/owned
import server/verbs { Verbs }
import ./access { Engineer, Viewer }
import ./name { Name }
import ./strict { Inputs }

pub fn add_routes(edit router: http.Router<Text>) {
  router.change("POST /halls", add_hall)
  router.query("GET /halls", list_halls)
}

// A route refuses any query parameter, and a write any body, that isn't listed here.
pub const inputs: List<Inputs> = [
  Inputs { route: "POST /halls", has_body: true },
  Inputs { route: "GET /halls", parameters: strict.paging_parameters },
]

data Hall is Json, Row { name: Text, revision: Int, planned_revision: Int }

fn list_halls(viewer: Viewer, edit tx: Tx, paging: owned.Wanted<100>) -> Page<Hall> {
  tx.page<Hall>(viewer.halls(), "name", paging.page())
}

data NewHall is Json { name: Name }

fn add_hall(engineer: Engineer, edit tx: Tx, new: NewHall) -> http.Response {
  added = tx.execute_and_count(
    "insert into {access.all_halls(engineer)} (name) values ({new.name}) on conflict do nothing"
  )
  if added == 0 {
    fail error.conflict("there's already a hall with that name", code: "taken")
  }

  http.empty(201)
}
