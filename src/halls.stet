// Engineers add halls.
import error
import json { Json }
import server/db { Tx }
import server/http
import server/verbs { Verbs }
import ./access { Engineer }
import ./name { Name }

pub fn add_routes(edit router: http.Router<Text>) { router.change("POST /halls", add_hall) }

data NewHall is Json { name: Name }

fn add_hall(engineer: Engineer, edit tx: Tx, new: NewHall) -> http.Response {
  added = tx.execute_and_count(
    "insert into {access.all_halls(engineer)} (name) values ({new.name}) on conflict do nothing"
  )
  if added == 0 {
    fail error.conflict("there's already a hall with that name", code: "taken")
  }

  http.empty(201)
}
