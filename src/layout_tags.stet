// Each layout of a hall has a tag of its own, so that a save can say which one it means to replace.
import error
import server/db { Tx }
import server/http { Reply, Request }
import server/row
import server/row_ids
import ./access { Hall, LockedHall, LockedPlans }

// A hall's revisions only go up. Its name is there so that its tags fit no other hall.
pub fn current(edit tx: Tx, hall: Hall) -> Text {
  revision = row.required(tx.one<Int>("select layout_revision from {hall.row()}"))
  "\"{hall.name}:{revision}\""
}

// Gives the layout the hall's latest revision, and returns its new tag.
pub fn renew(edit tx: Tx, locked: LockedHall) -> Text {
  tx.must_change("update {locked.row()} set layout_revision = revision where true")
  current(edit tx, locked.hall)
}

// The lock keeps the layout as it is until the commit. `Request.check_preconditions` isn't used,
// since it would also refuse some saves that have no if-match.
pub fn check_if_match(edit tx: Tx, locked: LockedPlans, request: Request) {
  sent = request.header_bytes("if-match") else return
  if sent != "*".bytes and sent != current(edit tx, locked.hall).bytes {
    fail error.new(412, "the layout has changed since it was read", code: "layout_changed")
  }
}

// A JSON reply with an etag header.
pub data Tagged<T> { body: T, tag: Text }
pub Tagged<T: row_ids.Searchable> is row_ids.Searchable { skip tag }

pub Tagged<T: Reply> is Reply {
  sends = T.sends
  fn respond(take self) -> http.Response { Reply.respond(take @body).header("etag", @tag) }
}
