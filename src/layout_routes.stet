// Shows a hall's layout, and has each save of one wait for its turn.
import error
import server/db { Tx }
import server/http { SignedIn }
import server/repeats
import server/slots
import server/verbs { Caller, Verbs }
import ./access { Engineer, Viewer }
import ./connections
import ./layout { Layout }
import ./layout_rows
import ./layout_saving { replace_layout }
import ./layout_tags { Tagged }
import ./name { Name }
import ./publishing { Revision }
import ./strict { Inputs }

pub fn add_routes(edit router: http.Router<Text>) {
  // The largest layout that the quotas allow is about 6 MB.
  router.with(http.Options { max_body: 16 << 20, cpu: 5s }, group => {
    // However long a save has waited, it has the usual 30 s once it begins.
    group.with(http.Options { time_limit: max_wait + 30s }, saves => {
      saves.writes(save_route, save_in_turn)
    })

    group.query("GET /halls/:hall/layout", show_layout)
  })
}

// A route refuses any query parameter, and a write any body, that isn't listed here.
pub const inputs: List<Inputs> = [Inputs { route: save_route.text(), has_body: true }]

fn show_layout(viewer: Viewer, edit tx: Tx, hall: Name) -> Tagged<Layout> {
  found = viewer.hall(edit tx, hall)
  Tagged { body: layout_rows.load(edit tx, found), tag: layout_tags.current(edit tx, found) }
}

// This route is put together by hand, since `change` would take a connection before it waited.
data Save { hall: Name, new: Layout }

const save_route = http.plan<http.Writes, Text, SignedIn<Text>>(
  "PUT /halls/:hall/layout",
  Engineer.checks,
  http.taken_by<Save>,
  role: Engineer.role,
)

// How long a save may wait for its turn.
const max_wait = 25s

fn save_in_turn(call: http.Call<SignedIn<Text>>) -> http.Response {
  deadline = Clock.monotonic() + max_wait

  // A hall's saves queue first, so that one busy hall can't take every turn.
  own_queue = "saves of {call.sent().param("hall")}"
  slots.run_when_free(own_queue, () => connections.saves_per_hall, max_wait, () => {
    time_left = deadline - Clock.monotonic()
    slots.run_when_free("saves", () => connections.saves, time_left, () => save_once(call))
      else fail error.unavailable("too many layouts are being saved")
  }) else fail error.unavailable("too many of a hall's layouts are being saved")
}

// This is the transaction that `change` runs, so a repeat gets the first reply.
fn save_once(call: http.Call<SignedIn<Text>>) -> http.Response {
  verbs.change_once<http.Router<Text>, Engineer, Save, Tagged<Revision>, error.Error>(
    call,
    repeats.key_sent(call),
    :optional,
    (engineer, tx) => {
      Save { hall, new } = call.inputs<Save>()
      replace_layout(engineer, edit tx, call.request, hall, new)
    },
  )
}
