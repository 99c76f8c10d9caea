// People's accounts.
import server/http { Anyone, NoLimit, Request }
import server/members
import server/verbs { Verbs }
import ./database { accounts }

pub fn add_routes(edit router: http.Router<Text>) {
  router.with(members.slow, group => group.write("POST /login", log_in))
}

// The library slows down anyone who guesses passwords.
fn log_in(_: Anyone<NoLimit>, request: Request) -> http.Response {
  members.log_in(request, members.login_in(request, "name"), accounts, (_, _) => {
    http.json(200, "\{}")
  })
}
