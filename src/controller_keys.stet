// An admin issues and revokes the building controller's keys. It can have several, so that one can
// be replaced with no gap.
import error
import json { Json }
import server/account
import server/api_keys_sql { Key }
import server/auth
import server/db { Tx }
import server/http { Request }
import server/members
import server/verbs { Verbs }
import ./access { Admin }
import ./database { accounts }
import ./strict { Inputs }

const device: Str = "building-controller"

pub fn add_routes(edit router: http.Router<Text>) {
  // A key is never stored, so a retry can't be sent the same one. It gets a new one.
  router.with(members.slow, group => {
    group.change_after("POST /controller-keys", confirm_password, add_key, key: :ignored)
  })

  router.read("GET /controller-keys", list_keys)
  router.change_after("DELETE /controller-keys/:id", find_key, revoke_key)
}

// A route refuses any query parameter, and a write any body, that isn't listed here.
pub const inputs: List<Inputs> = [Inputs { route: "POST /controller-keys", has_body: true }]

data NewKey is Json { label: Text, password: account.Password }

// A key outlasts the session that makes it, so a stolen session mustn't be enough.
fn confirm_password(admin: Admin, take _key: http.CallKey, request: Request, new: NewKey) -> Text {
  members.confirm_caller(request, http.caller_of_staff(admin), new.password, accounts)
  new.label
}

fn add_key(admin: Admin, edit tx: Tx, label: Text) -> http.Response {
  token = auth.new_prefixed_token("key_")
  options = api_keys_sql.Options { sessions: accounts.sessions() }
  rights = api_keys_sql.device_key_rights(device)
  key = api_keys_sql.add(edit tx, http.caller_of_staff(admin), label, token, options, rights)
  http.json(201, json.encode(key)).with_token("key", token)
}

fn list_keys(_: Admin) -> List<Key> { api_keys_sql.list_device_keys(device) }

// The library ignores an unknown id, but an admin who mistypes one has to learn that the key lives.
fn find_key(admin: Admin, take _key: http.CallKey, id: Str) -> Text {
  if not list_keys(admin).any(key => key.id == id) { fail error.not_found() }
  id
}

fn revoke_key(_: Admin, edit tx: Tx, id: Text) {
  api_keys_sql.revoke_device_keys(edit tx, device, id)
}
