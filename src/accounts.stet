// People's accounts. Nobody signs up: an admin adds each engineer, and each member of a hall's
// staff.
import error
import json { Json }
import sql { Row }
import server/account
import server/db { Page, Tx }
import server/http { Anyone, NoLimit, Request, SignedIn }
import server/members
import server/members_sql
import server/owned
import server/verbs { Verbs }
import ./access { Admin, Role }
import ./database { accounts }
import ./name { Name }
import ./strict { Inputs }

pub fn add_routes(edit router: http.Router<Text>) {
  router.with(members.slow, group => {
    group.write("POST /login", log_in)
    group.write("POST /password", change_password)
    group.change_after("POST /accounts", hash_first_password, add_account, key: :ignored)
  })

  router.write("POST /logout", log_out)
  router.query("GET /accounts", list_accounts)
  router.change("DELETE /accounts/:id", remove_account)
}

// A route refuses any query parameter, and a write any body, that isn't listed here.
pub const inputs: List<Inputs> = [
  Inputs { route: "POST /login", has_body: true },
  Inputs { route: "POST /password", has_body: true },
  Inputs { route: "POST /accounts", has_body: true },
  Inputs { route: "GET /accounts", parameters: strict.paging_parameters },
]

// The library slows down anyone who guesses passwords.
fn log_in(_: Anyone<NoLimit>, request: Request) -> http.Response {
  members.log_in(request, members.login_in(request, "name"), accounts, (_, _) => {
    http.json(200, "\{}")
  })
}

fn log_out(caller: SignedIn<Text>, request: Request) -> http.Response {
  members.log_out(request, caller, accounts)
}

data PasswordChange is Json { old_password: account.Password, new_password: account.Password }

// All of the caller's sessions end, and the reply has a new one.
fn change_password(
  caller: SignedIn<Text>,
  request: Request,
  change: PasswordChange,
) -> http.Response {
  members.new_password(
    request,
    caller,
    change.old_password,
    change.new_password,
    accounts,
    (_, _) => { http.json(200, "\{}") },
  )
}

data NewAccount is Json { name: Text, password: Text, role: Role, hall: Name? }
data Hashed { name: Text, password: members.PasswordHash, role: Role, hall: Name? }

// Hashing is slow, so it's done before the transaction.
fn hash_first_password(_: Admin, take _key: http.CallKey, new: NewAccount) -> Hashed {
  error.check(new.role is not :admin, "an admin is only added by the server's settings")
  error.check(
    (new.role is :hall_staff) == (new.hall is not none),
    "hall staff need a hall, and engineers have none",
  )
  password = members.hash_password(new.password, accounts)
  Hashed { name: new.name, password, role: new.role, hall: new.hall }
}

fn add_account(admin: Admin, edit tx: Tx, new: Hashed) -> http.Response {
  member = members.add_account(edit tx, new.name, new.password, accounts)
  members.set_role(edit tx, member.id, Int(new.role), members.as_staff(admin), accounts)
  if new.hall is some(hall) {
    error.check(access.hall_exists(admin, edit tx, hall), "there's no such hall")
    tx.execute(
      "insert into {access.hall_staff(admin)} (member_id, hall) values ({member.id}, {hall})"
    )
  }

  http.json(201, json.object().put("id", member.id).finish())
}

data Account is Json, Row { id: Text, name: Text, hall: Text? }

fn list_accounts(admin: Admin, edit tx: Tx, paging: owned.Wanted<100>) -> Page<Account> {
  rows: sql.Rows<Account> = """
    select person.id, person.name, hall_staff.hall from {members_sql.member_names()} person
    left join {access.hall_staff(admin)} on hall_staff.member_id = person.id
    """
  tx.page<Account>(rows, "name, id", paging.page())
}

// The library's own permission for staff doesn't cover another admin.
fn remove_account(admin: Admin, edit tx: Tx, id: Str) {
  if id == admin.id {
    fail error.forbidden("an admin can't remove themselves", code: "outranked")
  }

  // Removals take turns, and each is made by an admin who's still there, so one always remains.
  // If two remove each other, each holds a session that the other has to end. Postgres breaks that
  // deadlock after a second, and the one that's run again gets 401.
  tx.execute("select pg_advisory_xact_lock(hashtextextended(current_schema() || ' removals', 0))")
  _ = tx.one<Text>("select id from {members_sql.member_names()} person where id = {admin.id}")
    else fail error.new(401, code: "session_ended")
  members.remove_account(edit tx, id, members.allowed_by_app(), accounts)
}
