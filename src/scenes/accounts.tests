// People's accounts and sessions, and their removal.
import json
import tasks
import server/scenarios { TestClient, as_user, wait }
import /src/main { with_server }
import ./helpers/direct_sql { while_locked }
import ./helpers/people {
  account_path, add_account, log_in, new_admin, new_controller, new_engineer, new_staff,
  password_of, restart_with_admin, try_log_in,
}
import ./helpers/requests { add_hall, report, settled_plan }
import ./helpers/samples { with_hall }

with main

test "an account needs a free name, and a hall just if it's for hall staff" {
  with_server(() => {
    admin = log_in("admin")
    _ = add_hall(admin, "east")
    expect add_account(admin, "ann", "hall_staff").status() == 400
    expect add_account(admin, "ann", "hall_staff", "nowhere").status() == 400
    expect add_account(admin, "ann", "engineer", "east").status() == 400
    expect add_account(admin, "ann", "admin").status() == 400
    expect add_account(admin, "ann", "hall_staff", "east").status() == 201
    expect add_account(admin, "ann", "engineer").status() == 409
    expect admin.get("/accounts").text_at("items.1.hall") == "east"
  })
}

test "a session ends at a logout, a new password or the account's removal" {
  with_server(() => {
    admin = log_in("admin")
    first = new_engineer(admin, "eve")
    expect first.post("/logout", "").status() == 204 and first.get("/halls").status() == 401

    second = log_in("eve")
    change =
      json.object().put("old_password", password_of("eve")).put("new_password", "only eve knows")
    third = as_user("eve").with_login(second.post("/password", change.finish()))
    expect second.get("/halls").status() == 401 and third.get("/halls").status() == 200

    expect admin.delete("/accounts/{admin.get("/accounts").text_at("items.1.id")}").status() == 204
    expect third.get("/halls").status() == 401
  })
}

test "an admin removes another for good, and the keys that they made still work" {
  with_hall((admin, _) => {
    one = new_admin("one")
    controller = new_controller(one)
    two = new_admin("two")
    path = account_path(two, "one")
    expect two.delete(account_path(two, "two")).status() == 403
    expect new_engineer(admin, "eve").delete(path).status() == 403

    removed = two.delete(path)
    expect removed.status() == 204 and removed.body == ""
    expect one.get("/halls").status() == 401
    expect try_log_in("one", password_of("one")).status() == 401
    for name in ["one", "ONE"] {
      restart_with_admin(name)
      expect try_log_in(name, password_of(name)).status() == 401
    }

    expect report(controller, :zone("a"), :failure).status() == 202
    expect settled_plan(controller).int_at("failed_zones") == 1
    key = two.get("/controller-keys").text_at("1.id")
    expect two.delete("/controller-keys/{key}").status() == 204
    expect report(controller, :zone("a"), :repair).status() == 401
  })
}

test "an admin can remove anyone else, whatever their role, and nobody else can remove anyone" {
  set_time_limit(5m)
  with_hall((admin, _) => {
    people = [admin, new_admin("two"), new_engineer(admin, "eve"), new_staff(admin, "wes", "east")]
    (by, whom) = (each(0..4), each(0..4))
    sessions = people.map(person => log_in(person.name))
    is_allowed = by < 2 and whom != by

    reply = people[by].delete(account_path(admin, people[whom].name))
    expect reply.status() == if is_allowed { 204 } else { 403 }
    for at, person in people {
      status = if is_allowed and at == whom { 401 } else { 200 }
      expect person.get("/halls").status() == status
        and sessions[at].get("/halls").status() == status
      expect try_log_in(person.name, password_of(person.name)).status() == status
    }
  })
}

test "if admins each remove the next at once, one remains" {
  set_time_limit(5m)
  with_server(() => {
    var admins: List<TestClient> = [log_in("admin"), new_admin("two")]
    if each(false, true) { admins.push(new_admin("three")) }
    paths = admins.map(admin => account_path(admin, admin.name))

    // Each request is let in, and gets as far as it can, before any account is deleted.
    (_, replies) = simulate(
      only: [],
      () => tasks.all(
        () => while_locked("lock table st_member in share mode", () => wait(500ms)),
        () => tasks.map_index(admins.size, at => {
          wait(100ms)
          admins[at].delete(paths[(at + 1) % admins.size])
        }),
      ),
    )

    expect admins.any(admin => admin.get("/accounts").status() == 200)
    for at, reply in replies {
      expect reply.status() is 204 | 401
      next = admins[(at + 1) % admins.size]
      expect next.get("/accounts").status() == if reply.status() == 204 { 401 } else { 200 }
    }
  })
}
