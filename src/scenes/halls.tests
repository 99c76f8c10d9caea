// Adding and listing halls, and what a new one has.
import server/scenarios { anonymous }
import /src/main { with_server }
import ./helpers/people { add_account, log_in, new_controller, new_engineer, new_staff, try_log_in }
import ./helpers/requests { add_hall, listed, plan_in, report, search, settled }
import ./helpers/samples { three_fans }

with main

test "adding a hall takes a login, and a valid name that's free" {
  with_server(() => {
    expect try_log_in("admin", "a wrong guess").status() == 401
    expect add_hall(anonymous(), "east").status() == 401

    admin = log_in("admin")
    expect add_hall(admin, "east").status() == 201
    expect add_hall(admin, "east").status() == 409
    expect add_hall(admin, "east/west").status() == 400
  })
}

test "an engineer sees every hall, and staff only their own" {
  with_server(() => {
    admin = log_in("admin")
    engineer = new_engineer(admin, "eve")
    for hall in ["east", "west"] { expect add_hall(engineer, hall).status() == 201 }
    staff = new_staff(admin, "wes", "west")

    expect engineer.get("/halls").int_at("items.size") == 2
    expect staff.get("/halls").json_at("items")
      == `[{"name":"west","revision":0,"planned_revision":0}]`
    expect add_hall(staff, "north").status() == 403
    expect add_account(engineer, "mal", "engineer").status() == 403
  })
}

test "a hall has no plan until it has a layout, even an empty one" {
  with_server(() => {
    admin = log_in("admin")
    controller = new_controller(admin)
    _ = add_hall(admin, "east")
    for reader in [admin, controller] { expect reader.get("/halls/east/plan").status() == 404 }
    expect admin.get("/halls/east/plans/0").status() == 404
    expect report(controller, :zone("a"), :failure).status() == 404
    for path in ["/zones", "/fans", "/plans"] { expect admin.get(path).int_at("items.size") == 0 }

    expect admin.put("/halls/east/layout", `{"zones": []}`).int_at("revision") == 1
    plan = plan_in(admin.get("/halls/east/plan"))
    expect plan.revision == 1
      and plan.zones.is_empty()
      and plan.headroom == 0
      and plan.shortfall == 0
    expect listed(admin.get("/plans"), "revision") == "east/1"
    for path in ["/zones", "/fans"] { expect admin.get(path).int_at("items.size") == 0 }
  })
}

test "names that differ only in case are of different halls and zones" {
  with_server(() => {
    admin = log_in("admin")
    controller = new_controller(admin)
    for hall in ["east", "East"] {
      expect add_hall(admin, hall).status() == 201
      expect admin.put("/halls/{hall}/layout", three_fans).status() == 200
    }

    _ = report(controller, :zone("a"), :failure, "East")
    (upper, lower) = (settled(controller, "East"), settled(controller, "east"))
    expect upper.revision == 2 and upper.shortfall == 77.5
    expect lower.revision == 1 and lower.shortfall == 0

    eli = new_staff(admin, "eli", "east")
    expect eli.get("/halls/East/plan").status() == 404
    expect listed(search(eli, "/zones", "shortfall > 0")) == ""
    expect report(controller, :zone("A"), :failure).status() == 404
  })
}
