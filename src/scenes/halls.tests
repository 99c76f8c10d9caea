// Adding and listing halls.
import server/scenarios { anonymous }
import /src/main { with_server }
import ./helpers/people { add_account, log_in, new_engineer, new_staff, try_log_in }
import ./helpers/requests { add_hall }

with main

test "adding a hall takes a login, and a valid name that's free" {
  with_server(() => {
    expect try_log_in("admin", "a wrong guess").status() == 401
    expect add_hall(anonymous(), "east").status() == 401

    admin = log_in("admin")
    expect add_hall(admin, "east").status() == 201
    expect add_hall(admin, "east").status() == 409
    expect add_hall(admin, "east/west").status() == 400
  })
}

test "an engineer sees every hall, and staff only their own" {
  with_server(() => {
    admin = log_in("admin")
    engineer = new_engineer(admin, "eve")
    for hall in ["east", "west"] { expect add_hall(engineer, hall).status() == 201 }
    staff = new_staff(admin, "wes", "west")

    expect engineer.get("/halls").int_at("items.size") == 2
    expect staff.get("/halls").json_at("items")
      == `[{"name":"west","revision":0,"planned_revision":0}]`
    expect add_hall(staff, "north").status() == 403
    expect add_account(engineer, "mal", "engineer").status() == 403
  })
}
