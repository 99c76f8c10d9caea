// Making and revoking the building controller's keys, and what those open.
import json
import server/scenarios { as_user, move_clock }
import /src/main { with_server }
import ./helpers/people {
  add_account, add_key, log_in, new_controller, new_engineer, password_of, with_key,
}
import ./helpers/requests { add_hall, report, settled_plan }
import ./helpers/samples { row_of_three, set_up_hall, with_hall }

with main

test "an admin gives their password to make a key, which works until it's revoked" {
  with_server(() => {
    admin = log_in("admin")
    set_up_hall(admin, "east")
    expect add_key(new_engineer(admin, "eve"), password_of("eve")).status() == 403
    expect add_key(admin, "a wrong guess").status() == 403

    (first, second) = (new_controller(admin), new_controller(admin))
    expect first.get("/halls/east/plan").status() == 200
    expect with_key("key_never_issued").get("/halls/east/plan").status() == 401

    listed = admin.get("/controller-keys")
    expect listed.int_at("size") == 2
    expect admin.delete("/controller-keys/{listed.text_at("0.id")}").status() == 204
    expect admin.delete("/controller-keys/{listed.text_at("0.id")}").status() == 404
    expect first.get("/halls/east/plan").status() == 401
    expect second.get("/halls/east/plan").status() == 200
  })
}

test "the controller's key opens none of the routes that are for people" {
  with_server(() => {
    admin = log_in("admin")
    set_up_hall(admin, "east")
    controller = new_controller(admin)
    for path in [
      "/halls", "/halls/east/layout", "/halls/east/plans/1", "/accounts", "/controller-keys",
      "/zones", "/fans", "/plans",
    ] {
      expect controller.get(path).status() == 401
    }

    expect add_hall(controller, "west").status() == 401
    expect controller.put("/halls/east/layout", row_of_three).status() == 401
    expect add_account(controller, "mal", "engineer").status() == 401
    expect add_key(controller, password_of("admin")).status() == 401
  })
}

test "a controller's key outlasts its maker's session and password, and never expires" {
  with_hall((admin, controller) => {
    // An admin can't remove themselves.
    expect admin.delete("/accounts/{admin.get("/accounts").text_at("items.0.id")}").status() == 403

    change =
      json.object().put("old_password", password_of("admin")).put("new_password", "only they know")
    renewed = as_user("admin").with_login(admin.post("/password", change.finish()))
    expect renewed.post("/logout", "").status() == 204
    expect report(controller, :zone("a"), :failure).status() == 202

    move_clock(24h * 4000)
    expect report(controller, :zone("b"), :failure).status() == 202
    expect settled_plan(controller).int_at("failed_zones") == 2
  })
}
