// Listing zones, fans and plans by a filter and a sort order.
import server/scenarios { TestClient, anonymous }
import /src/main
import ./helpers/people { new_engineer, new_staff }
import ./helpers/requests { fail_in_a, listed, report, search, settled, settled_plan }
import ./helpers/samples { five_fans, set_up_hall, with_hall, with_layout }

with main

// There's also a hall "west", and east's zone `a` has failed.
fn with_two_halls(scene: fn(TestClient)) {
  with_hall((admin, controller) => {
    set_up_hall(admin, "west")
    _ = report(controller, :zone("a"), :failure)
    _ = settled_plan(controller)
    scene(admin)
  })
}

test "an engineer browses zones, fans and plans by hall, headroom or shortfall" {
  with_two_halls(admin => {
    eve = new_engineer(admin, "eve")
    expect listed(eve.get("/zones")) == "east/a east/b east/c west/a west/b west/c"
    expect listed(search(eve, "/zones", `hall = "west"`, "-headroom")) == "west/c west/a west/b"
    expect listed(search(eve, "/zones", "headroom < 60")) == "east/a east/b west/b"
    expect listed(search(eve, "/zones", "shortfall = 77.5")) == "east/a"

    expect listed(search(eve, "/fans", "headroom = 0")) == "east/a1 east/a2 east/b1"
    expect listed(search(eve, "/fans", "shortfall > 0")) == "east/a1 east/a2"
    expect listed(search(eve, "/fans", `hall = "west"`, "headroom"))
      == "west/a2 west/b1 west/a1 west/c1"

    expect listed(search(eve, "/plans", "", "-shortfall,hall"), "revision")
      == "east/2 east/1 west/1"
    expect listed(search(eve, "/plans", "is_current and headroom > 200"), "revision") == "west/1"
  })
}

test "a list comes in pages, and a bad search is refused" {
  with_two_halls(admin => {
    first = admin.get("/zones?sort=-shortfall,headroom&limit=4")
    rest = admin.get("/zones?sort=-shortfall,headroom&limit=4&after={first.text_at("next")}")
    expect listed(first) == "east/a east/b west/b west/a" and listed(rest) == "east/c west/c"

    for filter in ["headroom <", "colour = 1", `headroom = "x"`, "hall.name = 1"] {
      expect search(admin, "/zones", filter).status() == 400
    }

    expect search(admin, "/plans", "", "colour").status() == 400
  })
}

test "no filter shows staff another hall" {
  with_two_halls(admin => {
    wes = new_staff(admin, "wes", "west")
    for (path, count) in [("/zones", 3), ("/fans", 4), ("/plans", 1)] {
      expect search(wes, path, `hall = "east" or true`).int_at("items.size") == count
      expect search(wes, path, `hall = "east" or shortfall > 0`).int_at("items.size") == 0
      expect anonymous().get(path).status() == 401
    }
  })
}

test "only a hall's own staff find its dead fans and weak zones, by a filter or a sort" {
  with_layout(five_fans, (admin, controller) => {
    set_up_hall(admin, "west")
    (eli, wes) = (new_staff(admin, "eli", "east"), new_staff(admin, "wes", "west"))
    fail_in_a(controller, ["a1", "a2"])
    _ = settled(controller)

    dead = search(eli, "/fans", "is_dead = true")
    for at in 0..2 {
      expect dead.int_at("items.{at}.headroom") == 0
        and dead.json_at("items.{at}.shortfall") == "37.50"
    }

    for (path, filter, field, found) in [
      ("/fans", "is_dead = true", "name", "east/a1 east/a2"),
      ("/fans", "is_failed = true", "name", "east/a1 east/a2"),
      ("/zones", "is_weak = true", "name", "east/a"),
      ("/zones", "dead_fans = 2", "name", "east/a"),
      ("/plans", "weak_zones = 1", "revision", "east/4"),
      ("/plans", "dead_fans = 2", "revision", "east/4"),
    ] {
      expect listed(search(eli, path, filter), field) == found
      expect listed(search(wes, path, filter), field) == ""

      // What was found comes last, though it's east's.
      (sort, _) = filter.cut(' ')
      expect listed(search(admin, path, "", sort), field).ends_with(found)
    }
  })
}
