// A layout that's sent with a tag replaces only that tag's.
import random
import sim
import tasks
import /src/main { with_server }
import ../helpers/people { log_in, new_controller }
import ../helpers/requests { Event, add_hall, is_outdated, report, save_if, settled_plan, tag_of }
import ../helpers/samples {
  b_alone, compact, hall_names, pair, refitted, row_of_three, with_layout,
}

with main

test "a layout that was read before a rating was lowered can't put it back" {
  with_layout(pair, (admin, controller) => {
    first = tag_of(admin)
    _ = report(controller, :zone("a"), :failure)
    lowered = save_if(admin, first, pair.replace(`"rated_max":140`, `"rated_max":120`))
    expect lowered.status() == 200 and lowered.header("etag") != first
    expect settled_plan(controller).json_at("shortfall") == "86.50"

    expect is_outdated(save_if(admin, first, pair)) and is_outdated(save_if(admin, first, b_alone))
    expect settled_plan(controller).int_at("zones.1.fans.0.setting") == 120

    expect save_if(admin, lowered.header("etag"), pair).status() == 200
    expect settled_plan(controller).json_at("shortfall") == "77.50"
    expect is_outdated(save_if(admin, first, pair))
  })
}

test "a layout that's sent with a tag replaces only that tag's" (seed: sim.Seed) {
  set_time_limit(5m)
  with_server(() => {
    var rng = random.new(seed)
    admin = log_in("admin")
    controller = new_controller(admin)
    for hall in hall_names { _ = add_hall(admin, hall) }

    // Every tag that either hall has had, and each one's tag and layout now.
    var seen = hall_names.map(hall => tag_of(admin, hall))
    var tags = copy seen, layouts: List<Text> = List.filled(2, `{"zones":[]}`)
    for _ in 0..30 {
      at = rng.below(2)
      hall = hall_names[at]
      layout = [pair, row_of_three][rng.below(2)]
      sent: List<Text?> = [none, "*", tags[at], tags[1 - at], seen[rng.below(seen.size)]]
      choice = rng.below(sent.size)
      reply = if sent[choice] is some(tag) {
        save_if(admin, tag, layout, hall)
      } else {
        admin.put("/halls/{hall}/layout", layout)
      }

      if choice < 2 or sent[choice] == some(tags[at]) {
        expect reply.status() == 200 and not seen.has(reply.header("etag"))
        tags[at] = reply.header("etag")
        layouts[at] = compact(layout)
        seen.push(tags[at])
      } else {
        expect is_outdated(reply)
      }

      _ = report(controller, :zone("a"), Event.all[rng.below(2)], hall)
      for other, name in hall_names {
        read = admin.get("/halls/{name}/layout")
        expect read.header("etag") == tags[other] and read.body == layouts[other]
      }
    }
  })
}

test "an if-match that's only like the tag is refused, and a new hall's tag fits no other hall" {
  with_server(() => {
    admin = log_in("admin")
    for hall in hall_names { _ = add_hall(admin, hall) }
    tag = tag_of(admin)

    // The first is sent as an empty header.
    odd: List<Text> = [" ", "W/{tag}", tag.trim_chars("\""), "\"*\"", tag_of(admin, "west")]
    for sent in odd { expect is_outdated(save_if(admin, sent, pair)) }
    expect save_if(admin, tag, pair, "north").status() == 404
    expect save_if(admin, tag, `{"zones":[]}`).header("etag") != tag
  })
}

test "of two saves with the same tag, just one succeeds" {
  set_time_limit(5m)
  with_server(() => {
    admin = log_in("admin")
    _ = add_hall(admin, "east")
    tag = tag_of(admin)
    layouts: List<Text> = [pair, row_of_three]
    replies = simulate(only: [], () => tasks.map_index(2, at => save_if(admin, tag, layouts[at])))

    won = if replies[0].status() == 200 { 0 } else { 1 }
    expect replies[won].status() == 200 and is_outdated(replies[1 - won])
    read = admin.get("/halls/east/layout")
    expect read.body == compact(layouts[won]) and read.header("etag") == replies[won].header("etag")
  })
}

test "a save that's retried gets its first reply and tag, and doesn't undo a later one" {
  with_layout(pair, (admin, _) => {
    retrying = admin.with_header("idempotency-key", "refit")
    tag = tag_of(admin)
    first = save_if(retrying, tag, refitted)
    _ = admin.put("/halls/east/layout", pair)
    retried = save_if(retrying, tag, refitted)
    expect retried.body == first.body and retried.header("etag") == first.header("etag")
    expect admin.get("/halls/east/layout").body == compact(pair)
  })
}
