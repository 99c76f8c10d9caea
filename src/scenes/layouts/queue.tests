// Saves of layouts that have to wait for their turn.
import tasks
import server/scenarios { Reply, TestClient, wait }
import /src/main
import ../helpers/direct_sql { while_locked }
import ../helpers/people { account_path, new_engineer, new_staff }
import ../helpers/requests { Event, report, settled_plan }
import ../helpers/samples { compact, pair, refitted, row_of_three, set_up_hall, with_hall }

with main

// Sends the refitted layout to each of `halls` at once, and runs `scene` while every save that has
// begun is held up, as a large one would be. Returns their replies.
fn while_saving(admin: TestClient, halls: [Text], scene: fn()) -> List<Reply> {
  for hall in Set.of(halls) { set_up_hall(admin, hall) }
  engineers = [admin, new_engineer(admin, "eve")]
  (_, replies) = tasks.all(
    () => while_locked("select 1 from coupling where hall <> 'east' for update", () => {
      wait(2s)
      scene()
    }),
    () => tasks.map_index(halls.size, at => {
      wait(1s)
      engineers[at % 2].with_timeout(1m).put("/halls/{halls[at]}/layout", refitted)
    }),
  )

  replies
}

// The busy halls' own reports and rebuilds wait for their saves, and so use up more of the server.
test "a report reaches its plan within 3 s, whatever saves and reports other halls are busy with" {
  set_time_limit(5m)
  with_hall((admin, controller) => {
    (count, hall_count) = (each(5, 40), each(1, 4, 40))
    halls = List.filled_by(count, at => "hall-{at % hall_count}")
    replies = while_saving(admin, halls, () => {
      hasty = controller.with_timeout(3s)
      if each(false, true) {
        for hall in Set.of(halls) {
          expect report(hasty, :zone("b"), :failure, hall).status() == 202
        }

        wait(1s)
      }

      for (event, shortfall) in [(Event.failure, "77.50"), (:repair, "0.00")] {
        sent = Clock.now()
        expect report(hasty, :zone("a"), event).status() == 202
        expect settled_plan(hasty).json_at("shortfall") == shortfall and Clock.now() - sent < 3s
      }
    })

    expect replies.all(reply => reply.status() == 200)
  })
}

test "a save that has waited 25 s gets 503 and changes nothing, and those that had begun are saved" {
  set_time_limit(5m)
  with_hall((admin, _) => {
    halls = List.filled_by(8, at => "hall-{at % 4}")
    replies = while_saving(admin, halls, () => wait(25s))
    expect replies.map(reply => reply.status()).sorted() == [200, 200, 503, 503, 503, 503, 503, 503]

    wait(1m)
    for at in 0..4 {
      is_saved = replies[at].status() == 200 or replies[at + 4].status() == 200
      layout = if is_saved { refitted } else { row_of_three }
      expect admin.get("/halls/{halls[at]}/layout").body == compact(layout)
      expect settled_plan(admin, halls[at]).int_at("revision") == if is_saved { 2 } else { 1 }
    }
  })
}

test "saves that wait for one hall don't hold up another's, or the refusal of someone who can't save" {
  with_hall((admin, _) => {
    eli = new_staff(admin, "eli", "east")
    _ = while_saving(admin, List.filled(5, "west"), () => {
      expect admin.with_timeout(1s).put("/halls/east/layout", refitted).status() == 200
      expect eli.with_timeout(1s).put("/halls/west/layout", refitted).status() == 403
    })
  })
}

test "a save is refused if its engineer is removed while it waits" {
  with_hall((admin, _) => {
    ed = new_engineer(admin, "ed")
    (_, waited) = tasks.all(
      () => while_saving(admin, ["west"], () => {
        wait(5s)
        expect admin.with_timeout(1s).delete(account_path(admin, "ed")).status() == 204
      }),
      () => {
        wait(5s)
        ed.put("/halls/west/layout", pair)
      },
    )

    expect waited.status() == 401 and admin.get("/halls/west/layout").body == compact(refitted)
  })
}
