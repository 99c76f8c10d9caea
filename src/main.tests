// Runs the real server beside an empty database, on a simulated network and clock. The tests here
// are of how it starts, and those in src/scenes/ are of what it then does.
import sql
import tasks
import server/db { Schema }
import server/scenarios { becomes_true, kill, set_peer, start, wait }
import server/test_db
import ./audit
import ./scenes/helpers/model { audit_hall, hall_of }
import ./scenes/helpers/people { log_in, password_of, try_log_in }

with main

pub fn with_server(scene: fn()) {
  admin_password = "ADMIN_PASSWORD={password_of("admin")}"
  test_db.run(
    main,
    database.Migrations.steps,
    settings: ["ADMIN_NAME=admin", admin_password],
    scene,
  )
}

test "a server that loses its database for a moment while it starts still comes up" {
  set_time_limit(5m)
  with_server(() => {
    lag = 1ms * each(0..120)
    kill()
    _ = tasks.all(
      () => start([]),
      () => {
        wait(lag)
        set_peer("sql", :down)
        wait(50ms)
        set_peer("sql", :ok)
      },
    )

    expect becomes_true(1m, () => try_log_in("admin", password_of("admin")).end is :status(200))
  })
}

// What the build before fan reports saved for a hall whose only zone has failed. It's one
// statement, since the database checks the hall at each commit.
const earlier_rows: Sql = """
  do $$ begin
  insert into hall values ('east', 2, 2, 1);
  insert into zone values ('east', 'a', 100);
  insert into fan values ('east', 'a', 'a1', 180);
  insert into failure values ('east', 'a');
  insert into plan values ('east', 1, now(), 0, 80, 0, false), ('east', 2, now(), 1, 0, 100, false);
  insert into plan_zone values
    ('east', 1, 'a', 100, false, 100, 0, 80, 0, 0), ('east', 2, 'a', 100, true, 0, 0, 0, 0, 100);
  insert into plan_fan values ('east', 1, 'a', 'a1', 180, 100), ('east', 2, 'a', 'a1', 180, 0);
  end $$
  """

test "plans from before fan reports keep their numbers, and show no dead fan or weak zone" {
  test_db.run(
    main,
    database.Migrations.steps[..18],
    settings: ["ADMIN_NAME=admin", "ADMIN_PASSWORD={password_of("admin")}"],
    inserts: [earlier_rows],
    () => {
      admin = log_in("admin")
      layout = `{"zones":[{"name":"a","required":100,"fans":[{"name":"a1","rated_max":180}]}]}`
      audit_hall(admin, "east", [audit.Hall {}, hall_of(layout, []), hall_of(layout, ["a"])])
    },
  )
}
