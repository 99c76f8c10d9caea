// Reaches a scene's database behind the server's back, to set up rows or to hold work up.
import sql
import server/db
import server/test_db

// Sends the statements in one transaction, as another program might. Fails if it's refused.
pub fn run_sql(statements: [sql.Statement]) {
  with db.Pool = db.new_pool(), db.Db = test_db.of_scene() {
    db.transaction(tx => for statement in statements { tx.execute(statement) })
  }
}

// Earlier builds let a layout drop a failed zone, so a database may hold such a failure.
pub fn remember_failure(hall: Str, zone: Str) {
  run_sql(["insert into failure values ({hall}, {zone})"])
}

// Runs `scene` while another transaction holds the locks that `statement` takes.
pub fn while_locked<T: Owned>(statement: sql.Statement, scene: fn() -> T) -> T {
  var holder = test_db.of_scene()
  holder.idle_transaction_timeout = none
  with db.Pool = db.new_pool(), db.Db = holder {
    db.transaction_no_retry(tx => {
      _ = tx.execute_and_count(statement)
      scene()
    })
  }
}
