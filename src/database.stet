// The tables, and how accounts are kept.
import server/db
import server/idempotency_sql
import server/members
import server/members_sql
import server/session_sql

pub const accounts = members_sql.Accounts { options: members.Options { token_transport: :bearer } }

pub type Migrations {}

// At startup the server runs any of these that it hasn't run before. To change a table, add a step
// at the end, and never edit one that has run.
pub Migrations is db.Schema {
  steps = [
    db.app_id("4429b6607ff8dec1"),
    idempotency_sql.create_table,
    members_sql.create_table,
    session_sql.create_table,
    db.step("create_hall", "create table hall (name text primary key)"),
    db.step(
      "create_hall_staff",
      """
        create table hall_staff (
          member_id text primary key references st_member on delete cascade,
          hall text not null references hall)
        """,
    ),
  ]
}
