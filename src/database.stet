// The tables, and how accounts are kept.
import server/db
import server/idempotency_sql
import server/members
import server/members_sql
import server/session_sql

pub const accounts = members_sql.Accounts { options: members.Options { token_transport: :bearer } }

pub type Migrations {}

// At startup the server runs any of these that it hasn't run before. To change a table, add a step
// at the end, and never edit one that has run.
pub Migrations is db.Schema {
  steps = [
    db.app_id("4429b6607ff8dec1"),
    idempotency_sql.create_table,
    members_sql.create_table,
    session_sql.create_table,
    db.step("create_hall", "create table hall (name text primary key)"),
    db.step(
      "create_hall_staff",
      """
        create table hall_staff (
          member_id text primary key references st_member on delete cascade,
          hall text not null references hall)
        """,
    ),
    db.step(
      "create_layout",
      """
        create table zone (
          hall text not null references hall,
          name text not null,
          required bigint not null check (required >= 0),
          primary key (hall, name));
        create table fan (
          hall text not null,
          zone text not null,
          name text not null,
          rated_max bigint not null check (rated_max >= 0),
          primary key (hall, zone, name),
          foreign key (hall, zone) references zone);
        create table coupling (
          hall text not null,
          zone text not null,
          neighbour text not null check (neighbour <> zone),
          percent bigint not null check (percent between 0 and 100),
          primary key (hall, zone, neighbour),
          foreign key (hall, zone) references zone,
          foreign key (hall, neighbour) references zone);
        create index coupling_by_neighbour on coupling (hall, neighbour)
        """,
    ),
  ]
}
