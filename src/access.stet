// Who is calling, and which rows they may reach. A statement takes each table from one of these
// functions, so a handler can't forget whose rows they are.

import json { Json }
import sql { Row }
import server/auth
import server/http
import server/members_sql
import server/tables
import server/verbs
import ./database

// ## Callers

// In order of rank, since the library knows a role by its number.
pub type Role = hall_staff | engineer | admin
pub Role is Json

// An engineer or an admin.
pub type Engineer = verbs.HasRole<Text, 1>

pub fn sign_in(request: http.SignInRequest) -> auth.SignIn<Text> {
  members_sql.identify_caller(request, database.accounts)
}

// ## Tables

pub type Halls {}
Halls is tables.Shared { name = "hall" }

pub fn all_halls(_engineer: Engineer) -> sql.Writable<Halls, sql.Everyone> { Halls.rows() }
