// Who is calling, and which rows they may reach. A statement takes each table from one of these
// functions, so a handler can't forget whose rows they are.
import sql
import server/auth
import server/http { Staff }
import server/members_sql
import server/row_ids
import server/tables
import ./database { accounts }

// ## Callers

pub const admin_role = 1
pub type Admin = Staff<Text>

pub fn sign_in(request: http.SignInRequest) -> auth.SignIn<Text> {
  members_sql.identify_caller(request, accounts)
}

// ## Tables

pub type Machines {}
Machines is tables.Shared { name = "machine" }

pub Machines is row_ids.Table {
  Key = Int
  fn column() -> row_ids.Column { Machines.whole().ids_in("id") }
}

pub fn machines_for(_: Admin) -> sql.Writable<Machines, sql.Everyone> { Machines.rows() }
