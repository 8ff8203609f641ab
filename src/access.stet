// Who is calling, and which rows they may reach. A statement takes each table from one of these
// functions, so a handler can't forget whose rows they are.
import error
import json { Json }
import sql { Row }
import server/api_keys_sql
import server/auth
import server/db { Tx }
import server/http { SignedIn, Staff }
import server/jobs_sql
import server/members_sql
import server/row_ids { Id }
import server/tables
import ./database { accounts }

// ## Callers

pub const admin_role = 1
pub type Admin = Staff<Text>
pub type Agent = SignedIn<Text>

// Who places a hold. A machine's agent is the same holder under any key.
pub type Holder = admin | agent
pub Holder is Json
pub Holder is Row

// An agent has a key, and the admin has a session.
pub fn sign_in(request: http.SignInRequest) -> auth.SignIn<Text> {
  by_key = api_keys_sql.by_api_key(request.bearer(), members_sql.account_of)
  if by_key is :unknown { members_sql.identify_caller(request, accounts) } else { by_key }
}

// A machine whose rows the caller may reach. An agent gets the one that its key belongs to.
pub check OneMachine { pub readonly id: Id<Machines> }

pub fn own_machine(agent: Agent) -> OneMachine { machine_with_id(api_keys_sql.device_of(agent)) }

// Until `tx` ends, other writes for the machine wait, and so does revoking the agent's key.
pub fn lock_own_machine(edit tx: Tx, agent: Agent) -> OneMachine {
  claim if succeeds {
    any api_keys_sql.lock_device(_, _) returned device { result.has_id(device) }
  }

  claim if succeeds { OneMachine.row called and Tx.one<Int> returned some(_) }

  machine = machine_with_id(api_keys_sql.lock_device(edit tx, agent))
  _ = error.found(tx.one<Int>("select id from {machine.row()} for update"))
  machine
}

pub spec fn OneMachine.has_id(self, text: Str) -> Bool {
  text.to_int() is some(id) and @id == Id<Machines>(id)
}

fn machine_with_id(id: Str) -> OneMachine {
  OneMachine { id: Id<Machines>(id.to_int() else panic("keys and jobs name a machine by its id")) }
}

pub fn any_machine(_: Admin, id: Id<Machines>) -> OneMachine { OneMachine { id } }

// This needs no caller, so package.stet lets only silence.stet use it.
pub fn machine_for_job(id: Str) -> OneMachine { machine_with_id(id) }

// ## Tables

pub type Machines {}
Machines is tables.Shared { name = "machine" }

pub Machines is row_ids.Table {
  Key = Int
  fn column() -> row_ids.Column { Machines.whole().ids_in("id") }
}

pub type Snapshots {}

Snapshots is tables.Shared {
  name = "snapshot"
  fixed = ["machine_id"]
}

pub fn machines_for(_: Admin) -> sql.Writable<Machines, sql.Everyone> { Machines.rows() }

pub fn OneMachine.row(self) -> sql.Writable<Machines, sql.Everyone> {
  Machines.rows().where("id = {@id}")
}

pub fn OneMachine.snapshots(self) -> sql.Rows<Snapshots> {
  Snapshots.rows().where("machine_id = {@id}").read_only()
}

// A claim in main.stet says that the caller has to have locked the machine.
pub fn OneMachine.writable_snapshots(self) -> sql.Writable<Snapshots, sql.Everyone> {
  Snapshots.rows().restrict_to("machine_id = {@id}")
}

pub fn alert_times() -> jobs_sql.Times<Machines, tables.Nobody> {
  jobs_sql.times(Machines.whole(), "alert_at", key: "id")
}

// ## Holds
// Each of a machine's holds either stands or has expired. Its plan goes by both kinds, until
// expiry.stet drops those that have expired.

pub type Holds {}

// `shown_if` only decides whether a reply about a hold may be repeated, so the functions below
// include what it hides. It's `hold_stands` without the retirement, since it can't read the
// machine's row.
Holds is tables.OfParent {
  Parent = Machines
  name = "hold"
  parent_column = "machine_id"
  fixed = ["machine_id"]
  shown_if = "(expires_at is null or expires_at > clock_timestamp())"
}

pub Holds is row_ids.Table {
  Key = Int
  fn column() -> row_ids.Column { Holds.whole(Machines.whole()).ids_in("id") }
}

// This says what "expired" means. Time stops for a machine's holds when it's retired.
fn OneMachine.hold_stands(self) -> sql.Where<Holds> {
  """
    (expires_at is null
      or expires_at > coalesce((select retired_at from {@row()}), clock_timestamp()))
    """
}

// These include the expired holds that haven't been dropped yet. An agent's plan depends on the
// admin's holds too, but it mustn't be shown their reasons.
pub fn OneMachine.holds_in_plan(self) -> sql.Rows<Holds> {
  Holds.under(@row().as_parents(), hidden: :included).readable()
}

// These are both the admin's and the agent's. The machine has to be locked.
pub fn OneMachine.expired_holds(self) -> sql.Writable<Holds, sql.Children> {
  Holds.under(@row().as_parents(), hidden: :included).writable().where("not ({@hold_stands()})")
}

pub fn OneMachine.standing_holds(self, caller: Holder) -> sql.Rows<Holds> {
  @standing_holds_in_reach(caller).read_only()
}

pub fn OneMachine.writable_standing_holds(
  self,
  caller: Holder,
) -> sql.Writable<Holds, sql.Children> {
  @standing_holds_in_reach(caller)
}

fn OneMachine.standing_holds_in_reach(self, caller: Holder) -> sql.Writable<Holds, sql.Children> {
  standing = Holds.under(@row().as_parents(), hidden: :included).writable().where(@hold_stands())
  match caller {
    :admin => standing
    :agent => standing.restrict_to("placed_by = 'agent'")
  }
}
