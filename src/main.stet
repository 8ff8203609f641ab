// A service that tells backup agents which snapshots they may delete. Any number of copies can
// share the database. NOTES.md has the rules that must always hold, and README.md says what checks
// each.

import cores
import settings
import system
import server/api_keys_sql
import server/config
import server/db { Db }
import server/http
import server/session
import server/session_sql
import server/tables
import ./access { OneMachine }
import ./admin
import ./agent_keys
import ./alerts { Mailer }
import ./database
import ./expiry
import ./holds
import ./losses
import ./machines
import ./records
import ./refusals
import ./silence
import ./snapshots

// A new way to get a table's rows would go round the claims below, so it has to be listed here.
claim never uses tables.Shared.rows except [
  access.machines_for,
  OneMachine.row,
  OneMachine.snapshots,
  OneMachine.writable_snapshots,
]

claim never uses tables.OfParent.under except [
  OneMachine.holds_in_plan,
  OneMachine.expired_holds,
  OneMachine.standing_holds_in_reach,
]

claim never uses tables.Shared.whole except [
  access.alert_times,
  access.Machines.column,
  access.Holds.column,
]

claim never uses tables.OfParent.whole except [access.Holds.column]

// Unless a request is the admin's, it only reaches the machine that its key belongs to. Both of
// these calls fail if the key has been revoked.
spec fn may_reach(machine: OneMachine) -> Bool {
  (any api_keys_sql.device_of(_) returned device { machine.has_id(device) })
    or (any api_keys_sql.lock_device(_, _) returned device { machine.has_id(device) })
    or access.any_machine called
}

claim before OneMachine.snapshots(machine) inside http.run_route { may_reach(machine) }

claim before OneMachine.row(machine) inside http.run_route, silence.watch {
  may_reach(machine) or access.machine_for_job called
}

claim never uses access.machine_for_job except [silence.watch]

// Only a machine's own agent changes its snapshots, once it has locked its key and its machine.
claim before OneMachine.writable_snapshots(machine) inside db.change {
  any access.lock_own_machine(_, _) returned own { own.id == machine.id }
}

// Nothing is written but what a report's check has passed.
claim never uses OneMachine.writable_snapshots except [snapshots.save_changes]
claim never uses snapshots.save_changes except [snapshots.save_report]

// Only the admin's requests reach the holds that the admin placed. Otherwise those are only read
// for a plan, which leaves out their reasons, and for a mail to the admin, or dropped once expired.
claim before OneMachine.standing_holds_in_reach(machine, caller) inside http.run_route {
  may_reach(machine) and (caller is :agent or access.any_machine called)
}

claim before OneMachine.holds_in_plan(machine) inside http.run_route { may_reach(machine) }
claim never uses OneMachine.holds_in_plan except [records.read_holds_in_plan, losses.note_deletions]

// A machine's holds only change once it's locked, and has been found to be in use or to have a key.
spec fn is_locked(machine: OneMachine) -> Bool {
  (any access.lock_own_machine(_, _) returned own { own.id == machine.id })
    or any machines.lock_active(_, _, id) returned _ { id == machine.id }
}

claim before OneMachine.writable_standing_holds(machine, _) inside db.change { is_locked(machine) }
claim before OneMachine.expired_holds(machine) inside db.change { is_locked(machine) }

claim never uses OneMachine.standing_holds_in_reach except [
  OneMachine.standing_holds,
  OneMachine.writable_standing_holds,
]

claim never uses OneMachine.writable_standing_holds except [holds.place, holds.release]

// Asking twice gives the same list, so only these may take an expired hold out of a plan.
claim never uses OneMachine.expired_holds except [expiry.drop_expired_holds]

claim never uses expiry.drop_expired_holds except [
  snapshots.save_report,
  machines.set_policy,
  holds.place,
  holds.release,
]

// Keys are only made by `issue_key`, whose claims say when. Revoking one with no replacement
// forgets the agent's Idempotency-Keys, so only retiring may.
claim never uses api_keys_sql.add except [agent_keys.issue_key]
claim never uses api_keys_sql.revoke_device_keys except [machines.retire]

// A report locks its key and then its machine. If revoking took them the other way round, an agent
// could keep its key by making that deadlock. Each function here is a whole transaction.
spec fn no_machine_is_reached() -> Bool {
  access.machines_for never called and OneMachine.row never called
}

claim before api_keys_sql.add inside agent_keys.issue_key { no_machine_is_reached() }
claim before api_keys_sql.revoke_device_keys inside machines.retire { no_machine_is_reached() }

fn add_routes(edit router: http.Router<Text>, mailer: Mailer) {
  from mailer

  admin.add_routes(edit router)
  machines.add_routes(edit router)
  agent_keys.add_routes(edit router)
  snapshots.add_routes(edit router)
  holds.add_routes(edit router)
  router.background(silence.watch)
  router.background(() => mailer.send_silences())
  router.background(() => mailer.send_losses())
  router.health("/healthz", () => true)
}

fn main() {
  system.private_file_modes()
  session.bearer_only()
  host = settings.host("HOST") else "127.0.0.1"
  port = settings.port("PORT") else 8080
  http_config = http.Config { max_body: 65_536, staff_role: access.admin_role }

  // Check the settings first, since a migration can't be undone.
  http_config.validate(host)
  _ = Mailer.from_settings()

  // Agents tend to report at the same hour, and serializable transactions would keep undoing each
  // other. So each write for a machine locks that machine's row before it reads anything.
  var opened = db.open_from_settings(db.all_read_committed())
  opened.allow_extra_connection()  // Setting up the admin's account takes two.
  opened.migrate<database.Migrations>()
  with Db = opened { admin.set_up_account() }

  cores.each(config.core_count(port), _ => {
    mailer = Mailer.from_settings()  // Each core needs its own.
    with Db = opened, session.Sessions = session_sql.in_db() {
      http.serve(host, port, http_config, access.sign_in, refusals.on_server_failure, router => {
        add_routes(edit router, mailer)
      })
    }
  })
}
