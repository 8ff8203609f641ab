// The routes for a machine's snapshots.
import error
import server/db { Tx }
import server/http
import server/row_ids { Id }
import server/verbs { Verbs }
import ./access { Admin, Agent, Machines, OneMachine }
import ./history { History, Snapshot }
import ./policy { Policy }
import ./retention { Plan }

pub fn add_routes(edit router: http.Router<Text>) {
  router.with(http.Options { caller_kinds: ["device"] }, agents => {
    agents.read("GET /plan", show_own_plan)
  })

  router.read("GET /machines/:id/plan", show_any_plan)
}

fn show_own_plan(agent: Agent) -> Plan { read_plan(access.own_machine(agent)) }

fn show_any_plan(admin: Admin, id: Id<Machines>) -> Plan {
  read_plan(access.any_machine(admin, id))
}

fn read_plan(machine: OneMachine) -> Plan {
  (current, known) = db.snapshot(tx => {
    (error.found(tx.one<Policy>("select * from {machine.row()}")), read_history(edit tx, machine))
  })

  retention.plan(known, current)
}

// Of snapshots that were taken at the same time, the one that was saved last counts as the newest.
fn read_history(edit tx: Tx, machine: OneMachine) -> History {
  snapshots =
    tx.all<Snapshot>("select * from {machine.snapshots()} order by taken_at desc, id desc")
  History.of(snapshots) else panic("a base is saved first, and isn't newer than what builds on it")
}
