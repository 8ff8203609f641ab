// The routes by which an agent reports its snapshots, and it or the admin asks for their plan.
import sql { Row }
import server/db { Tx }
import server/http
import server/row_ids { Id }
import server/verbs { Verbs }
import ./access { Admin, Agent, Machines, OneMachine }
import ./coverage { Hold }
import ./expiry
import ./history { Snapshot }
import ./losses
import ./names { Name }
import ./policy { Policy }
import ./records { read_history, read_holds_in_plan, read_policy }
import ./refusals
import ./reports { Report }
import ./retention { Plan }
import ./silence

pub fn add_routes(edit router: http.Router<Text>) {
  router.with(records.room_for_full_machine, slow => {
    slow.read("GET /machines/:id/plan", show_any_plan)
    slow.with(http.Options { caller_kinds: ["device"], max_body: 16 << 20 }, agents => {
      agents.with_errors(refusals.on_route_failure, group => {
        group.change("POST /reports", save_report)
      })

      agents.read("GET /plan", show_own_plan)
    })
  })
}

data NewRow is Row { machine_id: Id<Machines>, snapshot: Snapshot }

fn save_report(agent: Agent, edit tx: Tx, report: Report) {
  // The report is checked against what's on record once the machine is locked, and only what passed
  // is saved.
  claim before read_history(_, machine) {
    any access.lock_own_machine(_, _) returned own { own.id == machine.id }
  }

  claim before save_changes(_, _, saving, deleting) {
    deleting == report.deleted and any read_history(_, _) returned on_record {
      any Report.check(checked, against, now, room) returned passed {
        checked == report
          and against == on_record
          and Clock.now returned now
          and room == reports.max_per_machine
          and saving == passed
      }
    }
  }

  claim if succeeds { save_changes returned _ and silence.note_report called }

  // What the holds lost is worked out from the same record and the same deletions.
  claim if succeeds { losses.note_deletions returned _ }
  claim before losses.note_deletions(_, _, known, deleted) {
    deleted == report.deleted and any read_history(_, _) returned on_record { on_record == known }
  }

  // A hold that has expired loses nothing, and isn't in the next plan.
  claim before losses.note_deletions(_, machine, _, _) {
    any expiry.drop_expired_holds(_, cleared) returned _ { cleared.id == machine.id }
  }

  machine = access.lock_own_machine(edit tx, agent)
  expiry.drop_expired_holds(edit tx, machine)
  known = read_history(edit tx, machine)
  added = report.check(known, Clock.now()) catch refusal { fail refusal.to_error() }
  save_changes(edit tx, machine, added, report.deleted)
  losses.note_deletions(edit tx, machine, known, report.deleted)
  silence.note_report(edit tx, machine)
}

// The rows' ids follow the order of `added`.
fn save_changes(edit tx: Tx, machine: OneMachine, added: [Snapshot], deleted: [Name]) {
  claim before Tx.insert_all<access.Snapshots, sql.Everyone, NewRow>(_, _, inserted, _) {
    inserted.size == added.size and every at, row in inserted { row.snapshot == added[at] }
  }

  claim if succeeds { Tx.insert_all returned _ }

  // A connection keeps its plans, so one that scanned a small table would do that for each row of a
  // large report. Ruling scans out can inflate a plan's cost, which would set off the JIT.
  tx.execute("select set_config('enable_seqscan', 'off', true), set_config('jit', 'off', true)")

  rows = added.map(snapshot => NewRow { machine_id: machine.id, snapshot })
  _ = tx.insert_all(machine.writable_snapshots(), rows)
  tx.execute("delete from {machine.writable_snapshots()} where name = any({deleted})")
}

fn show_own_plan(agent: Agent) -> Plan {
  claim if succeeds {
    any read_plan(_) returned made { result == made }
  }

  read_plan(access.own_machine(agent))
}

fn show_any_plan(admin: Admin, id: Id<Machines>) -> Plan {
  read_plan(access.any_machine(admin, id))
}

fn read_plan(machine: OneMachine) -> Plan {
  claim if succeeds {
    any retention.plan(_, _, _) returned made { result == made }
  }

  claim before retention.plan(snapshots, rules, holds) {
    (any read_history(_, _) returned on_record { on_record == snapshots })
      and (any Tx.one<Policy>(_, _) returned found { found == some(rules) })
      and any Tx.all<Hold>(_, _) returned rows { rows == holds }
  }

  // Some of these holds may have expired, as expiry.stet explains.
  (current, known, holds) = db.snapshot(tx => {
    (
      read_policy(edit tx, machine),
      read_history(edit tx, machine),
      read_holds_in_plan(edit tx, machine),
    )
  })

  retention.plan(known, current, holds)
}
