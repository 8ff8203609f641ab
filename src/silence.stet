// Notices agents that have stopped reporting. A machine's `alert_at` is when its silence becomes
// too long. It's null once that silence has been noticed, or the machine is retired. All of these
// times are by the database's clock, which every copy of the server shares. Read it with
// clock_timestamp(), since now() is when the transaction began, before it waited for its locks.
import sql { Row }
import server/db { Tx }
import server/row
import ./access { OneMachine }
import ./alerts { Silence }

const deadline: Sql =
  "coalesce(last_report_at, added_at) + max_silence_seconds * interval '1 second'"

// Sets the machine's deadline afresh, when it's added and after each report. Until its first
// report, its silence counts from when it was added, in case its agent never starts.
pub fn reset_deadline(edit tx: Tx, machine: OneMachine) {
  tx.must_change("update {machine.row()} set alert_at = {deadline}")
}

pub fn note_report(edit tx: Tx, machine: OneMachine) {
  now = read_clock_and_alert(edit tx, machine)
  tx.must_change("update {machine.row()} set last_report_at = {now}")
  reset_deadline(edit tx, machine)
}

// A silence that the admin has been told of is only watched again if the new policy allows it.
pub fn note_new_policy(edit tx: Tx, machine: OneMachine) {
  tx.execute("""
    update {machine.row()} set alert_at = {deadline}
    where alert_at is not null or {deadline} > clock_timestamp()
    """)
}

data Watch is Row { alert_at: Moment?, now: Moment }

// Returns the time now, and queues the mail for a silence that's overdue by then. A silence may end
// before `watch` has seen it, so once the machine is locked, call this before saving a report or a
// policy, or retiring it. A report and a retirement are dated by the result, so that no deadline
// can pass in between.
pub fn read_clock_and_alert(edit tx: Tx, machine: OneMachine) -> Moment {
  claim if succeeds {
    any Tx.one<Watch>(_, _) returned found {
      found is some(seen)
        and result == seen.now
        and (seen.alert_at is some(due) and due < seen.now) == (alerts.add_silence called)
    }
  }

  seen =
    row.required(tx.one<Watch>("select alert_at, clock_timestamp() as now from {machine.row()}"))
  if seen.alert_at is some(due) and due < seen.now { raise_alert(edit tx, machine) }
  seen.now
}

// Runs until the server stops.
pub fn watch() {
  access.alert_times()
    .when_due((_: Text, edit tx: Tx, id: Str) => raise_alert(edit tx, access.machine_for_job(id)))
}

// The mail is queued in the transaction that clears the time, so a crash can't lose or repeat it.
fn raise_alert(edit tx: Tx, machine: OneMachine) {
  claim if succeeds { alerts.add_silence returned _ }
  claim before alerts.add_silence(_, silence) {
    any Tx.execute_one<Silence>(_, _) returned found { found == some(silence) }
  }

  found = tx.execute_one<Silence>("""
    update {machine.row()} set alert_at = null
    returning id as machine_id, name, last_report_at, max_silence_seconds as allowed_seconds
    """)

  alerts.add_silence(edit tx, row.required(found))
}
