// Reads what's on record for a machine: its policy, its holds and its snapshots.
import error
import sql { Row }
import server/db { Tx }
import server/http
import ./access { Holder, OneMachine }
import ./coverage { Hold }
import ./history { History, Snapshot }
import ./policy { Policy }

// A route that calls `read_history` needs these limits. They have room for the largest report too.
pub const room_for_full_machine: http.Options = http.Options { cpu: 10s, memory: 512 << 20 }

// A hold's whole row. A plan only reads the `hold`, so that it can't show the reason.
pub data SavedHold {
  hold: Hold,
  reason: Text,
  placed_by: Holder,
  placed_at: Moment,
  expires_at: Moment?,
}

pub SavedHold is Row

pub fn read_policy(edit tx: Tx, machine: OneMachine) -> Policy {
  error.found(tx.one<Policy>("select * from {machine.row()}"))
}

// The earliest placed comes first. Some may have expired, unless those have just been dropped.
pub fn read_holds_in_plan(edit tx: Tx, machine: OneMachine) -> List<Hold> {
  tx.all<Hold>(
    "select id, snapshot, taken_from, taken_before from {machine.holds_in_plan()} order by id"
  )
}

pub fn read_history(edit tx: Tx, machine: OneMachine) -> History {
  claim if succeeds {
    any Tx.all<Snapshot>(_, _) returned rows { is_permutation(result.snapshots, rows) }
  }

  // The index snapshot_by_machine is only used with this condition.
  saved = tx.all<Snapshot>("select * from {machine.snapshots()} where id > 0 order by id")
  History.from_saved(saved)
    else panic("a base is saved first, and isn't newer than what builds on it")
}
