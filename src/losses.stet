// Works out which held snapshots a report has deleted, and has the admin mailed about them.
import server/db { Tx }
import server/row
import ./access { OneMachine }
import ./alerts { HoldLoss, Loss }
import ./coverage { Hold }
import ./history { History, Snapshot }
import ./names { Name }
import ./records { SavedHold }

// Call this once expired holds have been dropped, so that those in the plan all stand. `known` is
// what was on record before the report. The mail is queued in the report's transaction, so a crash
// can't lose or repeat it.
pub fn note_deletions(edit tx: Tx, machine: OneMachine, known: History, deleted: [Name]) {
  // One mail is queued if any hold lost a snapshot, and otherwise none.
  claim alerts.add_loss.calls.size <= 1
  claim before alerts.add_loss(_, loss) {
    not loss.holds.is_empty()
      and any Tx.all<SavedHold>(_, _) returned rows {
        loss.holds == losses(rows, known.snapshots, deleted)
      }
  }

  claim if succeeds and not deleted.is_empty() {
    any Tx.all<SavedHold>(_, _) returned rows {
      losses(rows, known.snapshots, deleted).is_empty() or alerts.add_loss returned _
    }
  }

  if deleted.is_empty() { return }
  standing = tx.all<SavedHold>("select * from {machine.holds_in_plan()} order by id")
  holds = losses(standing, known.snapshots, deleted)
  if holds.is_empty() { return }
  name = row.required(tx.one<Text>("select name from {machine.row()}"))
  alerts.add_loss(edit tx, Loss { machine_id: machine.id.value, name, holds })
}

spec fn count_lost(hold: Hold, known: [Snapshot], deleted: [Text]) -> Int {
  known.count(taken => deleted.has(taken.name) and hold.scope.covers(taken))
}

fn losses(standing: [SavedHold], known: [Snapshot], deleted: [Name]) -> List<HoldLoss> {
  // Each hold that lost snapshots is listed with its reason and their number, and no other is.
  claim every saved in standing {
    count_lost(saved.hold, known, deleted) == 0 or result.any(loss => {
      loss.id == saved.hold.id
        and loss.reason == saved.reason
        and loss.count == count_lost(saved.hold, known, deleted)
    })
  }

  claim every loss in result {
    loss.count > 0 and any saved in standing {
      loss.id == saved.hold.id and loss.count == count_lost(saved.hold, known, deleted)
    }
  }

  if standing.is_empty() { return [] }
  names = Set<Text>.of(deleted)
  gone = known.filter(taken => names.has(taken.name))
  standing.filter_map(saved => {
    count = gone.count(taken => saved.hold.scope.covers(taken))
    if count > 0 {
      some(HoldLoss { id: saved.hold.id, reason: saved.reason, count })
    } else {
      none
    }
  })
}
