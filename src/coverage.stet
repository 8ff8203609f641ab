// Which snapshots a hold covers.
import sql { Row }
import ./history { Snapshot }

// With a `snapshot`, it covers just the one of that name that was taken at `taken_from`. Otherwise
// it covers a span of time, which may have no end.
pub data Scope { snapshot: Text?, taken_from: Moment, taken_before: Moment? }
pub Scope is Row

// This leaves out the hold's reason, so that a plan can't show it.
pub data Hold { id: Int, scope: Scope }
pub Hold is Row

pub fn Scope.covers(self, taken: Snapshot) -> Bool {
  // Other claims use this too, so a slip here wouldn't show in them.
  claim if @snapshot is some(name) {
    result == (taken.name == name and taken.taken_at == @taken_from)
  } else if @taken_before is some(end) {
    result == (@taken_from <= taken.taken_at < end)
  } else {
    result == (@taken_from <= taken.taken_at)
  }

  if @snapshot is some(name) { return taken.taken_at == @taken_from and taken.name == name }
  if @taken_before is some(end) and taken.taken_at >= end { return false }
  taken.taken_at >= @taken_from
}

// From here on, `holds` has the earliest placed first.

// Returns the id of the earliest placed hold that covers the snapshot.
pub fn held_by(holds: [Hold], taken: Snapshot) -> Int? {
  claim (result is not none) == holds.any(hold => hold.scope.covers(taken))
  claim if result is some(id) {
    any at, hold in holds {
      hold.id == id
        and hold.scope.covers(taken)
        and every earlier in 0..at { not holds[earlier].scope.covers(taken) }
    }
  }

  for hold in holds {
    if hold.scope.covers(taken) { return hold.id }
  }

  none
}
