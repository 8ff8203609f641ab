// A machine's snapshots.
import sql { Row }

// `base` names the snapshot that an incremental builds on. A full snapshot has none.
pub data Snapshot { name: Text, taken_at: Moment, base: Text? = none }
pub Snapshot is Row

// The newest comes first, names are unique, and a base comes after whatever builds on it. So no
// chain is a loop.
pub type History { pub readonly snapshots: List<Snapshot> }
  claim is_in_order(@snapshots)

pub spec fn is_in_order(snapshots: [Snapshot]) -> Bool {
  every later in 0..snapshots.size {
    snapshots[later].base != some(snapshots[later].name) and every earlier in 0..later {
      snapshots[earlier].taken_at >= snapshots[later].taken_at
        and snapshots[earlier].name != snapshots[later].name
        and snapshots[later].base != some(snapshots[earlier].name)
    }
  }
}

pub fn History.of(take snapshots: List<Snapshot>) -> History? {
  claim (result is not none) == is_in_order(old snapshots)
  claim if result is some(history) { history.snapshots == old snapshots }

  var names = Set<Text>()
  for at, snapshot in snapshots {
    invariant is_in_order(snapshots[..at])
    invariant every name: Text {
      names.has(name) == any done in 0..at { snapshots[done].name == name }
    }

    if at > 0 and snapshots[at - 1].taken_at < snapshot.taken_at { return none }
    if names.has(snapshot.name) { return none }
    names.add(snapshot.name)
    if snapshot.base is some(base) and names.has(base) { return none }
  }

  History { snapshots }
}

// ## What's on record
// From here on, `saved` is a machine's snapshots in the order that they were saved.

// Names are unique, and each incremental's base was saved before it and isn't newer.
pub spec fn is_sound(saved: [Snapshot]) -> Bool {
  every at in 0..saved.size {
    (every earlier in 0..at { saved[earlier].name != saved[at].name })
      and if saved[at].base is some(base) {
        any earlier in 0..at {
          saved[earlier].name == base and saved[earlier].taken_at <= saved[at].taken_at
        }
      }
  }
}

pub fn History.from_saved(take saved: List<Snapshot>) -> History? {
  claim if is_sound(old saved) { result is not none }
  claim if result is some(history) { is_permutation(history.snapshots, old saved) }

  // Of snapshots that were taken at the same time, the one that was saved last is the newest.
  claim if result is some(history) {
    every older in 0..history.snapshots.size {
      every newer in 0..older {
        if history.snapshots[newer].taken_at == history.snapshots[older].taken_at {
          appears_before(old saved, history.snapshots[older], history.snapshots[newer])
        }
      }
    }
  }

  saved.sort_by(snapshot => snapshot.taken_at)
  saved.reverse()
  History.of(saved)
}

test "a history has to be in order" {
  full = Snapshot { name: "full", taken_at: Moment.from_seconds(1) }
  next = Snapshot { name: "next", taken_at: Moment.from_seconds(2), base: "full" }
  expect History.of([next, full]) is not none
  expect History.of([full, Snapshot { ..next, base: none }]) is none
  expect History.of([full, full]) is none
  expect History.of([next, Snapshot { ..full, base: "next" }]) is none
  expect History.of([Snapshot { ..full, base: "full" }]) is none
}
