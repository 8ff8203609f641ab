// What an agent reports, and when that's refused. A report is taken whole or not at all.
import json { Json }
import ./history { History, Snapshot, is_sound }
import ./names { Name }
import ./refusals { Problem, Refusal, max_per_list }

pub const max_per_machine = 100_000

// Snapshots from the future would fill the latest buckets, and the real ones would be deleted.
const max_clock_error = 1h

pub data Taken { name: Name, taken_at: Moment, base: Name? }

// A body that doesn't fit never reaches `check`. refusals.stet says what its agent is told.
pub data Report { snapshots: List<Taken> = [], deleted: List<Name> = [] }
  where snapshots.size <= max_per_list and deleted.size <= max_per_list

pub Report is Json

fn Taken.snapshot(self) -> Snapshot {
  // The claims below use this too, so a slip here wouldn't show in them.
  claim result.name == @name and result.taken_at == @taken_at and result.base == @base

  Snapshot { name: @name, taken_at: @taken_at, base: @base }
}

// Checks the whole report, and returns the snapshots that are new, in the order to save them.
// What's already on record is skipped, so it's safe to send a report twice.
pub fn Report.check(
  self,
  known: History,
  now: Moment,
  room: Size = max_per_machine,
) -> List<Snapshot> {
  // No incremental is left without its base.
  claim if succeeds { can_follow(known.snapshots, result) }
  claim if succeeds { spares_bases(known.snapshots + result, @deleted) }

  claim if succeeds { @is_recorded_by(known.snapshots, result, now) }
  claim if succeeds { after_report(known.snapshots, result, @deleted).size <= room }

  // A report is only refused for a fault that README.md lists.
  claim if @is_valid(known.snapshots, now)
      and spares_bases(known.snapshots, @deleted)
      and @has_room(known.snapshots, room) {
    succeeds
  }

  deleted = Set<Text>.of(@deleted)
  added = @find_new(known, deleted, now)
  needed = bases_of_survivors(known.snapshots, added, deleted)
  if @deleted.find_where(name => needed.has(name)) is some(at) {
    fail Refusal { problem: :still_needed, field: "deleted[{at}]" }
  }

  if known.snapshots.count(snapshot => not deleted.has(snapshot.name)) + added.size > room {
    fail Refusal { problem: :too_many_snapshots, field: "snapshots" }
  }

  added
}

fn Report.find_new(self, known: History, deleted: Set<Text>, now: Moment) -> List<Snapshot> {
  proved require every name: Text { deleted.has(name) == @deleted.any(listed => listed == name) }
  claim if succeeds { can_follow(known.snapshots, result) }
  claim if succeeds { @is_recorded_by(known.snapshots, result, now) }
  claim if succeeds {
    result.size <= @snapshots.count(taken => not known.snapshots.has(taken.snapshot()))
  }

  claim if @is_valid(known.snapshots, now) { succeeds }

  var all = Map.of(known.snapshots, snapshot => (copy snapshot.name, copy snapshot))
  var added = List<Snapshot>()

  // Oldest first, so that a base is met before what builds on it. Ties keep the report's order.
  oldest_first = List.filled_by(@snapshots.size, at => at).sorted_by(at => @snapshots[at].taken_at)
  for done, at in oldest_first {
    invariant is_by_name(all, known.snapshots + added)
    invariant can_follow(known.snapshots, added)
    invariant every past in oldest_first[..done] {
      not @deleted.has(@snapshots[past].name)
        and all.get(@snapshots[past].name) == @snapshots[past].snapshot()
    }

    invariant every new in added {
      is_timely(new.taken_at, now) and @snapshots.any(taken => taken.snapshot() == new)
    }

    invariant added.size
      <= oldest_first[..done].count(past => not known.snapshots.has(@snapshots[past].snapshot()))

    // Whatever is older than this snapshot, or as old and listed before it, has been done.
    prove every other in 0..@snapshots.size {
      if @comes_before(other, at) { oldest_first[..done].has(other) }
    }

    snapshot = @snapshots[at].snapshot()
    if deleted.has(snapshot.name) {
      fail Refusal { problem: :taken_and_deleted, field: "snapshots[{at}]" }
    }

    if all.get(snapshot.name) == snapshot { continue }
    if problem_with_new(snapshot, all, now) is some(problem) {
      fail Refusal { problem, field: "snapshots[{at}]" }
    }

    all[snapshot.name] = snapshot
    added.push(snapshot)
  }

  added
}

fn bases_of_survivors(known: [Snapshot], added: [Snapshot], deleted: Set<Text>) -> Set<Text> {
  claim every name: Text {
    result.has(name)
      == (known.any(snapshot => snapshot.base == some(name) and not deleted.has(snapshot.name))
        or added.any(snapshot => snapshot.base == some(name)))
  }

  var bases = Set.of(added.filter_map(snapshot => copy snapshot.base))
  for snapshot in known {
    if snapshot.base is some(base) and not deleted.has(snapshot.name) { bases.add(base) }
  }

  bases
}

fn problem_with_new(snapshot: Snapshot, all: Map<Text, Snapshot>, now: Moment) -> Problem? {
  if all.has(snapshot.name) { return :name_taken }
  if not (Moment.epoch() <= snapshot.taken_at <= now + max_clock_error) { return :bad_time }
  base = all.get(try snapshot.base) else return :unknown_base
  if snapshot.taken_at < base.taken_at { :older_than_base } else { none }
}

// ## What the claims say

spec fn is_timely(taken_at: Moment, now: Moment) -> Bool { Moment.epoch() <= taken_at <= now + 1h }

spec fn is_by_name(all: Map<Text, Snapshot>, snapshots: [Snapshot]) -> Bool {
  (every snapshot in snapshots { all.get(snapshot.name) == snapshot })
    and every name, snapshot in all { snapshot.name == name and snapshots.has(snapshot) }
}

// Each new snapshot has a free name, and a base that's saved before it and isn't newer.
spec fn can_follow(known: [Snapshot], added: [Snapshot]) -> Bool {
  every at, new in added {
    (every other in known { other.name != new.name })
      and (every earlier in 0..at { added[earlier].name != new.name })
      and if new.base is some(base) {
        (any other in known { other.name == base and other.taken_at <= new.taken_at })
          or any earlier in 0..at {
            added[earlier].name == base and added[earlier].taken_at <= new.taken_at
          }
      }
  }
}

// A base is only deleted along with whatever builds on it.
spec fn spares_bases(snapshots: [Snapshot], deleted: [Text]) -> Bool {
  every snapshot in snapshots {
    if snapshot.base is some(base) and deleted.has(base) { deleted.has(snapshot.name) }
  }
}

// What's on record once an accepted report has been saved.
spec fn after_report(saved: [Snapshot], added: [Snapshot], deleted: [Text]) -> [Snapshot] {
  (saved + added).filter(snapshot => not deleted.has(snapshot.name))
}

// Each snapshot in the report ends up on record, and nothing else is added.
spec fn Report.is_recorded_by(self, known: [Snapshot], added: [Snapshot], now: Moment) -> Bool {
  (every taken in @snapshots {
    not @deleted.has(taken.name) and (known.has(taken.snapshot()) or added.has(taken.snapshot()))
  })
    and every new in added {
      is_timely(new.taken_at, now) and @snapshots.any(taken => taken.snapshot() == new)
    }
}

spec fn Report.comes_before(self, first: Int, second: Int) -> Bool {
  @snapshots.get(first) is some(one)
    and @snapshots.get(second) is some(other)
    and (one.taken_at < other.taken_at or (one.taken_at == other.taken_at and first < second))
}

// No snapshot in the report has a fault that README.md lists.
spec fn Report.is_valid(self, known: [Snapshot], now: Moment) -> Bool {
  every at, taken in @snapshots {
    not @deleted.has(taken.name)
      and (every name in @deleted { taken.base != some(name) })
      and (every other in known { other.name != taken.name or other == taken.snapshot() })
      and (every other in @snapshots { other.name != taken.name or other == taken })
      and (known.has(taken.snapshot()) or (is_timely(taken.taken_at, now) and @has_base(at, known)))
  }
}

spec fn Report.has_base(self, at: Int, known: [Snapshot]) -> Bool {
  if @snapshots.get(at) is some(taken) and taken.base is some(base) {
    (any other in known { other.name == base and other.taken_at <= taken.taken_at })
      or any place, other in @snapshots { other.name == base and @comes_before(place, at) }
  } else {
    true
  }
}

// This counts a new snapshot twice if the report lists it twice.
spec fn Report.has_room(self, known: [Snapshot], room: Int) -> Bool {
  known.count(snapshot => not @deleted.any(name => name == snapshot.name))
      + @snapshots.count(taken => not known.has(taken.snapshot()))
    <= room
}

// ## From one report to the next

// A machine starts with no snapshots, so whatever its agent reports, its record is always sound and
// can be read back. That the statements in snapshots.stet do what `after_report` says is only
// tested.
pub proof fn record_stays_sound(saved: List<Snapshot>, report: Report, now: Moment, room: Size) {
  require is_sound(saved)
  claim if History.from_saved(saved) returns read {
    read is some(known)
      and if report.check(known, now, room) returns added {
        is_sound(after_report(saved, added, report.deleted))
      }
  }

  if History.from_saved(saved) returns some(known)
      and report.check(known, now, room) returns added {
    adding_is_sound(saved, known.snapshots, added)
    deleting_is_sound(saved + added, report.deleted)
  }
}

proof fn adding_is_sound(saved: [Snapshot], known: [Snapshot], added: [Snapshot]) {
  require is_sound(saved), is_permutation(known, saved), can_follow(known, added)
  claim is_sound(saved + added)
}

proof fn deleting_is_sound(saved: [Snapshot], deleted: [Text]) {
  require is_sound(saved), spares_bases(saved, deleted)
  claim is_sound(saved.filter(snapshot => not deleted.has(snapshot.name)))

  if saved.size > 0 { deleting_is_sound(saved[..saved.size - 1], deleted) }
}
