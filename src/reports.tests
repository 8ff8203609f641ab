const now = Moment.from_seconds(1_000)

fn taken(name: Name, second: u32, base: Name? = none) -> Taken {
  Taken { name, taken_at: Moment.from_seconds(second), base }
}

// A full snapshot, a, and an incremental on it, b.
fn chain() -> History {
  History.of([
    Snapshot { name: "b", taken_at: Moment.from_seconds(20), base: "a" },
    Snapshot { name: "a", taken_at: Moment.from_seconds(10) },
  ]) else panic("out of order")
}

// Returns the names that the report adds to `chain`, or else why it's refused.
fn outcome(take snapshots: List<Taken>, take deleted: List<Name> = []) -> Text {
  added = Report { snapshots, deleted }.check(chain(), now, room: 4) catch refusal {
    return "{refusal.problem} at {refusal.field}"
  }

  added.map(snapshot => copy snapshot.name).join(" ")
}

test "snapshots come in any order, and one that's known is skipped" {
  expect outcome([taken("d", 40, "c"), taken("b", 20, "a"), taken("c", 30, "b")]) == "c d"
  expect outcome([taken("c", 20, "b"), taken("d", 20, "c"), taken("c", 20, "b")]) == "c d"
  expect outcome([]) == ""
}

test "a name stands for one snapshot" {
  expect outcome([taken("b", 20)]) == "name_taken at snapshots[0]"
  expect outcome([taken("c", 31), taken("c", 30)]) == "name_taken at snapshots[0]"
  expect outcome([taken("c", 30)], ["c"]) == "taken_and_deleted at snapshots[0]"
}

test "a chain has no gap and no loop" {
  expect outcome([taken("c", 30, "x")]) == "unknown_base at snapshots[0]"
  expect outcome([taken("c", 30, "c")]) == "unknown_base at snapshots[0]"
  expect outcome([taken("c", 30, "d"), taken("d", 30, "c")]) == "unknown_base at snapshots[0]"
  expect outcome([taken("c", 19, "b")]) == "older_than_base at snapshots[0]"
}

test "a clock may be an hour fast, and a time that wasn't set is refused" {
  expect outcome([taken("c", 4_600)]) == "c"
  expect outcome([taken("c", 4_601)]) == "bad_time at snapshots[0]"
  unset = Taken { ..taken("c", 0), taken_at: Moment.from_seconds(-62_135_596_800) }
  expect outcome([unset]) == "bad_time at snapshots[0]"
}

test "a base is deleted only with all that builds on it" {
  expect outcome([], ["long-gone", "a"]) == "still_needed at deleted[1]"
  expect outcome([taken("c", 30, "b")], ["b"]) == "still_needed at deleted[0]"
  expect outcome([], ["a", "b", "long-gone"]) == ""
}

test "a deletion makes room in the same report" {
  three = [taken("c", 30), taken("d", 40), taken("e", 50)]
  expect outcome(copy three) == "too_many_snapshots at snapshots"
  expect outcome(copy three, ["b"]) == "c d e"
}

// The claim that a valid report is accepted leaves this case out.
test "a snapshot that's listed twice only needs room for one" {
  expect outcome([taken("c", 30), taken("d", 40), taken("c", 30), taken("d", 40)]) == "c d"
}

type Letter = a | b | c | d
type Second = u8 where it <= 2
data Step { taken: List<(Letter, Second, Letter?)>, deleted: Letter? }

test "whatever is reported, the history stays in order and has every base" (steps: List<Step>) {
  var saved = List<Snapshot>()
  for step in steps {
    report = Report {
      snapshots: step.taken.first_items(2)
        .map(((name, second, base)) => { taken("{name}", second, base.map(word => "{word}")) }),
      deleted: if step.deleted is some(name) { ["{name}"] } else { [] },
    }

    saved.append(report.check(as_read(saved), now) catch _ { continue })
    saved.retain(snapshot => not report.deleted.has(snapshot.name))
    present = Set.of(saved.map(snapshot => copy snapshot.name))
    expect saved.filter_map(snapshot => copy snapshot.base).all(base => present.has(base))
    expect report.check(as_read(saved), now) == []
  }
}

fn as_read(saved: [Snapshot]) -> History {
  History.from_saved(copy saved) else panic("out of order")
}
