import tzdata
import ./coverage { Scope }

fn taken(name: Str, moment: Str, base: Text? = none) -> Snapshot {
  Snapshot { name, taken_at: time.parse(moment) else panic("not a time"), base }
}

fn keeping(daily: u8, weekly: u8, monthly: u8, time_zone: Str = "UTC") -> Policy {
  Policy { daily, weekly, monthly, time_zone, max_silence_seconds: 60 }
}

fn plan_for(newest_first: List<Snapshot>, policy: Policy, holds: [Hold] = []) -> Plan {
  plan(History.of(newest_first) else panic("out of order"), policy, holds)
}

expect plan_for([], keeping(1, 1, 1)) == Plan { delete: [], keep: [] }

test "each survivor has all of its reasons" {
  found = plan_for(
    [
      taken("tue-late", "2027-03-02T20:00:00Z", "tue-early"),
      taken("tue-early", "2027-03-02T08:00:00Z"),
      taken("mon-late", "2027-03-01T20:00:00Z"),
      taken("mon-early", "2027-03-01T08:00:00Z"),
      taken("sun", "2027-02-28T08:00:00Z"),
      taken("sat", "2027-02-27T08:00:00Z"),
      taken("last-year", "2026-03-15T08:00:00Z"),
      taken("too-old", "2026-02-15T08:00:00Z"),
    ],
    keeping(2, 2, 3),
  )

  expect found.delete == ["mon-early", "sat", "too-old"]
  expect found.keep.map(kept => "{kept.name} {json.encode(kept.reasons)}") == [
    `tue-late {"daily":"2027-03-02","weekly":"2027-03-01","monthly":"2027-03-01"}`,
    `tue-early {"base_of":"tue-late"}`,
    `mon-late {"daily":"2027-03-01"}`,
    `sun {"weekly":"2027-02-22","monthly":"2027-02-01"}`,
    `last-year {"monthly":"2026-03-01"}`,
  ]
}

test "a survivor's whole chain is kept, and a branch that nothing needs isn't" {
  snapshots = [
    taken("c", "2027-03-06T00:00:00Z", "b"),
    taken("branch-2", "2027-03-05T00:00:00Z", "branch-1"),
    taken("branch-1", "2027-03-04T00:00:00Z", "a"),
    taken("b", "2027-03-03T00:00:00Z", "a"),
    taken("a", "2020-01-01T00:00:00Z"),
  ]

  expect plan_for(copy snapshots, keeping(1, 0, 0)).delete == ["branch-2", "branch-1"]
}

test "the same snapshots are one day in London and two in Tokyo" {
  snapshots = [taken("b", "2027-03-01T16:00:00Z"), taken("a", "2027-03-01T14:00:00Z")]
  expect plan_for(copy snapshots, keeping(2, 0, 0, "Europe/London")).delete == ["a"]
  expect plan_for(copy snapshots, keeping(2, 0, 0, "Asia/Tokyo")).delete == []
}

test "where clocks go back past midnight, the day of the latest snapshot comes first" {
  // Newfoundland's clocks went from 00:01 on 1 November back to 23:01 on 31 October.
  snapshots = [
    taken("oct-31 23:15", "2009-11-01T02:45:00Z"),
    taken("nov-1 00:00", "2009-11-01T02:30:30Z"),
    taken("oct-31 23:30", "2009-11-01T02:00:00Z"),
  ]

  one_day = plan_for(copy snapshots, keeping(1, 0, 0, "America/St_Johns"))
  expect one_day.delete == ["nov-1 00:00", "oct-31 23:30"]
  expect json.encode(one_day.keep[0].reasons) == `{"daily":"2009-10-31"}`
  expect plan_for(copy snapshots, keeping(2, 0, 0, "America/St_Johns")).delete == ["oct-31 23:30"]
}

fn on_name(id: Int, snapshot: Snapshot) -> Hold {
  Hold {
    id,
    scope: Scope { snapshot: snapshot.name, taken_from: snapshot.taken_at, taken_before: none },
  }
}

fn on_span(id: Int, taken_from: Moment, taken_before: Moment?) -> Hold {
  Hold { id, scope: Scope { snapshot: none, taken_from, taken_before } }
}

test "a held snapshot keeps its bases, names its earliest hold and takes no bucket" {
  snapshots = [
    taken("late", "2027-03-04T20:00:00Z"),
    taken("early", "2027-03-04T08:00:00Z"),
    taken("wed", "2027-03-03T08:00:00Z"),
    taken("tue", "2027-03-02T08:00:00Z", "mon"),
    taken("mon", "2027-03-01T08:00:00Z"),
    taken("sun", "2027-02-28T08:00:00Z"),
  ]

  holds = [
    on_name(7, snapshots[1]),
    on_name(8, snapshots[3]),
    on_span(9, snapshots[1].taken_at, none),
  ]
  found = plan_for(copy snapshots, keeping(2, 0, 0), holds)
  expect found.delete == ["sun"]
  expect found.keep.map(kept => "{kept.name} {json.encode(kept.reasons)}") == [
    `late {"daily":"2027-03-04","held":9}`,
    `early {"held":7}`,
    `wed {"daily":"2027-03-03"}`,
    `tue {"held":8}`,
    `mon {"base_of":"tue"}`,
  ]
}

test "a hold is exact to the microsecond, and one on a name passes over others of its time" {
  noon = taken("noon", "2027-03-01T12:00:00Z")
  snapshots = [
    taken("latest", "2027-03-02T12:00:00Z"),
    taken("after", "2027-03-01T12:00:00.000001Z"),
    taken("twin", "2027-03-01T12:00:00Z"),
    copy noon,
    taken("before", "2027-03-01T11:59:59.999999Z"),
  ]

  for (hold, deleted) in [
    (on_span(1, noon.taken_at, none), "before"),
    (on_span(1, noon.taken_at, noon.taken_at + 1us), "after before"),
    (on_name(1, noon), "after twin before"),
    (on_name(1, Snapshot { ..copy noon, taken_at: noon.taken_at - 1us }), "after twin noon before"),
  ] {
    expect plan_for(copy snapshots, keeping(1, 0, 0), [hold]).delete.join(" ") == deleted
  }
}

// ## A plain model
// It's written from SPEC.md, README.md and NOTES.md, and names buckets by formatting a time, which
// the real code doesn't.

fn model_holds_on(snapshot: Snapshot, holds: [Hold]) -> List<Int> {
  at = snapshot.taken_at.micros()
  holds.filter_map(hold => {
    start = hold.scope.taken_from.micros()
    is_covered = match (hold.scope.snapshot, hold.scope.taken_before) {
      (some(name), _) => "{name}@{start}" == "{snapshot.name}@{at}"
      (none, some(end)) => start <= at <= end.micros() - 1
      (none, none) => start <= at
    }

    if is_covered { some(hold.id) } else { none }
  })
}

fn model_survivors(snapshots: [Snapshot], policy: Policy, holds: [Hold]) -> Set<Text> {
  local = tzdata.load(policy.time_zone) else panic("not a zone")
  var survivors = Set<Text>()
  for (pattern, limit) in [
    ("%F", policy.daily),
    ("%G-%V", policy.weekly),
    ("%Y-%m", policy.monthly),
  ] {
    labels = Set.of(snapshots.map(snapshot => local.format(pattern, snapshot.taken_at))).keys()
    newest_of_each = labels.map(label => {
      members = snapshots.filter(snapshot => local.format(pattern, snapshot.taken_at) == label)
      newest = members.first_where(one => members.all(other => other.taken_at <= one.taken_at))
      copy newest else panic("a bucket has a snapshot")
    })

    for newest in newest_of_each {
      if newest_of_each.count(other => other.taken_at > newest.taken_at) < limit {
        survivors.add(newest.name)
      }
    }
  }

  for snapshot in snapshots {
    if not model_holds_on(snapshot, holds).is_empty() { survivors.add(snapshot.name) }
  }

  for _ in snapshots {
    for snapshot in snapshots {
      if survivors.has(snapshot.name) and snapshot.base is some(base) { survivors.add(base) }
    }
  }

  survivors
}

type Few = u8 where it <= 4
data Backup { hours_later: u8, builds_on: Few? }

table Place | zone_name: Str {
  utc       | "UTC"
  berlin    | "Europe/Berlin"
  santiago  | "America/Santiago"
  lord_howe | "Australia/Lord_Howe"
}

// Returns the snapshots that these backups make, with the newest first.
fn snapshots_from(first_day: u16, backups: [Backup]) -> List<Snapshot> {
  var snapshots = List<Snapshot>()
  var taken_at = Moment.from_seconds(1_700_000_000) + 24h * Int(first_day)
  for at, backup in backups {
    taken_at = taken_at + 1h * Int(backup.hours_later)
    base: Text? = if backup.builds_on is some(back) and Int(back) < at {
      "s{at - 1 - back}"
    } else {
      none
    }

    snapshots.push(Snapshot { name: "s{at}", taken_at, base })
  }

  snapshots.reversed()
}

// Each number picks a snapshot, so that a hold's times often fall exactly on one.
type Wish = named(u8) | name_at_time_of(u8, u8) | between(u8, u8) | since(u8)

fn holds_from(wishes: [Wish], snapshots: [Snapshot]) -> List<Hold> {
  if snapshots.is_empty() { return [] }
  List.filled_by(wishes.size, id => match wishes[id] {
    :named(one) => on_name(id, pick(snapshots, one))
    :name_at_time_of(one, other) =>
      on_name(id, Snapshot { ..pick(snapshots, one), taken_at: pick(snapshots, other).taken_at })
    :between(one, other) => {
      (first, second) = (pick(snapshots, one).taken_at, pick(snapshots, other).taken_at)
      on_span(id, min(first, second), max(max(first, second), min(first, second) + 1us))
    }
    :since(one) => on_span(id, pick(snapshots, one).taken_at, none)
  })
}

fn pick(snapshots: [Snapshot], number: u8) -> Snapshot {
  copy snapshots[Int(number) % snapshots.size]
}

test "a plan agrees with the model, and leaves nothing more to delete" (
  first_day: u16,
  backups: List<Backup>,
  limits: (Few, Few, Few),
  place: Place,
  wishes: List<Wish>,
) {
  (daily, weekly, monthly) = limits
  if daily + weekly + monthly == 0 { return }
  policy = keeping(daily, weekly, monthly, place.zone_name)
  snapshots = snapshots_from(first_day, backups)
  holds = holds_from(wishes, snapshots)
  for count in 0..=min(holds.size, 4) { compare_with_model(snapshots, policy, holds[..count]) }
}

// Drawn times would hardly ever fall in the minute of 1 November that came before the change.
test "a plan agrees with the model for any snapshots around a midnight that came twice" {
  around = [
    taken("nov-2", "2009-11-02T12:00:00Z"),
    taken("nov-1 00:00, again", "2009-11-01T03:30:00Z"),
    taken("oct-31 23:01, again", "2009-11-01T02:31:00Z"),
    taken("nov-1 00:00", "2009-11-01T02:30:00Z"),
    taken("oct-31 23:59", "2009-11-01T02:29:59Z"),
    taken("sep-30", "2009-09-30T12:00:00Z"),
  ]

  for subset in 0..1 << around.size {
    var snapshots = List<Snapshot>()
    for at, snapshot in around {
      if (subset >> at) % 2 == 1 { snapshots.push(snapshot) }
    }

    for limit in [u8(1), 2, 3] {
      compare_with_model(snapshots, keeping(limit, 0, 0, "America/St_Johns"))
      compare_with_model(snapshots, keeping(0, limit, 0, "America/St_Johns"))
      compare_with_model(snapshots, keeping(0, 0, limit, "America/St_Johns"))
    }
  }
}

fn compare_with_model(snapshots: List<Snapshot>, policy: Policy, holds: [Hold] = []) {
  survivors = model_survivors(snapshots, policy, holds)
  names = snapshots.map(snapshot => copy snapshot.name)

  found = plan_for(copy snapshots, policy, holds)
  expect found.keep.map(kept => copy kept.name) == names.filter(name => survivors.has(name))
  expect found.delete == names.filter(name => not survivors.has(name))

  left = snapshots.filter(snapshot => survivors.has(snapshot.name))
  expect found.keep.map(kept => kept.reasons.held)
    == left.map(snapshot => model_holds_on(snapshot, holds).min())
  expect plan_for(left, policy, holds) == Plan { delete: [], keep: found.keep }
}
