import tzdata

fn taken(name: Str, moment: Str, base: Text? = none) -> Snapshot {
  Snapshot { name, taken_at: time.parse(moment) else panic("not a time"), base }
}

fn keeping(daily: u8, weekly: u8, monthly: u8, time_zone: Str = "UTC") -> Policy {
  Policy { daily, weekly, monthly, time_zone, max_silence_seconds: 60 }
}

fn plan_for(newest_first: List<Snapshot>, policy: Policy) -> Plan {
  plan(History.of(newest_first) else panic("out of order"), policy)
}

expect plan_for([], keeping(1, 1, 1)) == Plan { delete: [], keep: [] }

test "each survivor has all of its reasons" {
  found = plan_for(
    [
      taken("tue-late", "2027-03-02T20:00:00Z", "tue-early"),
      taken("tue-early", "2027-03-02T08:00:00Z"),
      taken("mon-late", "2027-03-01T20:00:00Z"),
      taken("mon-early", "2027-03-01T08:00:00Z"),
      taken("sun", "2027-02-28T08:00:00Z"),
      taken("sat", "2027-02-27T08:00:00Z"),
      taken("last-year", "2026-03-15T08:00:00Z"),
      taken("too-old", "2026-02-15T08:00:00Z"),
    ],
    keeping(2, 2, 3),
  )

  expect found.delete == ["mon-early", "sat", "too-old"]
  expect found.keep.map(kept => "{kept.name} {json.encode(kept.reasons)}") == [
    `tue-late {"daily":"2027-03-02","weekly":"2027-03-01","monthly":"2027-03-01"}`,
    `tue-early {"base_of":"tue-late"}`,
    `mon-late {"daily":"2027-03-01"}`,
    `sun {"weekly":"2027-02-22","monthly":"2027-02-01"}`,
    `last-year {"monthly":"2026-03-01"}`,
  ]
}

test "a survivor's whole chain is kept, and a branch that nothing needs isn't" {
  snapshots = [
    taken("c", "2027-03-06T00:00:00Z", "b"),
    taken("branch-2", "2027-03-05T00:00:00Z", "branch-1"),
    taken("branch-1", "2027-03-04T00:00:00Z", "a"),
    taken("b", "2027-03-03T00:00:00Z", "a"),
    taken("a", "2020-01-01T00:00:00Z"),
  ]

  expect plan_for(copy snapshots, keeping(1, 0, 0)).delete == ["branch-2", "branch-1"]
}

test "the same snapshots are one day in London and two in Tokyo" {
  snapshots = [taken("b", "2027-03-01T16:00:00Z"), taken("a", "2027-03-01T14:00:00Z")]
  expect plan_for(copy snapshots, keeping(2, 0, 0, "Europe/London")).delete == ["a"]
  expect plan_for(copy snapshots, keeping(2, 0, 0, "Asia/Tokyo")).delete == []
}

// ## A plain model
// It's written from SPEC.md, and names buckets by formatting a time, which the real code doesn't.

fn model_survivors(snapshots: [Snapshot], policy: Policy) -> Set<Text> {
  local = tzdata.load(policy.time_zone) else panic("not a zone")
  var survivors = Set<Text>()
  for (pattern, limit) in [
    ("%F", policy.daily),
    ("%G-%V", policy.weekly),
    ("%Y-%m", policy.monthly),
  ] {
    labels = Set.of(snapshots.map(snapshot => local.format(pattern, snapshot.taken_at))).keys()
    for label in labels.sorted().last_items(limit) {
      members = snapshots.filter(snapshot => local.format(pattern, snapshot.taken_at) == label)
      newest = members.first_where(one => members.all(other => other.taken_at <= one.taken_at))
      survivors.add((newest else panic("a bucket has a snapshot")).name)
    }
  }

  for _ in snapshots {
    for snapshot in snapshots {
      if survivors.has(snapshot.name) and snapshot.base is some(base) { survivors.add(base) }
    }
  }

  survivors
}

type Few = u8 where it <= 4
data Backup { hours_later: u8, builds_on: Few? }

table Place | zone_name: Str {
  utc       | "UTC"
  berlin    | "Europe/Berlin"
  santiago  | "America/Santiago"
  lord_howe | "Australia/Lord_Howe"
}

// Returns the snapshots that these backups make, with the newest first.
fn snapshots_from(first_day: u16, backups: [Backup]) -> List<Snapshot> {
  var snapshots = List<Snapshot>()
  var taken_at = Moment.from_seconds(1_700_000_000) + 24h * Int(first_day)
  for at, backup in backups {
    taken_at = taken_at + 1h * Int(backup.hours_later)
    base: Text? = if backup.builds_on is some(back) and Int(back) < at {
      "s{at - 1 - back}"
    } else {
      none
    }

    snapshots.push(Snapshot { name: "s{at}", taken_at, base })
  }

  snapshots.reversed()
}

test "a plan agrees with the model, and leaves nothing more to delete" (
  first_day: u16,
  backups: List<Backup>,
  limits: (Few, Few, Few),
  place: Place,
) {
  (daily, weekly, monthly) = limits
  if daily + weekly + monthly == 0 { return }
  policy = keeping(daily, weekly, monthly, place.zone_name)
  snapshots = snapshots_from(first_day, backups)
  survivors = model_survivors(snapshots, policy)
  names = snapshots.map(snapshot => copy snapshot.name)

  found = plan_for(copy snapshots, policy)
  expect found.keep.map(kept => copy kept.name) == names.filter(name => survivors.has(name))
  expect found.delete == names.filter(name => not survivors.has(name))

  left = snapshots.filter(snapshot => survivors.has(snapshot.name))
  expect plan_for(left, policy) == Plan { delete: [], keep: found.keep }
}
