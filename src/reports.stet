// What an agent reports, and when that's refused. A report is taken whole or not at all.
import json { Json }
import ./history { History, Snapshot }
import ./names { Name }

pub const max_per_report = 10_000
pub const max_per_machine = 100_000

// Snapshots from the future would fill the latest buckets, and the real ones would be deleted.
const max_clock_error = 1h

pub data Taken { name: Name, taken_at: Moment, base: Name? }

pub data Report { snapshots: List<Taken> = [], deleted: List<Name> = [] }
  where snapshots.size <= max_per_report and deleted.size <= max_per_report,
    "may list 10,000 snapshots and 10,000 deletions"

pub Report is Json

pub table Problem    | status: u16 | explanation: Literal {
  bad_time           | 400         | "That's before 1970, or over an hour from now."
  taken_and_deleted  | 400         | "The report lists that snapshot as both taken and deleted."
  name_taken         | 409         | "A snapshot with another time or base has that name."
  unknown_base       | 409         | "A base has to be on record, or be an older snapshot in the same report."
  older_than_base    | 409         | "An incremental can't be older than its base."
  still_needed       | 409         | "An incremental that hasn't been deleted builds on that snapshot."
  too_many_snapshots | 409         | "The machine has too many snapshots, so delete some first."
}

// `field` is the part of the report that's at fault, such as snapshots[2].
pub data Refusal { problem: Problem, field: Text }

// Checks the whole report, and returns the snapshots that are new, in the order to save them.
// What's already on record is skipped, so it's safe to send a report twice.
pub fn Report.check(
  self,
  known: History,
  now: Moment,
  room: Size = max_per_machine,
) -> List<Snapshot> {
  var all = Map.of(known.snapshots, snapshot => (copy snapshot.name, copy snapshot))
  var added = List<Snapshot>()
  deleted = Set<Text>.of(@deleted)

  // Oldest first, so that a base is met before what builds on it. Ties keep the report's order.
  oldest_first = List.filled_by(@snapshots.size, at => at).sorted_by(at => @snapshots[at].taken_at)
  for at in oldest_first {
    Taken { name, taken_at, base } = @snapshots[at]
    snapshot = Snapshot { name, taken_at, base }
    if deleted.has(name) {
      fail Refusal { problem: :taken_and_deleted, field: "snapshots[{at}]" }
    }

    if all.get(name) == snapshot { continue }
    if problem_with_new(snapshot, all, now) is some(problem) {
      fail Refusal { problem, field: "snapshots[{at}]" }
    }

    all[name] = snapshot
    added.push(snapshot)
  }

  all.retain((name, _) => not deleted.has(name))
  needed = Set.of(all.filter_map((_, survivor) => copy survivor.base))
  if @deleted.find_where(name => needed.has(name)) is some(at) {
    fail Refusal { problem: :still_needed, field: "deleted[{at}]" }
  }

  if all.size > room {
    fail Refusal { problem: :too_many_snapshots, field: "snapshots" }
  }

  added
}

fn problem_with_new(snapshot: Snapshot, all: Map<Text, Snapshot>, now: Moment) -> Problem? {
  if all.has(snapshot.name) { return :name_taken }
  if not (Moment.epoch() <= snapshot.taken_at <= now + max_clock_error) { return :bad_time }
  base = all.get(try snapshot.base) else return :unknown_base
  if snapshot.taken_at < base.taken_at { :older_than_base } else { none }
}
