// Decides which snapshots may be deleted. Nothing here reads the clock, so a plan changes only when
// the history or the policy does.
import json { Json }
import time { Date }
import ./buckets { Period }
import ./history { History, Snapshot }
import ./policy { Policy }

// Why a snapshot is kept. A date is the first day of a bucket in which it's the newest, and
// `base_of` is a surviving incremental that builds directly on it.
pub data Reasons { daily: Date?, weekly: Date?, monthly: Date?, base_of: Text? }
pub Reasons is Json
pub data Kept { name: Text, reasons: Reasons }

// Both lists have the newest snapshot first.
pub data Plan { delete: List<Text>, keep: List<Kept> }
pub Plan is Json

fn Reasons.is_empty(self) -> Bool {
  @daily is none and @weekly is none and @monthly is none and @base_of is none
}

fn buckets_of(snapshots: [Snapshot], policy: Policy, period: Period) -> List<Date> {
  local = policy.zone()
  snapshots.map(snapshot => period.bucket_at(snapshot.taken_at, local))
}

// Returns the bucket that each snapshot is kept for, if any.
fn kept_buckets(snapshots: [Snapshot], policy: Policy, period: Period) -> List<Date?> {
  all = buckets_of(snapshots, policy, period)
  chosen = buckets.choose(all, policy.limit(period))
  List.filled_by(all.size, at => if chosen[at] { some(all[at]) } else { none })
}

pub fn plan(history: History, policy: Policy) -> Plan uses nothing {
  daily = kept_buckets(history.snapshots, policy, :daily)
  weekly = kept_buckets(history.snapshots, policy, :weekly)
  monthly = kept_buckets(history.snapshots, policy, :monthly)

  // An incremental comes before its base, so one pass follows every chain to its end.
  var delete = List<Text>(), keep = List<Kept>(), dependents = Map<Text, Text>()
  for at, snapshot in history.snapshots {
    base_of = dependents.get(snapshot.name)
    reasons = Reasons { daily: daily[at], weekly: weekly[at], monthly: monthly[at], base_of }
    if reasons.is_empty() {
      delete.push(snapshot.name)
    } else {
      keep.push(Kept { name: snapshot.name, reasons })
      if snapshot.base is some(base) { dependents[base] = snapshot.name }
    }
  }

  Plan { delete, keep }
}
