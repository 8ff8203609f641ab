// Decides which snapshots may be deleted. Nothing here reads the clock, so a plan changes only when
// the history, the policy or the holds do.
import json { Json }
import time { Date }
import ./buckets { Period, is_chosen }
import ./coverage { Hold, held_by }
import ./history { History, Snapshot }
import ./policy { Policy }

// Why a snapshot is kept. A date is the first day of a bucket in which it's the newest,
// `base_of` is a surviving incremental that builds directly on it, and `held` is a hold's id.
pub data Reasons { daily: Date?, weekly: Date?, monthly: Date?, base_of: Text?, held: Int? }
pub Reasons is Json
pub data Kept { name: Text, reasons: Reasons }

// Both lists have the newest snapshot first.
pub data Plan { delete: List<Text>, keep: List<Kept> }
pub Plan is Json

fn Reasons.is_empty(self) -> Bool {
  @daily is none and @weekly is none and @monthly is none and @base_of is none and @held is none
}

fn buckets_of(snapshots: [Snapshot], policy: Policy, period: Period) -> List<Date> {
  claim result.size == snapshots.size
  claim every at in 0..snapshots.size {
    result[at] == period.bucket_of(policy.zone().to_local(snapshots[at].taken_at).date)
  }

  local = policy.zone()
  snapshots.map(snapshot => period.bucket_at(snapshot.taken_at, local))
}

// The bucket that the policy keeps this snapshot for, if any.
spec fn kept_for(all: [Date], limit: Int, at: Int) -> Date? {
  if is_chosen(all, limit, at) { all.get(at) } else { none }
}

fn kept_buckets(all: [Date], limit: Int) -> List<Date?> {
  claim result.size == all.size
  claim every at in 0..all.size { result[at] == kept_for(all, limit, at) }

  chosen = buckets.choose(all, limit)
  List.filled_by(all.size, at => if chosen[at] { some(all[at]) } else { none })
}

// Returns the reasons to keep each snapshot, which are empty if it may be deleted.
fn find_reasons(
  history: History,
  daily: [Date?],
  weekly: [Date?],
  monthly: [Date?],
  holds: [Hold],
) -> List<Reasons> {
  spec snapshots = history.snapshots
  require daily.size == history.snapshots.size,
    weekly.size == daily.size,
    monthly.size == daily.size
  claim result.size == snapshots.size
  claim every at in 0..result.size {
    result[at].daily == daily[at]
      and result[at].weekly == weekly[at]
      and result[at].monthly == monthly[at]
      and result[at].held == held_by(holds, snapshots[at])
  }

  claim keeps_bases(snapshots, result)
  claim names_survivors(snapshots, result)

  // An incremental comes before its base, so one pass follows every chain to its end.
  var found = List<Reasons>(), dependents = Map<Text, Size>()
  for at, snapshot in history.snapshots {
    invariant found.size == at

    invariant every done in 0..at {
      if not found[done].is_empty() and snapshots[done].base is some(base) { dependents.has(base) }
    }

    invariant every base, done in dependents {
      done < at and not found[done].is_empty() and snapshots[done].base == some(base)
    }

    base_of = dependents.get(snapshot.name).map(dependent => copy history.snapshots[dependent].name)
    held = held_by(holds, snapshot)
    reasons = Reasons { daily: daily[at], weekly: weekly[at], monthly: monthly[at], base_of, held }
    if not reasons.is_empty() and snapshot.base is some(base) { dependents[base] = at }
    found.push(reasons)
  }

  found
}

spec fn keeps_bases(snapshots: [Snapshot], reasons: [Reasons]) -> Bool {
  reasons.size <= snapshots.size and every base in 0..reasons.size {
    every dependent in 0..reasons.size {
      if not reasons[dependent].is_empty()
          and snapshots[dependent].base == some(snapshots[base].name) {
        reasons[base].base_of is not none
      }
    }
  }
}

spec fn names_survivors(snapshots: [Snapshot], reasons: [Reasons]) -> Bool {
  reasons.size <= snapshots.size and every base in 0..reasons.size {
    if reasons[base].base_of is some(name) {
      any dependent in 0..base {
        snapshots[dependent].name == name
          and not reasons[dependent].is_empty()
          and snapshots[dependent].base == some(snapshots[base].name)
      }
    }
  }
}

// No name is listed after that of an older snapshot.
spec fn follows_order(names: [Text], snapshots: [Snapshot]) -> Bool {
  every place, name in names {
    every at, snapshot in snapshots {
      if snapshot.name == name {
        every older in at..snapshots.size { not names[..place].has(snapshots[older].name) }
      }
    }
  }
}

fn split(history: History, reasons: [Reasons]) -> Plan {
  spec snapshots = history.snapshots
  require reasons.size == history.snapshots.size
  claim result.delete.size + result.keep.size == snapshots.size
  claim every at in 0..snapshots.size {
    result.delete.has(snapshots[at].name) == reasons[at].is_empty()
  }

  claim every at in 0..snapshots.size {
    reasons[at].is_empty()
      or result.keep.has(Kept { name: snapshots[at].name, reasons: reasons[at] })
  }

  claim every name in result.delete { snapshots.any(snapshot => snapshot.name == name) }
  claim every kept in result.keep {
    any at in 0..snapshots.size {
      kept.name == snapshots[at].name and kept.reasons == reasons[at] and not reasons[at].is_empty()
    }
  }

  claim follows_order(result.delete, snapshots)
  claim follows_order(result.keep.map(kept => kept.name), snapshots)

  var delete = List<Text>(), keep = List<Kept>()
  for at, snapshot in history.snapshots {
    invariant every later in at..snapshots.size {
      every kept in keep { kept.name != snapshots[later].name }
    }

    if reasons[at].is_empty() {
      delete.push(snapshot.name)
    } else {
      keep.push(Kept { name: snapshot.name, reasons: reasons[at] })
    }
  }

  Plan { delete, keep }
}

// `holds` has the earliest placed first.
pub fn plan(history: History, policy: Policy, holds: [Hold]) -> Plan uses nothing {
  spec snapshots = history.snapshots
  spec days = buckets_of(snapshots, policy, :daily)
  spec weeks = buckets_of(snapshots, policy, :weekly)
  spec months = buckets_of(snapshots, policy, :monthly)

  // The newest snapshot of each bucket that the policy keeps survives.
  claim every at in 0..snapshots.size {
    if is_chosen(days, policy.daily, at)
        or is_chosen(weeks, policy.weekly, at)
        or is_chosen(months, policy.monthly, at) {
      not result.delete.has(snapshots[at].name)
    }
  }

  // So does whatever a hold covers.
  claim every hold in holds {
    every snapshot in snapshots {
      if hold.scope.covers(snapshot) { not result.delete.has(snapshot.name) }
    }
  }

  // A survivor's base survives. So does that one's base, and so on down the chain.
  claim every dependent in snapshots {
    every base in snapshots {
      if dependent.base == some(base.name) and not result.delete.has(dependent.name) {
        not result.delete.has(base.name)
      }
    }
  }

  // An agent may stop anywhere in the list, and nothing that's left has lost its base.
  claim every done in 0..=result.delete.size {
    every left in snapshots {
      if left.base is some(base) and not result.delete[..done].has(left.name) {
        not result.delete[..done].has(base)
      }
    }
  }

  // Both lists have the newest snapshot first.
  claim follows_order(result.delete, snapshots)
  claim follows_order(result.keep.map(kept => kept.name), snapshots)

  // Whatever the policy, a machine never loses its latest backup.
  claim if snapshots.first() is some(latest) { not result.delete.has(latest.name) }

  // Each snapshot is on exactly one of the lists, and nothing else is on either.
  claim result.delete.size + result.keep.size == snapshots.size
  claim every snapshot in snapshots {
    result.delete.has(snapshot.name) != result.keep.any(kept => kept.name == snapshot.name)
  }

  // Nothing is kept without a reason, and each reason is true.
  spec no_reasons = Reasons { daily: none, weekly: none, monthly: none, base_of: none, held: none }
  claim every kept in result.keep {
    kept.reasons != no_reasons and any at in 0..snapshots.size {
      snapshots[at].name == kept.name
        and kept.reasons.daily == kept_for(days, policy.daily, at)
        and kept.reasons.weekly == kept_for(weeks, policy.weekly, at)
        and kept.reasons.monthly == kept_for(months, policy.monthly, at)
        and kept.reasons.held == held_by(holds, snapshots[at])
    }
  }

  claim every kept in result.keep {
    if kept.reasons.base_of is some(name) {
      not result.delete.has(name) and any dependent in snapshots {
        dependent.name == name and dependent.base == some(kept.name)
      }
    }
  }

  daily = kept_buckets(buckets_of(history.snapshots, policy, :daily), policy.daily)
  weekly = kept_buckets(buckets_of(history.snapshots, policy, :weekly), policy.weekly)
  monthly = kept_buckets(buckets_of(history.snapshots, policy, :monthly), policy.monthly)
  made = split(history, find_reasons(history, daily, weekly, monthly, holds))

  // A base is older than what builds on it, so that's further up the list.
  prove every place, name in made.delete {
    every dependent in snapshots {
      if dependent.base == some(name) { made.delete[..place].has(dependent.name) }
    }
  }

  made
}

// Returns the names that a new hold takes off the list to delete, newest first.
pub fn rescued_by(new: Hold, history: History, policy: Policy, earlier: [Hold]) -> List<Text> {
  spec after = plan(history, policy, earlier + [new])
  claim result == plan(history, policy, earlier).delete.filter(name => not after.delete.has(name))

  listed = plan(history, policy, earlier).delete
  still_listed = Set.of(plan(history, policy, earlier + [new]).delete)
  listed.filter(name => not still_listed.has(name))
}

// Placing holds never puts a snapshot on the list to delete, and releasing them never takes one
// off.
pub proof fn holds_only_keep(
  history: History,
  policy: Policy,
  fewer: List<Hold>,
  more: List<Hold>,
) {
  require every hold in fewer { more.has(hold) }
  claim every name in plan(history, policy, more).delete {
    plan(history, policy, fewer).delete.has(name)
  }

  if plan(history, policy, fewer) returns before and plan(history, policy, more) returns after {
    survivors_carry_over(history.snapshots, before.delete, after.delete, history.snapshots.size)
  }
}

// If a snapshot can only be new to the second list when a newer one is too, then none is.
proof fn survivors_carry_over(snapshots: [Snapshot], first: [Text], second: [Text], end: Int) {
  require 0 <= end <= snapshots.size
  require every at in 0..snapshots.size {
    if not first.has(snapshots[at].name) and second.has(snapshots[at].name) {
      any newer in 0..at {
        not first.has(snapshots[newer].name) and second.has(snapshots[newer].name)
      }
    }
  }

  claim every at in 0..end {
    first.has(snapshots[at].name) or not second.has(snapshots[at].name)
  }

  if end > 0 { survivors_carry_over(snapshots, first, second, end - 1) }
}
