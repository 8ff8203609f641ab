// Days, weeks and months, and which snapshot stands for each.
import time { Date }
import zone { Zone }

pub type Period = daily | weekly | monthly

// A bucket is named by its first day.
pub fn Period.bucket_of(self, day: Date) -> Date {
  claim if self is :daily { result == day }

  // The first two days of the year 0 have no Monday before them.
  claim if self is :weekly and day.year > 0 {
    result.weekday() == 1 and 0 <= time.days_between(result, day) < 7
  }

  claim if self is :monthly {
    result.year == day.year and result.month == day.month and result.day == 1
  }

  match self {
    :daily => day
    :weekly => day.monday()
    :monthly => day.with_day(1)
  }
}

pub fn Period.bucket_at(self, moment: Moment, local: Zone) -> Date {
  @bucket_of(local.to_local(moment).date)
}

// From here on, `buckets` has each snapshot's bucket, with the newest snapshot first.

pub spec fn is_newest_in_bucket(buckets: [Date], at: Int) -> Bool {
  every newer in 0..at { buckets.get(newer) != buckets.get(at) }
}

pub spec fn count_buckets_before(buckets: [Date], at: Int) -> Int {
  range_list(0, at).count(newer => is_newest_in_bucket(buckets, newer))
}

// Buckets are ranked by their newest snapshots, and not by their dates. Where clocks go back past
// midnight, the latest date needn't have the latest snapshot, which has to survive.
pub spec fn is_chosen(buckets: [Date], limit: Int, at: Int) -> Bool {
  is_newest_in_bucket(buckets, at) and count_buckets_before(buckets, at) < limit
}

// As long as no snapshot has an earlier date than an older one, that's the same as ranking by date.
pub proof fn latest_dates_are_chosen(buckets: [Date], limit: Int, at: Int) {
  require 0 <= at < buckets.size
  require every older in 0..buckets.size {
    every newer in 0..older { buckets[newer] >= buckets[older] }
  }

  claim is_chosen(buckets, limit, at)
    == (is_newest_in_bucket(buckets, at) and count_later_dates(buckets, at, buckets.size) < limit)

  if is_newest_in_bucket(buckets, at) {
    prove every end in 0..=buckets.size {
      count_later_dates(buckets, at, end) == count_buckets_before(buckets, min(end, at))
    }
  }
}

// How many different dates among the first `end` are later than the one at `at`.
pub spec fn count_later_dates(buckets: [Date], at: Int, end: Int) -> Int {
  range_list(0, end).count(other => {
    is_newest_in_bucket(buckets, other)
      and buckets.get(other) is some(date)
      and buckets.get(at) is some(own)
      and date > own
  })
}

// Says for each snapshot whether it's the newest in one of the `limit` buckets that are kept.
pub fn choose(buckets: [Date], limit: Int) -> List<Bool> {
  claim result.size == buckets.size
  claim every at in 0..buckets.size { result[at] == is_chosen(buckets, limit, at) }

  // A bucket only goes without a snapshot if the policy's count has been used up.
  claim result.count_of(true) <= max(limit, 0)
  claim result.count_of(true) >= limit or every bucket in buckets {
    any at in 0..buckets.size { result[at] and buckets[at] == bucket }
  }

  // A bucket's snapshots needn't be adjacent, since clocks can go back past midnight.
  var seen = Set<Date>(), chosen = List<Bool>()
  for at, bucket in buckets {
    invariant every day: Date { seen.has(day) == buckets[..at].has(day) }
    invariant seen.size == count_buckets_before(buckets, at)
    invariant chosen.size == at
    invariant chosen.count_of(true) == min(seen.size, max(limit, 0))
    invariant seen.size > limit or every day in seen {
      any done in 0..at { chosen[done] and buckets[done] == day }
    }

    invariant every done in 0..at { chosen[done] == is_chosen(buckets, limit, done) }

    prove seen.has(bucket) == not is_newest_in_bucket(buckets, at)
    chosen.push(not seen.has(bucket) and seen.size < limit)
    seen.add(bucket)
  }

  chosen
}
