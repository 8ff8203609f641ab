# Notes

## Open questions about the spec
- **Which buckets does "keep 7 daily" mean?** Of the days that have a snapshot, it's the 7 whose
  newest snapshots are the most recent, and not the last 7 days on the calendar. Otherwise the list
  would change with the clock, and a machine whose backups had stopped would lose the ones that it has.
- **Does a new policy wait for the next report?** The spec says that asking twice with no report in
  between gives the same list. Here a new policy applies at once, and is the one exception.
  Otherwise an agent would be told to delete what the admin had just asked to keep.
- **Should a deleted snapshot be remembered?** Here it's forgotten, so that its name can be used
  again. But an old report that arrives late, with no idempotency key, then puts it back on record. If
  it was lost, and is the newest in its bucket, a real one is listed for deletion in its place. The
  alternative is to keep each deleted name and time, and skip them in later reports.
- **What should happen to a machine that reaches 100,000 snapshots?** Here its new ones are refused,
  and the admin is mailed once that counts as silence. If they're all one chain, nothing is listed for
  deletion, so its agent has to give up one that's kept to make room for a new full snapshot. The
  alternative is to let full snapshots go a little over the limit.
- **Should agents have a rate limit?** Here they're trusted, and have none. A full machine's plan can
  take 350 MB to make, and each idempotency key is stored for a day. So one agent that asks many times
  at once can slow the others by seconds, until its key is revoked.

## Rules that must always hold
1. The newest snapshot of each daily, weekly and monthly bucket that the policy keeps survives, and
   so does the machine's latest snapshot.
2. No snapshot is deleted while a surviving incremental depends on it, directly or through a chain.
   That holds wherever in the list an agent stops.
3. Buckets follow the machine's own time zone, and weeks start on Monday.
4. Asking twice, with no new report or policy in between, gives the same list.
5. Every snapshot is either listed for deletion or kept for a reason that's given.
6. An agent reaches only its own machine's snapshots, and nothing once its key is revoked. A retired
   machine has no key, and never gets another.
7. The admin is mailed when an agent has been silent for longer than its policy allows. So every
   machine in use is either watched or has been mailed about.
8. Every incremental on record has its base on record, which was saved before it and isn't newer. So
   what's saved can always be read back, and no report can lock a machine out.

## Other rules
- Daily, weekly and monthly buckets are counted separately, so one snapshot may stand for all three.
- Buckets are ranked by their newest snapshots, and not by their dates. The two only differ where
  clocks go back past midnight. With one daily bucket, a snapshot at 23:15 on the repeated 31 October
  is kept, and one from just before, at 00:00 on 1 November, is deleted.
- Times count to the microsecond. Of snapshots with the same time, the one that was reported last is
  the newest.
- A policy has to keep at least one bucket, and allows from a second to 100 years of silence.
- A name is 1 to 255 bytes of printable text, and is compared exactly.
- A report is taken whole or not at all. It may have 10,000 snapshots and 10,000 deletions, in 16 MiB.
  A machine may have 100,000 snapshots.
- A snapshot is refused if it's from before 1970 or over an hour ahead, if it's older than its base,
  if its name is on record with another time or base, or if the same report deletes it.
- A base has to be on record or in the same report. There the order only matters if the two have the
  same time, and then the base comes first.
- A snapshot stays on the list until its agent reports it deleted. It's then forgotten, and its name
  is free. Reporting the deletion of an unknown name does nothing.
- An agent may report the deletion of a snapshot that the plan keeps, as when it's lost. But all that
  builds on it has to be deleted by then too.
- A chain that never starts again from a full snapshot is never thinned.
- Only an accepted report ends a silence, and asking for a plan doesn't. A new machine's silence
  counts from when it was added.
- Each silence is mailed once, unless a new policy allows it and it then outlasts that too. The mail
  is tried again for as long as the relay is down or refuses it, each time for the current
  `ADMIN_EMAIL`. It's sent even if the agent has since come back or been retired. After a crash it may
  be sent again, with the same Message-ID.
- A retired machine keeps its snapshots and its policy, which can't be changed. Its name is free.
- There's one admin. Starting with a new `ADMIN_EMAIL` shuts the last one out, which is also the way
  back in after a forgotten password. Agents keep their keys.
