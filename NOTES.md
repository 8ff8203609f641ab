# Notes

## Open questions about the spec
None.

## Rules that must always hold
1. The newest snapshot of each daily, weekly and monthly bucket that the policy keeps survives, and
   so does the machine's latest snapshot.
2. No snapshot is deleted while a surviving incremental depends on it, directly or through a chain.
   That holds wherever in the list an agent stops.
3. Buckets follow the machine's own time zone, and weeks start on Monday.
4. Asking twice gives the same list, unless in between there was a report, a new policy, or a
   request that placed or released a hold.
5. Every snapshot is either listed for deletion or kept for a reason that's given.
6. An agent reaches only its own machine's snapshots and holds, and nothing once its key is revoked.
   It can't release the admin's holds or read their reasons. A retired machine has no key, and never
   gets another.
7. Every silence that outlasts the policy then in force is mailed to the admin, whatever ends it. So
   every machine in use is either watched or has been mailed about.
8. Every incremental on record has its base on record, which was saved before it and isn't newer. So
   what's saved can always be read back, and no report can lock a machine out.
9. A hold stands until someone releases it or its `expires_at` comes, so one without that never ends
   by itself. While it stands, nothing that it covers, and no base that those depend on, is on the
   list to delete. A hold never puts a snapshot on that list.
10. Within its day, a request that an agent repeats with its `Idempotency-Key` is never carried out
    twice, whichever of its machine's keys it uses.
11. An admin who has been shut out never gets back in by an old session, or by an old password that
    hasn't been set again.

## Other rules
- A bucket only counts if it has a snapshot. So "keep 7 daily" means the 7 most recent days that have
  one, and not the last 7 on the calendar.
- A new policy applies at once, without waiting for a report.
- Daily, weekly and monthly buckets are counted separately, so one snapshot may stand for all three.
- Buckets are ranked by their newest snapshots, and not by their dates. The two only differ where
  clocks go back past midnight. With one daily bucket, a snapshot at 23:15 on the repeated 31 October
  is kept, and one from just before, at 00:00 on 1 November, is deleted.
- Times count to the microsecond. Of snapshots with the same time, the one that was reported last is
  the newest.
- A policy has to keep at least one bucket, and allows from a second to 100 years of silence.
- A name is 1 to 255 bytes of printable text, and is compared exactly.
- A report is taken whole or not at all. It may have 10,000 snapshots and 10,000 deletions, in 16 MiB.
- A report with a list that's too long gets `too_many_entries` even if it's malformed too, so long as
  it's JSON. But if the first fault that's met is an unknown field, it gets `unknown_name`.
- A machine may have 100,000 snapshots, with no exception for a full one. If they're all one chain,
  its agent has to give up one that's kept to make room.
- Agents have no rate limit.
- A new key changes no answer to an agent's repeat, and doesn't extend its day. A revoked key gets 401
  even for a repeat. One machine's `Idempotency-Key` never affects another's.
- A snapshot is refused if it's from before 1970 or over an hour ahead, if it's older than its base,
  if its name is on record with another time or base, or if the same report deletes it.
- A base has to be on record or in the same report. There the order only matters if the two have the
  same time, and then the base comes first.
- A snapshot stays on the list until its agent reports it deleted. It's then forgotten, so its name
  is free, and storage that comes back can be reported again. An old report that arrives late, with
  no idempotency key, also puts it back. Reporting the deletion of an unknown name does nothing.
- An agent may report the deletion of a snapshot that the plan keeps, as when it's lost. But all that
  builds on it has to be deleted by then too.
- A chain that never starts again from a full snapshot is never thinned.
- An agent only ends its silence by a report that's accepted, and not by asking for a plan or placing
  or releasing a hold. A new machine's silence counts from when it was added, and time when the
  service was down counts too.
- A silence that ends within its allowance is never mailed. A report, a new policy or retiring counts
  from when it's saved, and not from when it was sent. The mail gives the last report before the
  silence, and the allowance that it outlasted.
- Each silence is mailed once, unless a new policy allows it and it then outlasts that too. The mail
  is tried again for as long as the relay is down or refuses it, each time for the current
  `ADMIN_EMAIL`. It's sent even if the agent has since come back or been retired. After a crash it may
  be sent again, with the same Message-ID.
- A retired machine keeps its snapshots and its policy, which can't be changed. Its name is free.
- There's one admin. Starting with any other `ADMIN_EMAIL`, even an earlier one, shuts that admin out
  and makes `ADMIN_PASSWORD` the password. That's also the way back in after a forgotten password.
  Agents keep their keys. An address that only differs in case is the same one.
- If that `ADMIN_PASSWORD` is missing or unacceptable, the service doesn't start, and the admin stays.
  It needs 8 characters, in at most 4,096 bytes, and can't be a common one or have a control character.

### Holds
- A hold has a reason, which is 1 to 255 bytes of printable text, and covers either one snapshot or a
  span of time. A field that's null counts as left out.
- A hold on a name covers the snapshot with that name and the time that it had then. That's so even if
  it's deleted and reported again, but never for another that reuses the name.
- A span covers what was taken at or after its start and before its end, if it has one, whenever
  that's reported. Its times may be in the future, or before 1970.
- A new hold gets 400, with the `field`, if any of its times is outside the years 0000 to 9999 in UTC.
  One that an older build placed with such a time stands, and is shown as it was.
- A machine may have 100 holds by the admin and 100 by its agent. Releasing one makes room.
- Holds use up no bucket, and don't change which snapshot a bucket keeps. Placing or releasing one
  applies at once.
- A hold stands until it's released or expires, even if it covers nothing, and its id is never reused.
- An `expires_at` has to be in the future when the hold is placed, and can't be changed. It's shown
  when the hold is placed or listed. A plan and a mail, which only refer to a hold, leave it out.
- From its `expires_at` on, a hold counts as released, even if the service was down then. It isn't
  listed, doesn't count toward the 100, loses no snapshots and gets 404 if it's released. Nobody is
  mailed.
- To keep rule 4, a plan only lets go of an expired hold at the machine's next report, new policy, or
  placed or released hold, and never if it's retired first. Until then it names a hold that's no longer
  listed. A request that's refused or replayed doesn't end that wait.
- Expiry goes by the database's clock. A request that waits for its machine counts from when it gets
  its turn.
- The admin may release any hold. An agent lists and releases those that its machine's agent placed,
  under any key. Its plan does show the id of an admin's hold.
- A retired machine's holds can be listed, but placing or releasing one gets 409 `retired`. A hold
  that it doesn't have still gets 404. Its holds no longer expire, but one that had expired before it
  was retired doesn't come back.
- A hold that's sent again with its `Idempotency-Key` after its `expires_at` gets 409, even if its
  machine was retired in time to keep it.
- An agent may report a held snapshot deleted, under the usual rules. The admin then gets one mail for
  that report, which is tried again as one about silence is. A snapshot that several holds covered
  counts as lost for each of them.
