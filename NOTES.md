# Notes

## Open questions about the spec
None.

## Rules that must always hold
1. The newest snapshot of each daily, weekly and monthly bucket that the policy keeps survives, and
   so does the machine's latest snapshot.
2. No snapshot is deleted while a surviving incremental depends on it, directly or through a chain.
   That holds wherever in the list an agent stops.
3. Buckets follow the machine's own time zone, and weeks start on Monday.
4. Asking twice gives the same list, unless in between there was a report, a new policy, or a
   request that placed or released a hold.
5. Every snapshot is either listed for deletion or kept for a reason that's given.
6. An agent reaches only its own machine's snapshots and holds, and nothing once its key is revoked.
   It can't release the admin's holds or read their reasons. A retired machine has no key, and never
   gets another.
7. Every silence that outlasts the policy then in force is mailed to the admin, whatever ends it. So
   every machine in use is either watched or has been mailed about.
8. Every incremental on record has its base on record, which was saved before it and isn't newer. So
   what's saved can always be read back, and no report can lock a machine out.
9. A hold stands until someone releases it or its `expires_at` comes, so one without that never ends
   by itself. While it stands, nothing that it covers, and no base that those depend on, is on the
   list to delete. A hold never puts a snapshot on that list.
10. Within its day, a request that an agent repeats with its `Idempotency-Key` is never carried out
    twice, whichever of its machine's keys it uses.
11. An admin who has been shut out never gets back in by an old session, or by an old password that
    hasn't been set again.

## Other rules
These are the ones that neither SPEC.md nor README.md gives.

### Reports
- Times count to the microsecond. Snapshots with the same time are saved in the order that they were
  reported.
- A name is 1 to 255 bytes of printable text, and is compared exactly.
- A base has to be on record or in the same report. There the order only matters if the two have the
  same time, and then the base comes first.
- A report with several faults gets the code that's first in README.md's table, with two exceptions.
  An unknown field only gets `unknown_name` if it's the first fault in the body, and snapshots are
  checked one at a time, oldest first. A body that isn't JSON never gets `too_many_entries`.
- A snapshot stays on the list until its agent reports it deleted. It's then forgotten, so its name
  is free, and storage that comes back can be reported again. Reporting the deletion of an unknown
  name does nothing.
- An agent may report the deletion of a snapshot that the plan keeps, as when it's lost, even if it's
  held.
- A chain that never starts again from a full snapshot is never thinned.
- A new key doesn't extend an `Idempotency-Key`'s day, and a revoked key gets 401 even for a repeat.
  One machine's `Idempotency-Key` never affects another's.

### Silence and mail
- An agent only ends its silence by a report that's accepted. A new machine's silence counts from when
  it was added, and time when the service was down counts too.
- A silence that ends within its allowance is never mailed. A report, a new policy or retiring counts
  from when it's saved, and not from when it was sent. The mail gives the last report before the
  silence, and the allowance that it outlasted.
- A silence that was mailed is mailed again if a new policy allows it and it then outlasts that too.
- A report that deletes held snapshots gets one mail. A snapshot that several holds covered counts as
  lost for each of them.
- Each try of a mail goes to the current `ADMIN_EMAIL`. It's sent even if the agent has since come back
  or been retired. After a crash it may be sent again, with the same Message-ID.

### Machines and the admin
- A retired machine keeps its snapshots and its policy, which can't be changed. Its name is free.
- An earlier `ADMIN_EMAIL` counts as a new one, and one that only differs in case as the same. Starting
  with a new one is the way back in after a forgotten password, and revokes no agent's key.
- If a new admin's `ADMIN_PASSWORD` is missing or unacceptable, the service doesn't start, and the last
  admin stays. It needs 8 characters, in at most 4,096 bytes, and can't be a common one or have a
  control character.

### Holds
- A hold's reason is 1 to 255 bytes of printable text. A field that's null counts as left out.
- A hold on a name covers its snapshot again if that's deleted and then reported with the same time.
- A span also covers what's reported later. Its times may be in the future, or before 1970.
- A new hold gets 400, with the `field`, if any of its times is outside the years 0000 to 9999 in UTC.
- A machine may have 100 holds by the admin and 100 by its agent. Releasing one makes room.
- Placing or releasing a hold applies at once. One that covers nothing still stands, and its id is
  never reused.
- From its `expires_at` on, a hold counts as released, even if the service was down then. It isn't
  listed, doesn't count toward the 100, loses no snapshots and gets 404 if it's released.
- While a plan waits to let go of an expired hold, to keep rule 4, it names a hold that's no longer
  listed. A request that's refused or replayed doesn't end that wait, and if the machine is retired
  first, nothing does.
- Expiry goes by the database's clock. A request that waits for its machine counts from when it gets
  its turn.
- An agent's holds are its own under any key. Its plan does show the id of an admin's hold.
- A retired machine's holds can be listed, but placing or releasing one gets 409 `retired`. A hold
  that it doesn't have gets 404, and one that had expired before it was retired doesn't come back.
- A hold that's sent again with its `Idempotency-Key` after its `expires_at` gets 409, even if its
  machine was retired in time to keep it.
