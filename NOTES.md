# Notes

## Open questions about the spec
- **Which buckets does "keep 7 daily" mean?** Here it's the 7 latest days that have a snapshot, and
  not the last 7 days on the calendar. Otherwise the list would change with the clock, and a machine
  whose backups had stopped would lose the ones that it has.
- **Does a new policy wait for the next report?** The spec says that asking twice with no report in
  between gives the same list. Here a new policy applies at once, and is the one exception.
  Otherwise an agent would be told to delete what the admin had just asked to keep.

## Rules that must always hold
1. The newest snapshot of each daily, weekly and monthly bucket that the policy keeps survives.
2. No snapshot is deleted while a surviving incremental depends on it, directly or through a chain.
3. Buckets follow the machine's own time zone, and weeks start on Monday.
4. Asking twice, with no new report or policy in between, gives the same list.
5. Every snapshot is either listed for deletion or kept for a reason that's given.
6. An agent reaches only its own machine's snapshots, and nothing once its key is revoked.
7. The admin is mailed when an agent has been silent for longer than its policy allows.
