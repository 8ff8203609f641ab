# Reviews

## 2027-01-07, at 3232ddf

### Bug: an agent's `Idempotency-Key` is forgotten when its machine gets a new key
README.md says that a report or a hold is safe to send again with its first `Idempotency-Key`, which
lasts a day. It makes no exception for a new key, and NOTES.md counts the agent as the same under any
key. But after `POST /machines/:id/key`, the repeat is carried out again, with no warning.

Each case has a new machine that keeps 1 daily bucket and no others, in UTC. `a` is a full snapshot
taken at 2027-01-01T02:00:00Z, and `b` is one taken a day later.

**A repeated report puts the only real backup on the list to delete.**
1. The agent reports `a`, and then reports `b` with `Idempotency-Key: r1`.
2. `b` is lost, so it reports `{"deleted": ["b"]}`. The plan keeps `a`.
3. The admin makes a new key. With that, the agent sends the report of `b` again, with `r1`.

The right answer is 204 and the same plan, which is what happens if the key isn't replaced. The program
answered 204, and its plan then kept `b`, which no longer exists, and had `"delete": ["a"]`.

**A repeated hold is placed twice.** This needs only a lost reply and a new key.
1. The agent reports `a` and `b`. It posts `{"reason": "restore", "snapshot": "a"}` to `/holds` with
   `Idempotency-Key: h1`, and the answer is hold 1, with `"rescued": ["a"]`.
2. The admin makes a new key. With that, the agent sends the same request again, with `h1`.

The right answer is the first one. The program placed hold 2, with `"rescued": []`. So the agent isn't
told to check that `a` is still there, and when it released hold 2, `a` stayed held by hold 1.

### For the owner to decide
Each of these was seen. All but the last are as README.md or NOTES.md says, and could still hurt.
- **A late report with no `Idempotency-Key` can cost a backup.** It does the same as the first case
  above, with no new key. A late deletion is as bad where names are reused. An old
  `{"deleted": ["mon"]}` made the service forget a newer, held `mon`, and list its base for deletion.
  The admin was mailed that `mon` had been deleted.
- **A machine whose backups have stopped gets no mail while its agent reports `{}`,** which README.md
  tells agents to do in each round.
- **A hold doesn't stop an agent that already has its list.** The snapshot is deleted, and the admin
  gets a mail. Only `rescued` warns of that, and it can't be had again if the answer was over 1 MiB.
  With 5,000 long names, the repeat got 409 `already_done`.
- **An expired hold stays in the plan until the machine's next change,** though the ticket has it in no
  plan. That's the open question in NOTES.md. If the machine is retired first, its plan names, for
  good, a hold that isn't listed.
- **A machine that's full with one chain can't report the full snapshot that would free it.** It gets
  409 `too_many_snapshots`, which says to delete some, while its list to delete is empty.
- **One agent can take much of the server's memory,** as there's no rate limit. Sixteen plans at once
  for a full machine took 1.7 GB. Another agent was still answered within 2 s, even while the first
  sent 200 reports at once.
- **A silence isn't mailed if a report ends it before it's noticed,** though rule 7 has no exception.
  The tests allow that. While the service runs, the window is about half a second. It's wider across a
  stop: 20 agents that were allowed 5 s reported as the service came back after 10 s, and in three
  runs only 3 to 7 of them were mailed about. A lone agent was mailed about in all four runs.

### What else was tried
All of it was on the built program, with Postgres and a real relay, and showed no other bug.
- Plans, `covers` and `rescued` against a separate model, on two copies, in 598 time zones, with ties,
  branching chains, holds and partial deletions.
- Times from the year 0 to 9999, leap seconds and odd offsets. Names that look like SQL, arrays or
  mail headers. Broken JSON, the largest counts, and README.md's examples.
- Strangers, an agent on the admin's routes, guessed passwords, and changing `ADMIN_EMAIL` and back.
- 130 holds at once, 30 repeats of one at once, and 8 new keys at once.
- Eight kills while eight agents held and deleted snapshots. All 705 losses were mailed, and one of
  them twice, with the same Message-ID.
- Mail that the relay keeps refusing among mail that it takes, a locked machine among silent ones, and
  1,200 silent machines.
- 100,000 snapshots as one chain, on one base at one time with 200 holds, and spread over 53 years. No
  timed request took over 1.5 s by itself.

Older builds, and a relay with TLS or a login, weren't tried.
