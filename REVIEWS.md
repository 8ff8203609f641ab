# Reviews

## 2027-01-07, at 3232ddf

### Bug: an agent's `Idempotency-Key` is forgotten when its machine gets a new key
README.md says that a report or a hold is safe to send again with its first `Idempotency-Key`, which
lasts a day. It makes no exception for a new key, and NOTES.md counts the agent as the same under any
key. But after `POST /machines/:id/key`, the repeat is carried out again, with no warning.

Each case has a new machine that keeps 1 daily bucket and no others, in UTC. `a` is a full snapshot
taken at 2027-01-01T02:00:00Z, and `b` is one taken a day later.

**A repeated report puts the only real backup on the list to delete.**
1. The agent reports `a`, and then reports `b` with `Idempotency-Key: r1`.
2. `b` is lost, so it reports `{"deleted": ["b"]}`. The plan keeps `a`.
3. The admin makes a new key. With that, the agent sends the report of `b` again, with `r1`.

The right answer is 204 and the same plan, which is what happens if the key isn't replaced. The program
answered 204, and its plan then kept `b`, which no longer exists, and had `"delete": ["a"]`.

**A repeated hold is placed twice.** This needs only a lost reply and a new key.
1. The agent reports `a` and `b`. It posts `{"reason": "restore", "snapshot": "a"}` to `/holds` with
   `Idempotency-Key: h1`, and the answer is hold 1, with `"rescued": ["a"]`.
2. The admin makes a new key. With that, the agent sends the same request again, with `h1`.

The right answer is the first one. The program placed hold 2, with `"rescued": []`. So the agent isn't
told to check that `a` is still there, and when it released hold 2, `a` stayed held by hold 1.

### For the owner to decide
Each of these was seen. All but the last are as README.md or NOTES.md says, and could still hurt.
- **A late report with no `Idempotency-Key` can cost a backup.** It does the same as the first case
  above, with no new key. A late deletion is as bad where names are reused. An old
  `{"deleted": ["mon"]}` made the service forget a newer, held `mon`, and list its base for deletion.
  The admin was mailed that `mon` had been deleted.
- **A machine whose backups have stopped gets no mail while its agent reports `{}`,** which README.md
  tells agents to do in each round.
- **A hold doesn't stop an agent that already has its list.** The snapshot is deleted, and the admin
  gets a mail. Only `rescued` warns of that, and it can't be had again if the answer was over 1 MiB.
  With 5,000 long names, the repeat got 409 `already_done`.
- **An expired hold stays in the plan until the machine's next change,** though the ticket has it in no
  plan. That's the open question in NOTES.md. If the machine is retired first, its plan names, for
  good, a hold that isn't listed.
- **A machine that's full with one chain can't report the full snapshot that would free it.** It gets
  409 `too_many_snapshots`, which says to delete some, while its list to delete is empty.
- **One agent can take much of the server's memory,** as there's no rate limit. Sixteen plans at once
  for a full machine took 1.7 GB. Another agent was still answered within 2 s, even while the first
  sent 200 reports at once.
- **A silence isn't mailed if a report ends it before it's noticed,** though rule 7 has no exception.
  The tests allow that. While the service runs, the window is about half a second. It's wider across a
  stop: 20 agents that were allowed 5 s reported as the service came back after 10 s, and in three
  runs only 3 to 7 of them were mailed about. A lone agent was mailed about in all four runs.

### What else was tried
All of it was on the built program, with Postgres and a real relay, and showed no other bug.
- Plans, `covers` and `rescued` against a separate model, on two copies, in 598 time zones, with ties,
  branching chains, holds and partial deletions.
- Times from the year 0 to 9999, leap seconds and odd offsets. Names that look like SQL, arrays or
  mail headers. Broken JSON, the largest counts, and README.md's examples.
- Strangers, an agent on the admin's routes, guessed passwords, and changing `ADMIN_EMAIL` and back.
- 130 holds at once, 30 repeats of one at once, and 8 new keys at once.
- Eight kills while eight agents held and deleted snapshots. All 705 losses were mailed, and one of
  them twice, with the same Message-ID.
- Mail that the relay keeps refusing among mail that it takes, a locked machine among silent ones, and
  1,200 silent machines.
- 100,000 snapshots as one chain, on one base at one time with 200 holds, and spread over 53 years. No
  timed request took over 1.5 s by itself.

Older builds, and a relay with TLS or a login, weren't tried.

## 2027-01-07, at 0b55917

This looked where the review above didn't. The code hasn't changed since, so its bug is still open.

### Bug: some refused reports have no `code`, and one that's too long has no `field` either
README.md says of `POST /reports` that "a refusal has a `code`, and the `field` at fault", with no
exception. So an agent's script can't go by `code`, as when it should split a first report of a large
backlog. This is a small bug: each report is rightly refused, with 400, and nothing is lost.

| The report | The right answer has | The program's answer had |
|-|-|-|
| 10,001 valid `snapshots` | A `code`, and the `field` `snapshots` | Just `{"error": "may list 10,000 snapshots and 10,000 deletions"}` |
| 10,001 names in `deleted` | A `code`, and the `field` `deleted` | The same |
| `{"snapshots": [{"name": "a", "taken_at": "2027-01-01T02:00:00"}]}`, with no offset | Both | A `field`, but no `code` |
| A name of 256 bytes or with a tab, no `taken_at`, or `{"deleted": null}` | Both | A `field`, but no `code` |

A time before 1970, an unknown base and a misspelled field did get both.

### For the owner to decide
Each of these was seen. None breaks a rule in README.md or NOTES.md, but each could hurt.
- **A machine whose clock has been reset is told to delete each new backup, and nobody is mailed.** One
  that keeps 2 daily buckets had snapshots from 1 and 2 January 2027. It then reported three, dated 1
  to 3 January 1970. Each got 204 and went straight on the list to delete, and each ended the silence.
- **A clock that's put back by seconds can leave a chain unprotected.** An incremental that's dated 2 s
  before its base gets 409 `older_than_base`, and the next in its chain gets `unknown_base`. After the
  next day's full snapshot, their base was on the list. README.md says only to delete once all has
  been accepted, so an agent that obeys can't delete again unless it gives a false time or drops them.
- **Going back to an earlier `ADMIN_EMAIL` brings back its old password.** The new `ADMIN_PASSWORD` got
  401 and the old one 200, with no warning. So a forgotten password can't be reset by leaving an
  address and returning, and an admin who was shut out of a shared address gets back in.
- **A valid `ADMIN_EMAIL` stops the service from starting if it's long or has a slash.** The accounts
  library takes 64 bytes, which README.md doesn't say. With 76, a new database gave `bad_name`, and one
  in use ended with "it has no account, so check ADMIN_PASSWORD", though the password was good.
- **Restoring the database undoes later holds and revocations,** and README.md doesn't mention
  restores. After one from `pg_dump`, a replaced key worked again, a snapshot that had been held since
  was back on the list, and the next hold reused that hold's id.
- **Only the log shows that mail can't be sent.** The service starts with a wrong relay password or an
  untrusted certificate. A relay on the same machine that wants TLS but no login is never offered TLS,
  and so gets no mail. `/healthz` also says `ok` while the database is down.

### What else was tried
All of it was on the built or released program, with Postgres, and showed no other bug.
- Relays with STARTTLS, port 465, both kinds of login, an `@` or `:` in the password, TLS stripped, or
  a hang at each stage. No password was sent in the clear, or to a relay that wasn't trusted.
- 1,122 mails whose machines' names had nearly every character up to U+FFFF, and odd spacing. Each
  arrived once and read back exactly.
- Three older builds (0b0049e, 09488c1 and 058a230), upgraded in turn while all kept serving, and then
  started again. They did as README.md says, and their keys, sessions, repeats and queued mail carried over.
- Two copies whose database dropped connections, went down and went silent, and one copy frozen for
  25 s, while six agents retried. All 2,050 losses and 25 silences were mailed just once, no hold was
  placed twice, and every plan was right.
- Twenty full machines at once, with 2 million snapshots. A small machine's report never took over
  2.4 s. On one core with 2 GB, a third of twelve of the largest plans at once got 503.
- A database role with another time zone, date style, encoding and isolation level, and four copies
  that start at once on an empty database or with a new admin.
- Times in nanoseconds, wrong content types, empty and doubled bodies, odd ids and idempotency keys,
  242 machines in pages, and the admin's repeats across a new login or password.
- A key that's replaced during an upload, an upload that's cut short, and 4,500 calls with a revoked
  key from a good agent's address, behind a proxy.

A connection pooler, a failover, and a database whose clock differs from the server's weren't tried.
