# Snapshot Retention Thinner

An HTTP service on Postgres that tells backup agents which snapshots they may delete. It keeps the
newest snapshot of each day, week and month that a machine's policy asks for, whatever is on hold,
and every base that those depend on. It mails the admin when an agent goes silent, or loses a
snapshot that was held.

## Running it
Build it with `stet release`, which writes it to out/, and start out/main with these settings. It
creates its own tables, and several copies can share a database. A build from before holds would
list held snapshots for deletion. It won't start once this one has, but **stop any that's still running
before you place a hold.** A build from before `expires_at` refuses that field, and treats every hold
as if it had none.

| Setting | |
|-|-|
| `DATABASE_URL` | A Postgres URL |
| `ADMIN_EMAIL`, `ADMIN_PASSWORD` | The admin's login, and where alerts go. The password is only read when the address isn't the current admin's, who is then shut out. So give every copy the same address |
| `SMTP`, `MAIL_FROM` | The mail relay's HOST:PORT, and the sender. `SMTP=log` prints mail instead, for trying it out |
| `SMTP_LOGIN` | user:password@HOST, if the relay needs one |
| `HOST`, `PORT`, `HOSTS` | Where it listens (127.0.0.1:8080), and the names that it answers to. To serve other machines, put it behind a proxy with TLS and set `STET_BEHIND_PROXY=https` |

The admin adds a machine, and makes its agent a key, which is shown once:

```sh
field() { python3 -c "import json, sys; print(json.load(sys.stdin)['$1'])"; }
URL=http://127.0.0.1:8080
TOKEN=$(curl -s $URL/login --json "{\"email\": \"$ADMIN_EMAIL\", \"password\": \"$ADMIN_PASSWORD\"}" | field token)
ID=$(curl -s $URL/machines --oauth2-bearer $TOKEN --json '{"name": "db1", "policy":
  {"daily": 2, "weekly": 1, "monthly": 0, "time_zone": "Europe/Berlin", "max_silence_seconds": 93600}}' | field id)
KEY=$(curl -s $URL/machines/$ID/key --oauth2-bearer $TOKEN -X POST | field key)
```

The agent reports what it has taken, asks for its plan, and reports what it then deleted:

```sh
curl -s $URL/reports --oauth2-bearer $KEY --json '{"snapshots": [
  {"name": "sat", "taken_at": "2027-01-02T02:00:00Z"},
  {"name": "sun", "taken_at": "2027-01-03T02:00:00Z"},
  {"name": "mon", "taken_at": "2027-01-04T02:00:00Z", "base": "sun"},
  {"name": "tue", "taken_at": "2027-01-05T02:00:00Z", "base": "mon"}]}'
curl -s $URL/plan --oauth2-bearer $KEY
curl -s $URL/reports --oauth2-bearer $KEY --json '{"deleted": ["sat"]}'
```
```json
{"delete": ["sat"], "keep": [
  {"name": "tue", "reasons": {"daily": "2027-01-05", "weekly": "2027-01-04"}},
  {"name": "mon", "reasons": {"daily": "2027-01-04", "base_of": "tue"}},
  {"name": "sun", "reasons": {"base_of": "mon"}}]}
```

A date is the first day of a bucket that the snapshot is kept for, and `base_of` is a surviving
incremental that builds on it. `delete` has each incremental before its base, so it's safe to stop
partway. **An agent should only delete once all that it has taken has been reported and accepted,**
since the service can't protect the base of an incremental that it hasn't heard of.

A hold keeps a snapshot, or all that were taken in a span of time, until it's released:

```sh
curl -s $URL/holds --oauth2-bearer $KEY --json '{"reason": "being restored", "snapshot": "sun"}'
curl -s $URL/machines/$ID/holds --oauth2-bearer $TOKEN --json '{"reason": "audit",
  "taken_from": "2027-01-01T00:00:00Z", "taken_before": "2027-02-01T00:00:00Z"}'
```
```json
{"id": 1, "reason": "being restored", "snapshot": "sun", "by": "agent",
 "placed_at": "2027-01-07T09:30:00.123456Z", "covers": 1, "rescued": []}
```

`covers` counts the snapshots on record that it covers. In a plan, each has the reason `held`, which is
the id of the earliest placed hold that covers it. `rescued` has the names that the new hold took off
the list to delete, newest first. **The agent may already have that list, so check that they're still
there.**

Give a hold an `expires_at`, such as `"2027-01-21T00:00:00Z"`, and it's released at that time, with no
mail. To extend it, place another before then. Since asking twice gives the same list, **the plan only
lets go of an expired hold at the machine's next report,** new policy, or placed or released hold. So
an agent should begin each round with a report, even `{}`.

| Route | Who | |
|-|-|-|
| `POST /reports` | Agent | Takes `snapshots` and `deleted`, or `{}` to show that it's alive. It's safe to send again until the next report. After that it needs its first `Idempotency-Key` header, which lasts a day, even if the agent gets a new key. Its refusals are listed below |
| `GET /plan` | Agent | What to delete, and why the rest is kept |
| `POST /holds` | Agent | Takes a `reason`, and either `snapshot` or `taken_from`, with an optional `taken_before`. Either kind may have an `expires_at` in the future. May get 409 `unknown_snapshot` or `too_many_holds`. Sent again, it places another hold, unless it has its first `Idempotency-Key`. It then gets its first answer, or 409 if that was over 1 MiB or the hold has been released or has expired |
| `GET /holds`, `DELETE /holds/:hold` | Agent | Lists the holds that its machine's agent placed, earliest first, or releases one |
| `POST /login`, `/logout`, `/password` | Admin | The last takes `password` and `new_password` |
| `POST /machines`, `GET /machines`, `GET /machines/:id` | Admin | The list has 100 to a page. Pass its `next` as `?after=` |
| `PUT /machines/:id/policy` | Admin | Replaces the whole policy |
| `GET /machines/:id/plan` | Admin | What the agent would be told |
| `POST /machines/:id/holds`, `GET /machines/:id/holds`, `DELETE /machines/:id/holds/:hold` | Admin | As for the agent, but these reach all of the machine's holds |
| `POST /machines/:id/key` | Admin | Makes a key, and revokes the last. Ten minutes after a login, it needs `password` |
| `POST /machines/:id/retire` | Admin | Revokes the key, stops watching for silence and stops its holds from expiring, for good |

A report that's refused with 400 or 409 changes nothing, and has a `code`:

| `code` | Status | `field` | Why |
|-|-|-|-|
| `too_many_entries` | 400 | `snapshots`, or else `deleted` | That list has over 10,000 entries, so split the report |
| `unknown_name` | 400 | The one that's unknown | A report has no such field |
| `malformed` | 400 | The one at fault, or none if the body as a whole can't be read | Anything else that can't be read, such as a bad name or time |
| `bad_time` | 400 | `snapshots[n]` | It's from before 1970, or over an hour ahead |
| `taken_and_deleted` | 400 | `snapshots[n]` | The same report deletes it |
| `odd_key` | 400 | `idempotency-key` | That header is empty, sent twice or not ASCII |
| `name_taken` | 409 | `snapshots[n]` | A snapshot with another time or base has its name |
| `unknown_base` | 409 | `snapshots[n]` | Its base isn't on record, or an older snapshot in the report |
| `older_than_base` | 409 | `snapshots[n]` | It's older than its base |
| `still_needed` | 409 | `deleted[n]` | An incremental that isn't deleted builds on it |
| `too_many_snapshots` | 409 | `snapshots` | The machine would have over 100,000 |
| `key_reused` | 409 | None | Another request has used its `Idempotency-Key` |

**Other refusals have no `code`,** so go by their status. They include 401 for a missing or revoked
key, 408 for a report that's too slow to arrive, 413 for one of over 16 MiB, and a 5xx when the service
fails or is busy. Nor has a 400 for HTTP that's too broken to be recognized as a report.

NOTES.md has the finer rules.

## What's proved, and what's tested
### Proved
The proofs cover what the code decides and what it asks the database for, but not what a SQL statement
does. So **it's only tested that the right rows are read, locked, saved and deleted,** and that they're
read in the order that they were saved. The proofs also trust Stet's libraries for keys, sessions, jobs
and mail, and its copy of the tz database.

**Of a plan,** for any snapshots, policy and holds:
- The newest snapshot of each bucket that the policy keeps isn't on the list to delete, and nor is
  the machine's latest snapshot. The buckets that it keeps are those with the most recent snapshots,
  which are the latest by date unless clocks went back past midnight.
- No snapshot that a hold covers is on that list, and its `held` is the first hold that covers it.
  One more hold never puts a snapshot on that list, and holds don't change what a bucket keeps.
- No base of a surviving incremental is on that list, directly or through a chain. Wherever in the
  list an agent stops, nothing that's left has lost its base.
- Each snapshot is on exactly one of the two lists, and both have the newest first. Each one that's
  kept has a reason, and every reason is true.
- A snapshot's buckets are the day, the week from Monday and the month of its date in the policy's
  time zone.
- The same snapshots, policy and holds give the same plan, whatever the time.
- This is the plan that the agent is given. That the admin is shown the same one is only tested.

**Of a hold:**
- One on a name covers just the snapshot with that name and the time that it had on record. One on a
  span covers just those taken at or after its start and before its end. That a hold is saved with
  the name, span and `expires_at` that were asked for is only tested.
- It rescues just the snapshots that are on the list to delete without it, and not with it. That the
  answer has those names, and the right count in `covers`, is only tested.
- It's only placed if its `expires_at`, if any, is in the future by the database's clock.
- It's only placed if each time that was asked for can be written in RFC 3339, in UTC, and read back.
- Expired holds are only dropped from the plan by a report, a new policy, or placing or releasing a
  hold. A report always drops them before it works out what the holds lost. Which holds count as
  expired is only tested.

**Of a report,** whatever was reported before:
- It's checked against what's on record once its machine is locked, and only what passed is saved.
  Nothing else changes a machine's snapshots.
- It passes that check if it keeps the rules in NOTES.md, except that near the machine's limit the
  proof needs room for a new snapshot each time that it's listed.
- If it passes, all that it lists as taken is recorded and nothing else is added. With its deletions
  made, the machine is within its limit, every incremental still has its base, and the record can be
  read back. That the deletions are made is only tested.
- Of snapshots with the same time, the one that was saved last counts as the newest.

**Of callers,** for every route:
- An agent only reaches its own machine, and only with a key that hasn't been revoked.
- An agent's request asks to list, place or release holds as the agent, and never as the admin. That
  this keeps it from the admin's holds and their reasons is only tested.
- Holds are only changed once a machine has been locked. For the admin's requests, it's only tested
  that the right machine is locked.
- A key is only saved as its machine's only one, and if that machine has been locked and found to be
  in use. That it replaces the key that the machine had is only tested.
- Retiring a machine revokes its keys. Both that and replacing a key revoke before they lock the
  machine, which is the order that avoids a deadlock with a report.

**Of mail:**
- When a silence is noticed, a mail is queued. The check for one that's about to end queues a mail
  just if the machine's watch is past due. That every silence is noticed, and that a report, a new
  policy and retiring each make that check first, are only tested.
- A report that deletes held snapshots queues a mail, and one that deletes none doesn't. The count for
  each hold is worked out correctly.
- A mail is addressed to `ADMIN_EMAIL`, and doesn't count as sent until the relay has taken it. What
  it says, and that a queued mail is tried until it's sent, are only tested.

### Checked at run time
The database refuses, whichever route or job sends it:
- An incremental that has no base, is older than its base or is saved before it, a second snapshot
  with the same name, and any change to a snapshot.
- A machine in use that isn't watched, unless its deadline has passed, or that's watched for any
  other time. A watch can't end before it's due.
- A report or a new policy for a retired machine, and bringing one back.
- A hold whose span is empty, that has both a name and an end, or that expires no later than it's
  placed, and any change to a hold.

Each time that snapshots are read, the server checks that their names are unique and that no base is
newer than what builds on it.

### Only tested
- What the SQL statements do, reading and writing JSON, and which error and `code` a refused report gets.
- Time zones' offsets.
- Which requests for a hold are refused, the limit of 100, that a retired machine's holds don't
  change, and that a hold doesn't end a silence.
- That a hold stands until its `expires_at` and no longer, and that one without it never ends by
  itself. That the list stays the same across that time until the machine's next change, and that a
  retired machine's holds no longer expire.
- That writes for a machine don't deadlock, that a busy agent can be shut out, and that a large
  report stays quick whatever else is in the database.
- That only the current admin's latest password and sessions work, whatever the address has been.
- Signing in, that a revoked key is refused, and that no reply tells an outsider what an agent has
  reported, or an agent what reason the admin gave for a hold.
- That a machine in use stays watched until its silence is noticed. That each silence is mailed just
  once, and that a mail is retried after an outage or a refusal.
- That a request that's sent again with its `Idempotency-Key` isn't carried out twice, under any of
  its machine's keys.

The tests include plain models of the plan, of keys and silence, of expiry and of the admin's account,
races, crashes and outages, scenes that are played with and without a secret or a new key, and two
real copies of the server with 64 agents at once and a machine at its limits of snapshots and holds.
