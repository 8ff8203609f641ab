# Snapshot Retention Thinner

This is an HTTP service for a team whose machines take backups until their storage fills. Each
machine's backup agent reports the full and incremental snapshots that it has taken, and asks for a
*plan*, which says what it may delete and why the rest is kept. The service never touches the
backups itself, and keeps its records in Postgres.

A plan keeps the newest snapshot of each day, week and month that the machine's *policy* asks for. It
also keeps whatever is on *hold*, and every base that a surviving incremental depends on. The admin
is mailed when an agent goes silent, or loses a snapshot that was held.

## Trying it
You need `stet`, Postgres 14 or later, curl 7.82 or later, and Python 3. Run these commands in one
shell, from the top of this project. The first ones start the service with a database of its own,
and have it print its mail instead of sending it.

```sh
export ADMIN_EMAIL=admin@example.com ADMIN_PASSWORD='a long password'
export MAIL_FROM=backups@example.com SMTP=log
stet run &
URL=http://127.0.0.1:8080
until curl -sf $URL/healthz; do sleep 1; done
```

The admin logs in, adds a machine, and makes its agent a key, which is only shown once:

```sh
field() { python3 -c "import json, sys; print(json.load(sys.stdin)['$1'])"; }
TOKEN=$(curl -s $URL/login --json "{\"email\": \"$ADMIN_EMAIL\", \"password\": \"$ADMIN_PASSWORD\"}" | field token)
ID=$(curl -s $URL/machines --oauth2-bearer $TOKEN --json '{"name": "db1", "policy":
  {"daily": 2, "weekly": 1, "monthly": 0, "time_zone": "Europe/Berlin", "max_silence_seconds": 93600}}' | field id)
KEY=$(curl -s $URL/machines/$ID/key --oauth2-bearer $TOKEN -X POST | field key)
```

The agent reports what it has taken, and asks for its plan. An incremental names its `base`.

```sh
curl -s $URL/reports --oauth2-bearer $KEY --json '{"snapshots": [
  {"name": "sat", "taken_at": "2027-01-02T02:00:00Z"},
  {"name": "sun", "taken_at": "2027-01-03T02:00:00Z"},
  {"name": "mon", "taken_at": "2027-01-04T02:00:00Z", "base": "sun"},
  {"name": "tue", "taken_at": "2027-01-05T02:00:00Z", "base": "mon"}]}'
curl -s $URL/plan --oauth2-bearer $KEY
```
```json
{"delete": ["sat"], "keep": [
  {"name": "tue", "reasons": {"daily": "2027-01-05", "weekly": "2027-01-04"}},
  {"name": "mon", "reasons": {"daily": "2027-01-04", "base_of": "tue"}},
  {"name": "sun", "reasons": {"base_of": "mon"}}]}
```

A date is the first day of a bucket that the snapshot is kept for, and `base_of` is a surviving
incremental that builds on it. `delete` has each incremental before its base, so it's safe to stop
partway. **An agent should only delete once all that it has taken has been reported and accepted,**
since the service can't protect the base of an incremental that it hasn't heard of.

Once the agent has deleted a snapshot, it reports that too:

```sh
curl -s $URL/reports --oauth2-bearer $KEY --json '{"deleted": ["sat"]}'
```

When you're done with this and the example of holds below, `kill %1` stops the service. Its data stays
for the next run. To start afresh, remove the database's folder, which it named as it started.

## Policies
A *bucket* is one day, one week from Monday or one month. A policy needs all five of these fields,
and has to keep at least one bucket.

| Field | What it sets |
|-|-|
| `daily`, `weekly`, `monthly` | How many buckets of that kind keep their newest snapshot. Each may be 0 |
| `time_zone` | The zone whose midnight begins a bucket, such as `Europe/Berlin` or `UTC` |
| `max_silence_seconds` | How long the agent may go without a report before the admin is mailed, from 1 second to 100 years |

A bucket only counts if it has a snapshot. So `"daily": 7` means the 7 most recent days that have one,
and not the last 7 on the calendar. The three kinds are counted separately, so one snapshot may stand
for a day, a week and a month.

## Holds
A hold keeps a snapshot, or all that were taken in a span of time, until it's released. Either the
agent or the admin may place one:

```sh
curl -s $URL/holds --oauth2-bearer $KEY --json '{"reason": "being restored", "snapshot": "sun"}'
curl -s $URL/machines/$ID/holds --oauth2-bearer $TOKEN --json '{"reason": "audit",
  "taken_from": "2027-01-01T00:00:00Z", "taken_before": "2027-02-01T00:00:00Z"}'
```

The first of those is answered like this:

```json
{"id": 1, "reason": "being restored", "snapshot": "sun", "by": "agent",
 "placed_at": "2027-01-07T09:30:00.123456Z", "covers": 1, "rescued": []}
```

`covers` counts the snapshots on record that it covers. In a plan, each has the reason `held`, which is
the id of the earliest placed hold that covers it. `rescued` has the names that the new hold took off
the list to delete, newest first. **The agent may already have that list, so check that they're still
there.**

Give a hold an `expires_at`, such as `"2027-01-21T00:00:00Z"`, and it's released at that time, with no
mail. That time is shown with the hold, and can't be changed, so to extend it, place another before
then. Since asking twice gives the same list, **the plan only lets go of an expired hold at the
machine's next report,** new policy, or placed or released hold. So an agent should begin each round
with a report, even `{}`.

## Routes
A caller sends its session's token or its key as a bearer token.

| Route | Who | What it does |
|-|-|-|
| `POST /reports` | Agent | Takes `snapshots` and `deleted`, or `{}` to show that it's alive. It's safe to send again until the next report. After that it needs its first `Idempotency-Key` header, which lasts a day, even if the agent gets a new key. Its refusals are listed below |
| `GET /plan` | Agent | Says what to delete, and why the rest is kept |
| `POST /holds` | Agent | Takes a `reason`, and either `snapshot` or `taken_from`, with an optional `taken_before`. Either kind may have an `expires_at` in the future. It may get 409 `unknown_snapshot` or `too_many_holds`. Sent again, it places another hold, unless it has its first `Idempotency-Key`. It then gets its first answer, or 409 if that was over 1 MiB or the hold has been released or has expired |
| `GET /holds`, `DELETE /holds/:hold` | Agent | Lists the holds that its machine's agent placed, earliest first, or releases one |
| `POST /login`, `/logout`, `/password` | Admin | Logs in with `email` and `password`, logs out, or changes the `password` to a `new_password` |
| `POST /machines`, `GET /machines`, `GET /machines/:id` | Admin | Adds a machine with a `name` and a `policy`, lists the machines or shows one. The list is in order of id, with 100 to a page. Pass its `next` as `?after=` |
| `PUT /machines/:id/policy` | Admin | Replaces the whole policy, and the plan follows at once |
| `GET /machines/:id/plan` | Admin | Shows what the agent would be told |
| `POST /machines/:id/holds`, `GET /machines/:id/holds`, `DELETE /machines/:id/holds/:hold` | Admin | These work as the agent's do, but reach all of the machine's holds |
| `POST /machines/:id/key` | Admin | Makes a key, and revokes the last. Ten minutes after a login, it needs `password` |
| `POST /machines/:id/retire` | Admin | Revokes the key, stops watching for silence and stops its holds from expiring, for good |

## Refused reports
A report is taken whole or not at all. One that's refused with 400 or 409 has a `code`:

| `code` | Status | `field` | Why |
|-|-|-|-|
| `odd_key` | 400 | `idempotency-key` | That header is empty, sent twice or not UTF-8 |
| `unknown_name` | 400 | The one that's unknown | A report has no such field |
| `too_many_entries` | 400 | `snapshots`, or else `deleted` | That list has over 10,000 entries, so split the report |
| `malformed` | 400 | The one at fault, or none if the body as a whole can't be read | Something else can't be read, such as a name or a time |
| `key_reused` | 409 | None | Another request has used its `Idempotency-Key` |
| `taken_and_deleted` | 400 | `snapshots[n]` | The same report deletes it |
| `name_taken` | 409 | `snapshots[n]` | A snapshot with another time or base has its name |
| `bad_time` | 400 | `snapshots[n]` | It's from before 1970, or over an hour ahead |
| `unknown_base` | 409 | `snapshots[n]` | Its base isn't on record, or an older snapshot in the report |
| `older_than_base` | 409 | `snapshots[n]` | It's older than its base |
| `still_needed` | 409 | `deleted[n]` | An incremental that isn't deleted builds on it |
| `too_many_snapshots` | 409 | `snapshots` | The machine would have over 100,000 |

**Other refusals have no `code`,** so go by their status. They include 401 for a missing or revoked
key, 408 for a report that's too slow to arrive, 413 for one of over 16 MiB, and a 5xx when the service
fails or is busy. Nor has a 400 for HTTP that's too broken to be recognized as a report.

NOTES.md has the finer rules.

## Running it for real
`stet release` writes the program to out/. Start `out/main` with these settings in its environment.
It creates its own tables, and several copies can share a database.

| Setting | What it's for |
|-|-|
| `DATABASE_URL` | This is the URL of a Postgres database |
| `ADMIN_EMAIL`, `ADMIN_PASSWORD` | These are the admin's login, and mail goes to that address. The password is only read when the address isn't the current admin's, who is then shut out. So give every copy the same address |
| `SMTP`, `MAIL_FROM` | These are the mail relay's HOST:PORT, and the sender. `SMTP=log` prints mail instead |
| `SMTP_LOGIN` | Set this to user:password@HOST if the relay needs a login |
| `HOST`, `PORT`, `HOSTS` | These are where it listens (127.0.0.1:8080), and the names that it answers to. To serve other machines, put it behind a proxy with TLS and set `STET_BEHIND_PROXY=https` |

### Upgrading from an older build
A build from before holds would list held snapshots for deletion. It won't start once this one has,
but **stop any that's still running before you place a hold.** A build from before `expires_at` refuses
that field, and treats every hold as if it had none. A hold that an older build placed with a time
outside the years 0000 to 9999 still stands, and is shown with that time.

## Known limits
- **A clock that's reset puts each new backup on the list to delete, with no mail.** The backups look
  older than those that are kept, and reporting them ends the silence.
- **An incremental that's dated before its base is refused, so that base isn't protected.** A clock
  that's put back by a few seconds is enough.
- **A report of `{}` ends a silence, so backups can stop with no mail.**
- **A late report with no `Idempotency-Key` can cost a backup.** It can put a lost snapshot back on
  record, in the place of a real one. A late deletion can remove a newer one that has the same name.
- **A hold doesn't stop an agent that already has its list.** The admin is mailed afterward.
- **A machine that's full with one chain can't report the full snapshot that would free it.** Its agent
  has to give up one that's kept.
- **Restoring the database undoes later holds and new keys.** A replaced key works again, and a hold's
  id may be used again.
- **`ADMIN_EMAIL` may have 64 bytes, and no slash.** Otherwise the service doesn't start.
- **Only the log shows that mail can't be sent, and `/healthz` checks neither mail nor the database.**
- **A relay on the same machine that needs no login is never offered TLS,** so it mustn't require that.
- **Agents have no rate limit,** so one can take much of the server's memory. Sixteen plans at once for
  a full machine took 1.7 GB.

## What's proved
`stet prove` shows that everything in this section is true for every input. The proofs cover what the
code decides and what it asks the database for, but **not what a SQL statement does.** They trust
Stet's libraries for keys, sessions, jobs and mail, and its copy of the tz database. Whatever they
leave out is under "What's only tested".

**Plans,** for any snapshots, policy and holds:
- The newest snapshot of each bucket that the policy keeps isn't on the list to delete, and nor is
  the machine's latest snapshot. The buckets that it keeps are those with the most recent snapshots,
  which are the latest by date unless clocks went back past midnight.
- No snapshot that a hold covers is on that list, and its `held` is the first hold that covers it.
  One more hold never puts a snapshot on that list, and holds don't change what a bucket keeps.
- No base of a surviving incremental is on that list, directly or through a chain. Wherever in the
  list an agent stops, nothing that's left has lost its base.
- Each snapshot is on exactly one of the two lists, and both have the newest first. Each one that's
  kept has a reason, and every reason is true.
- A snapshot's buckets are the day, the week from Monday and the month of its date in the policy's
  time zone.
- The same snapshots, policy and holds give the same plan, whatever the time.
- This is the plan that the agent is given.

**Holds:**
- One on a name covers just the snapshot with that name and the time that it had on record. One on a
  span covers just those taken at or after its start and before its end.
- The snapshots that a hold is found to rescue are just those that are on the list to delete without
  it, and not with it.
- A hold is only placed if its `expires_at`, if any, is in the future by the database's clock.
- It's only placed if each time that was asked for can be written in RFC 3339, in UTC, and read back.
- Only a report, a new policy, or placing or releasing a hold asks the database to drop expired holds.
  A report always does that before it works out what the holds lost.

**Reports,** whatever was reported before:
- A report is checked against what's on record once its machine is locked, and only what passed is
  saved. Nothing else changes a machine's snapshots.
- It passes that check if it has none of the faults from `taken_and_deleted` on, under "Refused
  reports". For `too_many_snapshots`, the proof counts a new snapshot each time that it's listed.
- If it passes, all that it lists as taken is recorded and nothing else is added. Once its deletions
  are made, the machine is within its limit, every incremental still has its base, and the record can
  be read back.
- Of snapshots with the same time, the one that was saved last counts as the newest.

**Callers,** for every route:
- An agent only reaches its own machine, and only with a key that hasn't been revoked.
- An agent's request asks to list, place or release holds as the agent, and never as the admin.
- Holds are only changed once a machine has been locked. For an agent's request, that's its own.
- A key is only saved as its machine's only one, and if that machine has been locked and found to be
  in use.
- Retiring a machine revokes its keys. Both that and replacing a key revoke before they lock the
  machine, which is the order that avoids a deadlock with a report.

**Mail:**
- When a silence is noticed, a mail is queued. The check for one that's about to end queues a mail
  just if the machine's watch is past due.
- A report that deletes held snapshots queues a mail, and one that deletes none doesn't. The count for
  each hold is worked out correctly.
- A mail is addressed to `ADMIN_EMAIL`, and doesn't count as sent until the relay has taken it.

## What's checked at run time
The database refuses, whichever route or job sends it:
- An incremental that has no base, is older than its base or is saved before it, a second snapshot
  with the same name, and any change to a snapshot.
- A machine in use that isn't watched, unless its deadline has passed, or that's watched for any
  other time. A watch can't end before it's due.
- A report or a new policy for a retired machine, and bringing one back.
- A hold whose span is empty, that has both a name and an end, or that expires no later than it's
  placed, and any change to a hold.

Each time that snapshots are read, the server checks that their names are unique and that no base is
newer than what builds on it.

## What's only tested
`stet test --scripts` tries everything in this section, but none of it is proved.

**The database and JSON:**
- The right rows are read, locked, saved and deleted, and are read in the order that they were saved.
- Requests are read from JSON, and answers are written to it, correctly.
- Writes for a machine don't deadlock, and a large report stays quick whatever else is in the database.

**Plans:**
- The admin is shown the same plan as the agent.
- Time zones have the right offsets.

**Holds:**
- A hold is saved with the name, span and `expires_at` that were asked for. Its answer has the right
  names in `rescued`, and the right count in `covers`.
- The right requests for a hold are refused, including those over the limit of 100.
- A hold stands until its `expires_at` and no longer, and one without that never ends by itself. The
  holds that are dropped are just those that have expired, and until then the list stays the same.
- A retired machine's holds don't change, and no longer expire.

**Reports:**
- A report's deletions are made.
- A refused report gets the right error and `code`.
- A report or a hold that's sent again with its `Idempotency-Key` isn't carried out twice, under any of
  its machine's keys.

**Callers:**
- Signing in works, and only the current admin's latest password and sessions do, whatever the address
  has been.
- A new key replaces the one that the machine had. A revoked key is refused, however busy its agent is.
- An agent can't release the admin's holds. No reply tells it what reason the admin gave for one, or
  tells an outsider what an agent has reported.
- When the admin changes a machine's holds, it's that machine that is locked.

**Mail:**
- A machine in use stays watched until its silence is noticed, and every silence is noticed. A report,
  a new policy and retiring each check for one first, and a hold doesn't end one.
- Each silence is mailed just once, and a mail says what it should.
- A queued mail is tried until it's sent, even after an outage or a refusal.

The tests include plain models of the plan, of keys and silence, of expiry and of the admin's account,
races, crashes and outages, scenes that are played with and without a secret or a new key, and two
real copies of the server with 64 agents at once and a machine at its limits of snapshots and holds.
