# Snapshot Retention Thinner

An HTTP service on Postgres that tells backup agents which snapshots they may delete. It keeps the
newest snapshot of each day, week and month that a machine's policy asks for, and every base that
those depend on. It mails the admin when an agent goes silent.

## Running it
Build it with `stet release`, which writes it to out/, and start out/main with these settings. It
creates its own tables, and several copies can share a database.

| Setting | |
|-|-|
| `DATABASE_URL` | A Postgres URL |
| `ADMIN_EMAIL`, `ADMIN_PASSWORD` | The admin's login, and where alerts go. The password is only read when the address is new |
| `SMTP`, `MAIL_FROM` | The mail relay's HOST:PORT, and the sender. `SMTP=log` prints mail instead, for trying it out |
| `SMTP_LOGIN` | user:password@HOST, if the relay needs one |
| `HOST`, `PORT`, `HOSTS` | Where it listens (127.0.0.1:8080), and the names that it answers to. To serve other machines, put it behind a proxy with TLS and set `STET_BEHIND_PROXY=https` |

The admin adds a machine, and makes its agent a key, which is shown once:

```sh
field() { python3 -c "import json, sys; print(json.load(sys.stdin)['$1'])"; }
URL=http://127.0.0.1:8080
TOKEN=$(curl -s $URL/login --json "{\"email\": \"$ADMIN_EMAIL\", \"password\": \"$ADMIN_PASSWORD\"}" | field token)
ID=$(curl -s $URL/machines --oauth2-bearer $TOKEN --json '{"name": "db1", "policy":
  {"daily": 2, "weekly": 1, "monthly": 0, "time_zone": "Europe/Berlin", "max_silence_seconds": 93600}}' | field id)
KEY=$(curl -s $URL/machines/$ID/key --oauth2-bearer $TOKEN -X POST | field key)
```

The agent reports what it has taken, asks for its plan, and reports what it then deleted:

```sh
curl -s $URL/reports --oauth2-bearer $KEY --json '{"snapshots": [
  {"name": "sat", "taken_at": "2027-01-02T02:00:00Z"},
  {"name": "sun", "taken_at": "2027-01-03T02:00:00Z"},
  {"name": "mon", "taken_at": "2027-01-04T02:00:00Z", "base": "sun"},
  {"name": "tue", "taken_at": "2027-01-05T02:00:00Z", "base": "mon"}]}'
curl -s $URL/plan --oauth2-bearer $KEY
curl -s $URL/reports --oauth2-bearer $KEY --json '{"deleted": ["sat"]}'
```
```json
{"delete": ["sat"], "keep": [
  {"name": "tue", "reasons": {"daily": "2027-01-05", "weekly": "2027-01-04"}},
  {"name": "mon", "reasons": {"daily": "2027-01-04", "base_of": "tue"}},
  {"name": "sun", "reasons": {"base_of": "mon"}}]}
```

A date is the first day of a bucket that the snapshot is kept for, and `base_of` is a surviving
incremental that builds on it. `delete` has each incremental before its base, so it's safe to stop
partway. **An agent should only delete once all that it has taken has been reported and accepted,**
since the service can't protect the base of an incremental that it hasn't heard of.

| Route | Who | |
|-|-|-|
| `POST /reports` | Agent | Takes `snapshots` and `deleted`, or `{}` to show that it's alive. It's safe to send again until the next report. After that it needs its first `Idempotency-Key` header, which lasts a day. A refusal has a `code`, and the `field` at fault |
| `GET /plan` | Agent | What to delete, and why the rest is kept |
| `POST /login`, `/logout`, `/password` | Admin | The last takes `password` and `new_password` |
| `POST /machines`, `GET /machines`, `GET /machines/:id` | Admin | The list has 100 to a page. Pass its `next` as `?after=` |
| `PUT /machines/:id/policy` | Admin | Replaces the whole policy |
| `GET /machines/:id/plan` | Admin | What the agent would be told |
| `POST /machines/:id/key` | Admin | Makes a key, and revokes the last. Ten minutes after a login, it needs `password` |
| `POST /machines/:id/retire` | Admin | Revokes the key and stops watching for silence, for good |

NOTES.md has the open questions, and the finer rules.

## What's proved, and what's tested
### Proved
**Of a plan,** for any snapshots and policy:
- The newest snapshot of each bucket that the policy keeps isn't on the list to delete, and nor is
  the machine's latest snapshot. The buckets that it keeps are those with the most recent snapshots,
  which are the latest by date unless clocks went back past midnight.
- No base of a surviving incremental is on that list, directly or through a chain. Wherever in the
  list an agent stops, nothing that's left has lost its base.
- Each snapshot is on exactly one of the two lists, and both have the newest first. Each one that's
  kept has a reason, and every reason is true.
- A snapshot's buckets are the day, the week from Monday and the month of its date in the policy's
  time zone.

The function that makes a plan can't read the clock or anything else, which the compiler checks, so
the same snapshots and policy give the same plan.

**Of a report,** for any record that earlier reports have made:
- If it's accepted, every incremental still has its base, and the record reads back as a history. Of
  snapshots with the same time, the one that was saved last counts as the newest.
- All that it lists as taken is recorded, nothing else is added, and the machine stays within its
  limit.
- It passes the check if it keeps the rules in NOTES.md. Near the limit, that counts a new snapshot
  twice if it's listed twice.
- Its handler asks for the machine's lock, reads the record, checks the report against that and the
  clock, and saves just what passed. No other code writes snapshots.

**Of callers,** for every route:
- Unless a request is the admin's, it only asks for the rows of the machine that its key belongs to,
  and only once the key has been looked up and found to be live.
- A key is only made after its machine's other keys have been revoked, and a machine has been locked
  and found to be in use. That it's the same machine is only tested. Retiring one revokes its keys.
- Replacing a key and retiring a machine revoke its keys before they ask for its row.

**Of silence:** the step that ends an overdue machine's watch also queues a mail. That mail is
addressed to `ADMIN_EMAIL`, and its job doesn't succeed until the relay has taken it. That the job is
never given up is only tested.

**Where the proofs stop:** they know which functions are called, and with what, but not what a SQL
statement does. So they take on trust that a machine's rows are the ones that its statements select,
lock, add and delete, in the order that they were saved. They also trust Stet's libraries for keys,
sessions, jobs and mail, and its copy of the tz database.

### Checked at run time
The database refuses, whichever route or job sends it:
- An incremental that has no base, is older than its base or is saved before it, a second snapshot
  with the same name, and any change to a snapshot.
- A machine in use that isn't watched, unless its deadline has passed, or that's watched for any
  other time. A watch can't end before it's due.
- A report or a new policy for a retired machine, and bringing one back.

Each time that snapshots are read, the server checks that their names are unique and that no base is
newer than what builds on it.

### Only tested
- What the SQL statements do, reading and writing JSON, and which error a refused report gets.
- Time zones' offsets.
- That writes for a machine don't deadlock, that a busy agent can be shut out, and that a large
  report stays quick whatever else is in the database.
- Signing in, that a revoked key is refused, and that no reply tells an outsider what an agent has
  reported.
- That the watcher runs that step, and nothing else ends the watch of a machine in use. That each
  silence is mailed just once, and that a mail is retried after an outage or a refusal.

The tests include plain models of the plan and of keys and silence, races, crashes and outages, a
scene that's played with and without a secret, and two real copies of the server with 64 agents at
once and a machine at its limit.
