# Snapshot Retention Thinner

An HTTP service on Postgres that tells backup agents which snapshots they may delete. It keeps the
newest snapshot of each day, week and month that a machine's policy asks for, and every base that
those depend on. It mails the admin when an agent goes silent.

## Running it
Build it with `stet release`, which writes it to out/, and start out/main with these settings. It
creates its own tables, and several copies can share a database.

| Setting | |
|-|-|
| `DATABASE_URL` | A Postgres URL |
| `ADMIN_EMAIL`, `ADMIN_PASSWORD` | The admin's login, and where alerts go. The password is only read when the address is new |
| `SMTP`, `MAIL_FROM` | The mail relay's HOST:PORT, and the sender. `SMTP=log` prints mail instead, for trying it out |
| `SMTP_LOGIN` | user:password@HOST, if the relay needs one |
| `HOST`, `PORT`, `HOSTS` | Where it listens (127.0.0.1:8080), and the names that it answers to. To serve other machines, put it behind a proxy with TLS and set `STET_BEHIND_PROXY=https` |

The admin adds a machine, and makes its agent a key, which is shown once:

```sh
field() { python3 -c "import json, sys; print(json.load(sys.stdin)['$1'])"; }
URL=http://127.0.0.1:8080
TOKEN=$(curl -s $URL/login --json "{\"email\": \"$ADMIN_EMAIL\", \"password\": \"$ADMIN_PASSWORD\"}" | field token)
ID=$(curl -s $URL/machines --oauth2-bearer $TOKEN --json '{"name": "db1", "policy":
  {"daily": 2, "weekly": 1, "monthly": 0, "time_zone": "Europe/Berlin", "max_silence_seconds": 93600}}' | field id)
KEY=$(curl -s $URL/machines/$ID/key --oauth2-bearer $TOKEN -X POST | field key)
```

The agent reports what it has taken, asks for its plan, and reports what it then deleted:

```sh
curl -s $URL/reports --oauth2-bearer $KEY --json '{"snapshots": [
  {"name": "sat", "taken_at": "2027-01-02T02:00:00Z"},
  {"name": "sun", "taken_at": "2027-01-03T02:00:00Z"},
  {"name": "mon", "taken_at": "2027-01-04T02:00:00Z", "base": "sun"},
  {"name": "tue", "taken_at": "2027-01-05T02:00:00Z", "base": "mon"}]}'
curl -s $URL/plan --oauth2-bearer $KEY
curl -s $URL/reports --oauth2-bearer $KEY --json '{"deleted": ["sat"]}'
```
```json
{"delete": ["sat"], "keep": [
  {"name": "tue", "reasons": {"daily": "2027-01-05", "weekly": "2027-01-04"}},
  {"name": "mon", "reasons": {"daily": "2027-01-04", "base_of": "tue"}},
  {"name": "sun", "reasons": {"base_of": "mon"}}]}
```

A date is the first day of a bucket that the snapshot is kept for, and `base_of` is a surviving
incremental that builds on it. `delete` has each incremental before its base, so it's safe to stop
partway. **An agent should only delete once all that it has taken has been reported and accepted,**
since the service can't protect the base of an incremental that it hasn't heard of.

| Route | Who | |
|-|-|-|
| `POST /reports` | Agent | Takes `snapshots` and `deleted`, or `{}` to show that it's alive. It's safe to send again. A refusal has a `code`, and the `field` at fault |
| `GET /plan` | Agent | What to delete, and why the rest is kept |
| `POST /login`, `/logout`, `/password` | Admin | The last takes `password` and `new_password` |
| `POST /machines`, `GET /machines`, `GET /machines/:id` | Admin | The list has 100 to a page. Pass its `next` as `?after=` |
| `PUT /machines/:id/policy` | Admin | Replaces the whole policy |
| `GET /machines/:id/plan` | Admin | What the agent would be told |
| `POST /machines/:id/key` | Admin | Makes a key, and revokes the last. Ten minutes after a login, it needs `password` |
| `POST /machines/:id/retire` | Admin | Revokes the key and stops watching for silence, for good |

NOTES.md has the open questions, and the finer rules.

## What's proved, and what's tested
**Proved,** of the function that makes a plan, for any snapshots and policy:
- The newest snapshot of each bucket that the policy keeps isn't on the list to delete, and nor is
  the machine's latest snapshot.
- No base of a surviving incremental is on that list, directly or through a chain.
- Each snapshot is on exactly one of the two lists. Each one that's kept has a reason, and every
  reason is true.
- A snapshot's buckets are the day, the week from Monday and the month of its date in the policy's
  time zone. Looking up that zone and its offsets, in a built-in copy of the tz database, is only
  tested.

That function can't read the clock or anything else, which the compiler checks, so the same snapshots
and policy give the same plan.

**Checked at run time:** each time that snapshots are read, that they're in order of time, with
unique names and no loop. The database refuses to hold an incremental without its base.

**Only tested:** checking, saving and reading back reports and policies; the order of the lists, and
of snapshots with the same time; keys, retirement and keeping agents apart; and the mail about
silence. The tests include a plain model of the plan, races, crashes and outages, and two real
copies of the server with 64 agents at once and a machine at its limit.
