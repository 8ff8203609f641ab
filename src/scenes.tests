// What the scenes share. A scene runs the real server beside an empty database, on a simulated
// network and a clock that starts on Monday 2027-03-01, just after 09:00 UTC.
import json
import sql
import tasks
import time
import server/db
import server/scenarios { Reply, TestClient, anonymous, as_user, checkpoint }
import server/test_db
import ./access { Holder }
import ./database
import ./main
import ./names { Name }
import ./policy { Policy }
import ./reports { Report, Taken }
import ./retention { Plan }

pub const admin_email: Str = "admin@example.com"
pub const admin_password: Str = "a long password"

pub fn with_server(scene: fn()) {
  settings: [Str] = [
    "ADMIN_EMAIL={admin_email}",
    "ADMIN_PASSWORD={admin_password}",
    "MAIL_FROM=backups@example.com",
    "SMTP={scenarios.mail_relay_address("smtp")}",
  ]
  test_db.run(main.main, database.Migrations.steps, settings: settings, scene)
}

pub fn log_in(email: Str, password: Str) -> Reply {
  anonymous().post("/login", json.object().put("email", email).put("password", password).finish())
}

pub fn signed_in_admin() -> TestClient {
  as_user("admin").with_login(log_in(admin_email, admin_password))
}

pub fn two_days() -> Policy {
  Policy { daily: 2, weekly: 0, monthly: 0, time_zone: "UTC", max_silence_seconds: 86_400 }
}

pub fn one_day() -> Policy { Policy { ..two_days(), daily: 1 } }

pub fn allowing(silence: Duration) -> Policy {
  Policy { ..two_days(), max_silence_seconds: silence.seconds() }
}

pub fn post_machine(admin: TestClient, name: Str, wanted: Policy = two_days()) -> Reply {
  admin.post("/machines", json.object().put("name", name).put("policy", wanted).finish())
}

pub data TestMachine { id: Int, agent: TestClient }

pub fn agent_with_key(name: Str, key: Str) -> TestClient {
  as_user(name).with_header("authorization", "Bearer {key}")
}

// Adds a machine, and signs its agent in.
pub fn enroll(admin: TestClient, name: Str, wanted: Policy = two_days()) -> TestMachine {
  id = post_machine(admin, name, wanted).int_at("id")
  TestMachine {
    id,
    agent: agent_with_key(name, admin.post("/machines/{id}/key", "").text_at("key")),
  }
}

// Has the admin replace the machine's key, and signs its agent in with the new one.
pub fn TestMachine.with_new_key(self, admin: TestClient) -> TestMachine {
  key = admin.post("/machines/{@id}/key", "").text_at("key")
  TestMachine { id: @id, agent: agent_with_key("agent {@id}", key) }
}

pub fn TestMachine.set_policy(self, admin: TestClient, wanted: Policy) -> Reply {
  admin.put("/machines/{@id}/policy", json.encode(wanted))
}

pub fn taken(name: Name, moment: Str, base: Name? = none) -> Taken {
  Taken { name, taken_at: time.parse(moment) else panic("not a time"), base }
}

pub fn TestMachine.report(
  self,
  take snapshots: List<Taken>,
  take deleted: List<Name> = [],
) -> Reply {
  @agent.post("/reports", json.encode(Report { snapshots, deleted }))
}

// Has the agent post a request with this Idempotency-Key, if any.
pub fn TestMachine.send(self, key: Str?, path: Str, body: Str) -> Reply {
  value = key else return @agent.post(path, body)
  @agent.with_header("idempotency-key", value).post(path, body)
}

pub fn TestMachine.plan(self) -> Plan { json.decode<Plan>(@agent.get("/plan").body) }

pub fn TestMachine.kept(self) -> List<Text> { @plan().keep.map(kept => copy kept.name) }

pub fn TestMachine.to_delete(self) -> Text { @plan().delete.join(" ") }

pub fn TestMachine.reasons_for(self, name: Str) -> Text {
  json.encode(@plan().keep.first_where(kept => kept.name == name)?.reasons)
}

pub fn TestMachine.held_by(self, name: Str) -> Int? {
  @plan().keep.first_where(kept => kept.name == name)?.reasons.held
}

pub fn TestMachine.holds_path(self) -> Text { "/machines/{@id}/holds" }

// The admin or an agent, with the path at which it reaches a machine's holds.
pub data TestHolder { client: TestClient, path: Text }

pub fn TestMachine.holder(self, who: Holder, admin: TestClient) -> TestHolder {
  match who {
    :admin => TestHolder { client: admin, path: @holds_path() }
    :agent => TestHolder { client: @agent, path: "/holds" }
  }
}

pub fn TestMachine.both_holders(self, admin: TestClient) -> [TestHolder; 2] {
  [@holder(:agent, admin), @holder(:admin, admin)]
}

pub fn TestHolder.place(self, body: Str) -> Reply { @client.post(@path, body) }

pub fn TestHolder.release(self, id: Int) -> Reply { @client.delete("{@path}/{id}") }

// Has the admin place a hold, and returns its id.
pub fn TestMachine.hold(self, admin: TestClient, body: Str) -> Int {
  @holder(:admin, admin).place(body).int_at("id")
}

// Returns the id of each hold that the admin is shown, and how many snapshots it covers.
pub fn TestMachine.holds(self, admin: TestClient) -> List<(Int, Int)> {
  ids_and_counts(admin.get(@holds_path()))
}

pub fn TestMachine.hold_ids(self, admin: TestClient) -> List<Int> {
  @holds(admin).map(((id, _)) => id)
}

pub fn ids_and_counts(listed: Reply) -> List<(Int, Int)> {
  List.filled_by(Size(listed.int_at("holds.size")), at => {
    (listed.int_at("holds.{at}.id"), listed.int_at("holds.{at}.covers"))
  })
}

// These two make the body of a request for a hold.
pub fn on_name(name: Str, reason: Str = "audit") -> Text {
  json.object().put("reason", reason).put("snapshot", name).finish()
}

pub fn on_span(from: Str, before: Str? = none, reason: Str = "audit") -> Text {
  body = json.object().put("reason", reason).put("taken_from", from)
  if before is some(end) { body.put("taken_before", end).finish() } else { body.finish() }
}

pub fn from_now(length: Duration) -> Text { time.format(Moment.from_ms(checkpoint().at) + length) }

// Adds a field to the body of a request for a hold. `value` is JSON.
pub fn with_expiry(body: Str, value: Str) -> Text {
  "{body.trim_suffix("}")},\"expires_at\":{value}}"
}

pub fn until(end: Str, body: Str) -> Text { with_expiry(body, json.quote(end)) }

pub fn lasting(length: Duration, body: Str) -> Text { until(from_now(length), body) }

// Runs a scene with the admin and a machine whose plan deletes d, c, b and a, and keeps f and e.
pub fn with_example(scene: fn(TestClient, TestMachine)) {
  with_server(() => {
    admin = signed_in_admin()
    db1 = enroll(admin, "db1")
    _ = db1.report([
      taken("a", "2027-01-01T02:00:00Z"),
      taken("b", "2027-01-02T02:00:00Z", "a"),
      taken("c", "2027-01-03T02:00:00Z"),
      taken("d", "2027-01-04T02:00:00Z"),
      taken("e", "2027-01-04T14:00:00Z"),
      taken("f", "2027-01-05T02:00:00Z", "e"),
    ])

    expect db1.to_delete() == "d c b a"
    scene(admin, db1)
  })
}

// ## The scene's database
// A closure can't use a database that a helper opens, so `run_sql` takes a statement. A test that
// calls the program's own functions with a Tx has to open the database itself.

// Runs a statement in a transaction of its own, which keeps its locks for `open_for`.
pub fn run_sql(statement: sql.Statement, open_for: Duration = 0s) {
  with db.Pool = db.new_pool(), db.Db = test_db.of_scene() {
    db.transaction_no_retry(tx => {
      tx.execute(statement)
      scenarios.wait(open_for)
    })
  }
}

// Runs a statement that takes locks, begins `requests` and frees the locks two seconds later.
pub fn held_up_by_sql<R: Owned>(statement: sql.Statement, requests: concurrent fn() -> R) -> R {
  (_, replies) = tasks.all(
    () => run_sql(statement, open_for: 2_100ms),
    () => {
      scenarios.wait(100ms)
      requests()
    },
  )

  replies
}

// A write waits for its caller's row, and then for its machine's.
pub type Lock = callers | machines

pub fn held_up_by<R: Owned>(lock: Lock, requests: concurrent fn() -> R) -> R {
  match lock {
    :callers => held_up_by_sql("select from st_member, st_key for update", requests)
    :machines => held_up_by_sql("select from machine for update", requests)
  }
}
