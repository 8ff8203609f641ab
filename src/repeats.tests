// Requests that an agent sends again with their Idempotency-Key.
import tasks
import server/scenarios { checkpoint, move_clock }
import ./mailbox { distinct_mails, mails_settle_at }
import ./scenes {
  TestMachine, allowing, enroll, lasting, on_name, on_span, one_day, post_machine, signed_in_admin,
  taken, with_example, with_server,
}

with scenarios

test "a report that's sent again after a later one only changes nothing if it has its first key" {
  has_key = each(true, false)
  with_server(() => {
    db1 = enroll(signed_in_admin(), "db1")
    body = `{"snapshots":[{"name":"a","taken_at":"2027-02-28T01:00:00Z"},{"name":"lost","taken_at":"2027-02-28T02:00:00Z"}]}`
    key: Str? = if has_key { "r1" } else { none }
    expect db1.send(key, "/reports", body).status() == 204
    expect db1.report([], ["lost"]).status() == 204
    expect db1.send(key, "/reports", body).status() == 204
    expect db1.kept() == [if has_key { "a" } else { "lost" }]
  })
}

test "a late report that loses a held snapshot gets both mails" {
  with_server(() => {
    since = checkpoint()
    db1 = enroll(signed_in_admin(), "db1", allowing(1h))
    _ = db1.report([taken("a", "2027-01-01T02:00:00Z")])
    _ = db1.agent.post("/holds", on_name("a"))
    move_clock(1h)
    for _ in 0..2 {
      expect db1.send("late", "/reports", `{"deleted":["a"]}`).status() == 204
    }

    expect mails_settle_at(since, 2) and distinct_mails(since).size == 2
  })
}

test "a hold that's sent again with its key gets its first answer, and never another caller's" {
  with_example((admin, db1) => {
    db2 = enroll(admin, "db2")
    body = on_span("2027-01-01T00:00:00Z")
    first = db1.send("h1", "/holds", body)
    expect first.json_at("rescued") == `["d","c","b","a"]`
    expect db1.send("h1", "/holds", body).body == first.body
    expect db1.holds(admin) == [(first.int_at("id"), 6)]

    other = db2.send("h1", "/holds", body)
    expect other.json_at("rescued") == "[]" and db2.holds(admin) == [(other.int_at("id"), 0)]

    // The caller mustn't be told that a hold stands once it has been released.
    _ = db1.agent.delete("/holds/{first.int_at("id")}")
    expect db1.send("h1", "/holds", body).status() == 409 and db1.holds(admin) == []
  })
}

test "a hold that's sent again with its key isn't said to stand once it has expired" {
  with_example((admin, db1) => {
    body = lasting(5s, on_name("b"))
    first = db1.send("h1", "/holds", body)
    expect first.status() == 201 and db1.send("h1", "/holds", body).body == first.body
    scenarios.wait(6s)
    expect db1.send("h1", "/holds", body).status() == 409 and db1.holds(admin) == []
  })
}

test "a hold that's sent again after its expiry gets 409, though retiring its machine kept it" {
  with_server(() => {
    admin = signed_in_admin()
    db1 = enroll(admin, "db1", one_day())
    _ = db1.report([taken("a", "2027-01-01T02:00:00Z"), taken("b", "2027-01-02T02:00:00Z")])
    (keyed, body) = (admin.with_header("idempotency-key", "h1"), lasting(5s, on_name("a")))
    first = keyed.post(db1.holds_path(), body)
    expect first.status() == 201 and admin.post("/machines/{db1.id}/retire", "").status() == 204
    again = keyed.post(db1.holds_path(), body)
    expect again.status() == 201 and again.body == first.body

    scenarios.wait(6s)
    late = keyed.post(db1.holds_path(), body)
    expect late.status() == 409 and late.text_at("code") == "already_done"
    expect db1.hold_ids(admin) == [first.int_at("id")]
    plan = admin.get("/machines/{db1.id}/plan")
    expect plan.text_at("keep.1.name") == "a"
    expect plan.int_at("keep.1.reasons.held") == first.int_at("id")
  })
}

test "a hold whose answer was over 1 MiB gets 409 when it's sent again, and is placed once" {
  set_time_limit(120s)
  with_server(() => {
    admin = signed_in_admin()
    db1 = enroll(admin, "db1", one_day())
    _ = db1.report([taken("b", "2027-01-02T02:00:00Z")])
    _ = db1.report(List.filled_by(5_000, at => taken(at.zero_pad(255), "2027-01-01T02:00:00Z")))
    body = on_span("2027-01-01T00:00:00Z")
    first = db1.send("h1", "/holds", body)
    expect first.status() == 201 and first.int_at("covers") == 5_001
    expect first.int_at("rescued.size") == 5_000

    again = db1.send("h1", "/holds", body)
    expect again.status() == 409 and again.text_at("code") == "already_done"
    expect db1.hold_ids(admin) == [first.int_at("id")]
  })
}

test "a hold that was answered stands, and one that's sent again is placed once, whatever fails" {
  set_time_limit(5m)
  with_example((admin, db1) => {
    reply = simulate(() => db1.send("h1", "/holds", on_name("b")))
    expect reply.end is not :status(201) or db1.to_delete() == "d c"

    again = db1.send("h1", "/holds", on_name("b"))
    expect again.json_at("rescued") == `["b","a"]`
    expect db1.holds(admin) == [(again.int_at("id"), 1)] and db1.to_delete() == "d c"
  })
}

// ## Under a new key

const report_of_b: Str = `{"snapshots":[{"name":"b","taken_at":"2027-01-02T02:00:00Z"}]}`

test "a report that's repeated under a new key doesn't bring a lost snapshot back" {
  with_server(() => {
    admin = signed_in_admin()
    db1 = enroll(admin, "db1", one_day())
    _ = db1.report([taken("a", "2027-01-01T02:00:00Z")])
    expect db1.send("r1", "/reports", report_of_b).status() == 204
    expect db1.report([], ["b"]).status() == 204

    renewed = db1.with_new_key(admin)
    expect renewed.send("r1", "/reports", report_of_b).status() == 204
    expect renewed.kept() == ["a"] and renewed.to_delete() == ""
    reused = renewed.send("r1", "/reports", `{"deleted":["a"]}`)
    expect reused.status() == 409 and reused.text_at("code") == "key_reused"
    expect renewed.kept() == ["a"] and renewed.to_delete() == ""
  })
}

test "a hold that's repeated two keys later gets its first answer, and never another machine's" {
  with_server(() => {
    admin = signed_in_admin()
    (db1, db2) = (enroll(admin, "db1", one_day()), enroll(admin, "db2", one_day()))
    for machine in [db1, db2] {
      _ = machine.report([taken("a", "2027-01-01T02:00:00Z"), taken("b", "2027-01-02T02:00:00Z")])
    }

    first = db1.send("h1", "/holds", on_name("a"))
    expect first.status() == 201 and first.json_at("rescued") == `["a"]`
    second_key = db1.with_new_key(admin)
    again = db1.with_new_key(admin).send("h1", "/holds", on_name("a"))
    expect again.status() == 201 and again.body == first.body
    for revoked in [db1, second_key] {
      expect revoked.send("h1", "/holds", on_name("a")).status() == 401
    }

    other = db2.send("h1", "/holds", on_name("a"))
    expect other.status() == 201 and other.int_at("id") != first.int_at("id")
    expect db1.holds(admin) == [(first.int_at("id"), 1)]
    expect db2.holds(admin) == [(other.int_at("id"), 1)]
  })
}

test "a key that a former admin made hands its repeats on too" {
  with_server(() => {
    db1 = enroll(signed_in_admin(), "db1")
    body = on_span("2027-01-01T00:00:00Z")
    first = db1.send("h1", "/holds", body)
    scenarios.start(["ADMIN_EMAIL=next@example.com"])
    next =
      scenarios.as_user("next").with_login(scenes.log_in("next@example.com", scenes.admin_password))
    expect db1.with_new_key(next).send("h1", "/holds", body).body == first.body
    expect first.status() == 201 and db1.report([]).status() == 401
  })
}

test "a repeat isn't carried out again if it, or its first try, races a new key" {
  with_server(() => {
    admin = signed_in_admin()
    db1 = enroll(admin, "db1", one_day())
    _ = db1.report([taken("a", "2027-01-01T02:00:00Z")])
    (first, again) = simulate(only: [], () => {
      tasks.all(
        () => db1.send("h1", "/holds", on_name("a")),
        () => db1.with_new_key(admin).send("h1", "/holds", on_name("a")),
      )
    })

    expect again.status() == 201 and db1.holds(admin) == [(again.int_at("id"), 1)]
    expect first.status() == 401 or first.body == again.body
  })
}

test "keys that are asked for at once share their repeats, even a machine's first" {
  set_time_limit(5m)
  has_key = each(true, false)
  with_server(() => {
    admin = signed_in_admin()
    db1 = TestMachine { id: post_machine(admin, "db1").int_at("id"), agent: scenarios.anonymous() }
    if has_key { _ = db1.with_new_key(admin) }
    body = on_span("2027-01-01T00:00:00Z")
    _ = simulate(only: [:slow], () => {
      tasks.map_index(2, _ => {
        // A transaction that stalls is rolled back, and its caller is told to try again.
        var issued = admin.post("/machines/{db1.id}/key", "")
        while issued.status() == 503 { issued = admin.post("/machines/{db1.id}/key", "") }
        agent = scenes.agent_with_key("db1", issued.text_at("key"))
        TestMachine { id: db1.id, agent }.send("h1", "/holds", body)
      })
    })

    last = db1.with_new_key(admin).send("h1", "/holds", body)
    expect db1.holds(admin) == [(last.int_at("id"), 0)]
  })
}

// ## Whatever is sent
// Twin machines are sent the same requests, but only one of them ever gets a new key.

type Request = report_b | lose_b | hold_a | hold_b
type Label = one | other
type Step = send(Request, Label) | replace_key | crash | wait_half_a_day
type Steps = List<Step> where it.size <= 6

// Returns the answer, without what differs between twins.
fn TestMachine.answer_to(self, request: Request, label: Label) -> Text {
  reply = match request {
    :report_b => @send("{label}", "/reports", report_of_b)
    :lose_b => @send("{label}", "/reports", `{"deleted":["b"]}`)
    :hold_a => @send("{label}", "/holds", on_name("a"))
    :hold_b => @send("{label}", "/holds", on_name("b"))
  }

  if reply.status() == 201 { reply.json_at("rescued") } else { "{reply.status()} {reply.body}" }
}

fn compare_twins(steps: [Step]) {
  with_server(() => {
    admin = signed_in_admin()
    steady = enroll(admin, "steady", one_day())
    var renewed = enroll(admin, "renewed", one_day())
    for twin in [steady, renewed] { _ = twin.report([taken("a", "2027-01-01T02:00:00Z")]) }

    for step in steps {
      match step {
        :send(request, label) => {
          expect renewed.answer_to(request, label) == steady.answer_to(request, label)
        }
        :replace_key => renewed = renewed.with_new_key(signed_in_admin())
        :crash => {
          scenarios.kill()
          scenarios.start([])
        }
        :wait_half_a_day => move_clock(12h + 1m)
      }

      expect renewed.kept() == steady.kept() and renewed.to_delete() == steady.to_delete()
      expect renewed.holds(admin).size == steady.holds(admin).size
    }
  })
}

test "a new key changes no answer, and nothing that's saved" (steps: Steps) {
  set_time_limit(5m)
  compare_twins(steps + [Step.replace_key] + steps)
}

test "a new key neither ends nor extends an Idempotency-Key's day" {
  half_a_day: List<Step> = [:wait_half_a_day, :replace_key, :crash, :send(:hold_a, :one)]
  compare_twins([Step.send(:hold_a, :one)] + half_a_day + half_a_day)
}
