// Requests that an agent sends again with their Idempotency-Key, after its own key was replaced.
import server/scenarios
import ./policy { Policy }
import ./scenes { TestMachine, enroll, on_name, signed_in_admin, taken, two_days, with_server }

with scenarios

fn one_day() -> Policy { Policy { ..two_days(), daily: 1 } }

fn TestMachine.send(self, key: Str, path: Str, body: Str) -> scenarios.Reply {
  @agent.with_header("idempotency-key", key).post(path, body)
}

const report_of_b: Str = `{"snapshots":[{"name":"b","taken_at":"2027-01-02T02:00:00Z"}]}`

test "a report that's repeated under a new key doesn't bring a lost snapshot back" {
  with_server(() => {
    admin = signed_in_admin()
    db1 = enroll(admin, "db1", one_day())
    _ = db1.report([taken("a", "2027-01-01T02:00:00Z")])
    expect db1.send("r1", "/reports", report_of_b).status() == 204
    expect db1.report([], ["b"]).status() == 204

    renewed = db1.with_new_key(admin)
    expect renewed.send("r1", "/reports", report_of_b).status() == 204
    expect renewed.kept() == ["a"] and renewed.to_delete() == ""
    reused = renewed.send("r1", "/reports", `{"deleted":["a"]}`)
    expect reused.status() == 409 and reused.text_at("code") == "key_reused"
    expect renewed.kept() == ["a"] and renewed.to_delete() == ""
  })
}

test "a hold that's repeated two keys later gets its first answer, and never another machine's" {
  with_server(() => {
    admin = signed_in_admin()
    (db1, db2) = (enroll(admin, "db1", one_day()), enroll(admin, "db2", one_day()))
    for machine in [db1, db2] {
      _ = machine.report([taken("a", "2027-01-01T02:00:00Z"), taken("b", "2027-01-02T02:00:00Z")])
    }

    first = db1.send("h1", "/holds", on_name("a"))
    expect first.status() == 201 and first.json_at("rescued") == `["a"]`
    second_key = db1.with_new_key(admin)
    again = db1.with_new_key(admin).send("h1", "/holds", on_name("a"))
    expect again.status() == 201 and again.body == first.body
    for revoked in [db1, second_key] {
      expect revoked.send("h1", "/holds", on_name("a")).status() == 401
    }

    other = db2.send("h1", "/holds", on_name("a"))
    expect other.status() == 201 and other.int_at("id") != first.int_at("id")
    expect db1.holds(admin) == [(first.int_at("id"), 1)]
    expect db2.holds(admin) == [(other.int_at("id"), 1)]
  })
}
