// Holds that expire.
import json
import time
import server/scenarios { TestClient, checkpoint }
import ./policy { Policy }
import ./scenes {
  TestMachine, enroll, held_up_by, on_name, on_span, signed_in_admin, taken, two_days, with_server,
}

with scenarios

// Runs a scene with the admin and a machine that has three snapshots to delete, and one to keep.
fn with_machine(scene: fn(TestClient, TestMachine)) {
  with_server(() => {
    admin = signed_in_admin()
    db1 = enroll(admin, "db1", Policy { ..two_days(), daily: 1 })
    _ = db1.report([
      taken("a", "2027-01-01T02:00:00Z"),
      taken("b", "2027-01-02T02:00:00Z", "a"),
      taken("c", "2027-01-03T02:00:00Z"),
      taken("d", "2027-01-04T02:00:00Z"),
    ])

    expect db1.to_delete() == "c b a"
    scene(admin, db1)
  })
}

fn from_now(length: Duration) -> Text { time.format(Moment.from_ms(checkpoint().at) + length) }

// Adds a field to the body of a request for a hold. `value` is JSON.
fn with_expiry(body: Str, value: Str) -> Text { "{body.trim_suffix("}")},\"expires_at\":{value}}" }

fn until(end: Str, body: Str) -> Text { with_expiry(body, json.quote(end)) }

fn lasting(length: Duration, body: Str) -> Text { until(from_now(length), body) }

test "a hold shows when it expires, and can be released before then" {
  with_machine((admin, db1) => {
    (path, end) = (db1.holds_path(), from_now(1h))
    placed = admin.post(path, until(end, on_name("b")))
    expect placed.status() == 201 and placed.text_at("expires_at") == end
    expect placed.int_at("covers") == 1 and placed.json_at("rescued") == `["b","a"]`
    expect db1.report([]).status() == 204 and db1.to_delete() == "c"
    expect admin.get(path).json_at("holds.0")
      == placed.body.trim().replace(`,"rescued":["b","a"]`, "")

    expect admin.delete("{path}/{placed.int_at("id")}").status() == 204
    expect db1.to_delete() == "c b a"
  })
}

test "a hold may expire at any time in the future, and null means never" {
  with_machine((admin, db1) => {
    for at, (sent, shown) in [
      ("2099-01-01T03:00:00.000001+01:00", "2099-01-01T02:00:00.000001Z"),
      ("9999-12-31T23:59:59.999999-23:59", "+010000-01-01T23:58:59.999999Z"),
    ] {
      placed = db1.agent.post("/holds", until(sent, on_span("2027-01-01T00:00:00Z")))
      expect placed.text_at("expires_at") == shown
      expect db1.agent.get("/holds").text_at("holds.{at}.expires_at") == shown
    }

    endless = admin.post(db1.holds_path(), with_expiry(on_name("c"), "null"))
    expect endless.status() == 201 and not endless.contains("expires_at")
    expect not admin.get(db1.holds_path()).json_at("holds.2").contains("expires_at")
  })
}

test "an expiry has to be a date and time in the future" {
  with_machine((admin, db1) => {
    for (caller, path) in [(copy db1.agent, Text("/holds")), (copy admin, db1.holds_path())] {
      for body in [
        lasting(0s - 1m, on_name("b")),
        lasting(0s, on_span("2027-01-01T00:00:00Z")),
        until("0000-01-01T00:00:00+23:59", on_name("b")),
        until("2099-01-01", on_name("b")),
        until("2099-01-01T00:00:00", on_name("b")),
        with_expiry(on_name("b"), "3600"),
      ] {
        refused = caller.post(path, body)
        expect refused.status() == 400 and refused.text_at("field") == "expires_at"
      }

      // This one's time passes while it waits for its machine.
      late = lasting(1s, on_name("b"))
      expect held_up_by(:machines, () => caller.post(path, late)).text_at("field") == "expires_at"
    }

    expect db1.holds(admin) == [] and db1.to_delete() == "c b a"
  })
}
