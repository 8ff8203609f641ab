import json
import server/scenarios { Reply }
import ./reports { Report }
import ./scenes { TestMachine, enroll, one_day, signed_in_admin, taken, with_server }

with scenarios

// Returns a refusal's status and code, and its field if it has one.
fn refusal_in(reply: Reply) -> Text {
  body = json.parse(reply.body) catch _ { panic("a refusal is JSON") }
  named = ["code", "field"].filter_map(name => body.at(name).as_text())
  "{reply.status()} {named.join(" ")}"
}

fn listing(count: Size, item: fn(Int) -> Text) -> Text {
  "[{List.filled_by(count, item).join(",")}]"
}

fn full_snapshots(count: Size) -> Text {
  listing(
    count,
    at => json.object().put("name", "s{at}").put("taken_at", "2027-01-01T02:00:00Z").finish(),
  )
}

fn names(count: Size) -> Text { listing(count, at => json.quote("old{at}")) }

test "a report that's too long or malformed gets a code, and changes nothing" {
  set_time_limit(120s)
  with_server(() => {
    admin = signed_in_admin()
    db1 = enroll(admin, "db1")
    _ = db1.report([taken("old0", "2027-01-01T02:00:00Z")])
    before = admin.get("/machines/{db1.id}").body
    (snapshots, deleted) = ("\"snapshots\":{full_snapshots(10_001)}", "\"deleted\":{names(10_001)}")
    cases: List<(Text, Text)> = [
      ("\{{snapshots}}", "too_many_entries snapshots"),
      ("\{{deleted}}", "too_many_entries deleted"),
      ("\{{deleted},{snapshots}}", "too_many_entries snapshots"),
      ("\{\"deleted\":{names(100_000)},{snapshots}}", "too_many_entries snapshots"),
      ("\{\"snapshots\":{full_snapshots(10_000)},{deleted}}", "too_many_entries deleted"),
      ("\{\"snapshots\":null,{deleted}}", "too_many_entries deleted"),
      ("\{\"delete\":[],{snapshots}}", "unknown_name delete"),
      (
        `{"snapshots":[{"name":"a","taken_at":"2027-01-01T02:00:00"}]}`,
        "malformed snapshots[0].taken_at",
      ),
      (
        `{"snapshots":[{"name":"a\tb","taken_at":"2027-01-01T02:00:00Z"}]}`,
        "malformed snapshots[0].name",
      ),
      (`{"deleted":null}`, "malformed deleted"),
      (`{`, "malformed"),
      (`[]`, "malformed"),
      ("", "malformed"),
      (`{"delete":[]}`, "unknown_name delete"),
    ]

    for (body, wanted) in cases {
      expect refusal_in(db1.agent.post("/reports", body)) == "400 {wanted}"
    }

    expect db1.kept() == ["old0"] and admin.get("/machines/{db1.id}").body == before

    // Other refusals stay as they were.
    expect refusal_in(scenarios.anonymous().post("/reports", `{`)) == "401 "
    expect refusal_in(db1.agent.post("/holds", `{`)) == "400 "
  })
}

// Has the agent post with exactly these other headers. A TestClient would leave out an empty one,
// and can't send one that's wrong.
fn post_raw(machine: TestMachine, path: Str, headers: [Text], body: Str = "") -> Reply {
  signed_in = machine.agent.headers.map(((name, value)) => "{name}: {value}")
  head = (signed_in + headers).join("\r\n")
  request = "POST {path} HTTP/1.1\r\nhost: 127.0.0.1\r\n{head}\r\n\r\n{body}"
  var received = List<u8>()
  scenarios.exchange(scenarios.port, request, 5_000, 0, edit received)
}

test "a report with an empty Idempotency-Key, or of over 16 MiB, changes nothing" {
  with_server(() => {
    admin = signed_in_admin()
    db1 = enroll(admin, "db1", one_day())
    body = json.encode(Report { snapshots: [taken("a", "2027-01-01T02:00:00Z")] })
    keyless = post_raw(db1, "/reports", ["idempotency-key:", "content-length: {body.size}"], body)
    expect refusal_in(keyless) == "400 odd_key idempotency-key"
    expect refusal_in(post_raw(db1, "/reports", ["content-length: 16777217"])) == "413 "
    expect db1.kept() == [] and db1.to_delete() == ""
    expect not admin.get("/machines/{db1.id}").contains("last_report_at")
  })
}

test "a report whose HTTP is broken is malformed, and no other request is" {
  header = each("no colon", "content-length: many")
  with_server(() => {
    db1 = enroll(signed_in_admin(), "db1")
    expect post_raw(db1, "/reports", [header]).body.trim()
      == `{"error":"the request can't be read","code":"malformed"}`
    expect post_raw(db1, "/holds", [header]).body.trim() == `{"error":"the request can't be read"}`
  })
}

test "a refusal says what's wrong in words too" {
  with_server(() => {
    db1 = enroll(signed_in_admin(), "db1")
    expect db1.agent.post("/reports", `{"deleted":null}`).body.trim()
      == `{"error":"deleted: is null","code":"malformed","field":"deleted"}`
    expect db1.agent.post("/reports", "\{\"deleted\":{names(10_001)}}").text_at("error")
      == "deleted: A list may have 10,000 entries, so split the report."
  })
}

test "a report with several faults gets the code of the one that's looked for first" {
  set_time_limit(120s)
  with_server(() => {
    db1 = enroll(signed_in_admin(), "db1")
    _ = db1.send("used", "/reports", json.encode(Report {
      snapshots: [taken("a", "2027-01-01T02:00:00Z"), taken("b", "2027-01-02T02:00:00Z", "a")],
    }))

    odd = post_raw(db1, "/reports", ["idempotency-key:", "content-length: 7"], `{"x":1}`)
    expect odd.text_at("code") == "odd_key"

    too_long = "\"deleted\":{names(10_001)}"
    unreadable: List<(Text, Text)> = [
      ("\{{too_long},\"x\":1}", "unknown_name"),
      ("\{\"snapshots\":1,\"x\":1,{too_long}}", "too_many_entries"),
      (`{"snapshots":1,"x":1}`, "malformed"),
      (`{"deleted":["a"]}`, "key_reused"),
    ]

    for (body, code) in unreadable {
      expect db1.send("used", "/reports", body).text_at("code") == code
    }

    early = "1969-01-01T00:00:00Z"
    expect db1.report([taken("b", early)], ["b"]).text_at("code") == "taken_and_deleted"
    expect db1.report([taken("b", early)]).text_at("code") == "name_taken"
    expect db1.report([taken("c", early, "x")]).text_at("code") == "bad_time"
    newest_first = [taken("b", "2027-01-04T02:00:00Z"), taken("c", "2027-01-03T02:00:00Z", "x")]
    expect refusal_in(db1.report(copy newest_first, ["a"])) == "409 unknown_base snapshots[1]"
  })
}

// A report that uses every field, and the parts of it that a test may spoil.
const whole_report: Str =
  `{"snapshots":[{"name":"b","taken_at":"2027-01-02T02:00:00Z","base":"a"}],"deleted":["c"]}`

table Part  | text: Str {
  all       | whole_report
  list_name | `"snapshots"`
  name      | `"b"`
  time_name | `"taken_at"`
  time      | `"2027-01-02T02:00:00Z"`
  base      | `"a"`
  deleted   | `["c"]`
}

data Spoiled { part: Part, value: json.Sample, cut_at: u8?, has_key: Bool }

test "whatever a report is refused for, it has a code" (attempts: List<Spoiled>) {
  set_time_limit(120s)
  with_server(() => {
    db1 = enroll(signed_in_admin(), "db1")
    _ = db1.send("r1", "/reports", json.encode(Report {
      snapshots: [taken("a", "2027-01-01T02:00:00Z")],
    }))

    for attempt in attempts.first_items(20) {
      body = whole_report.replace(attempt.part.text, json.encode_deep(attempt.value.tree()))
      key: Str? = if attempt.has_key { "r1" } else { none }
      sent = body.first_bytes(attempt.cut_at.map(at => Size(at)) else body.size)
      reply = db1.send(key, "/reports", sent)
      expect reply.status() == 204 or (reply.status() is 400 | 409 and reply.text_at("code") != "")
    }
  })
}
