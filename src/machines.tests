import json
import server/scenarios { anonymous }
import ./scenes { admin_email, log_in, post_machine, signed_in_admin, two_days, with_server }

with scenarios

test "only the admin adds a machine, and each has its own name" {
  with_server(() => {
    expect post_machine(anonymous(), "db1").status() == 401
    expect log_in(admin_email, "a wrong password").status() == 401

    admin = signed_in_admin()
    added = post_machine(admin, "db1")
    expect added.status() == 201 and added.json_at("policy") == json.encode(two_days())
    expect post_machine(admin, "db1").text_at("code") == "name_taken"
    expect post_machine(admin, "").status() == 400
    expect post_machine(admin, "db1\nBcc: eve@example.com").status() == 400
  })
}

test "a policy that keeps nothing, or makes no sense, is refused" {
  with_server(() => {
    admin = signed_in_admin()
    good = json.object().put("name", "db1").put("policy", two_days()).finish()
    for (part, bad) in [
      (`"daily":2`, `"daily":0`),
      (`"weekly":0`, `"weekly":-1`),
      (`"weekly":0,`, ""),
      ("UTC", "Mars/Olympus"),
      ("86400", "0"),
      ("86400", "9223372036854775807"),
    ] {
      expect admin.post("/machines", good.replace(part, bad)).status() == 400
    }

    expect admin.post("/machines", good).status() == 201
  })
}

test "a new policy replaces that machine's, and no other's" {
  with_server(() => {
    admin = signed_in_admin()
    (first, second) =
      (post_machine(admin, "db1").int_at("id"), post_machine(admin, "db2").int_at("id"))
    wanted = json.encode(Policy { ..two_days(), monthly: 12, time_zone: "Asia/Tokyo" })
    expect admin.put("/machines/{first}/policy", wanted).status() == 200
    expect admin.put("/machines/{first}/policy", wanted).status() == 200
    expect admin.put("/machines/{first}/policy", wanted.replace("Tokyo", "Oz")).status() == 400
    expect admin.put("/machines/{second + 1}/policy", wanted).status() == 404

    expect admin.get("/machines/{first}").json_at("policy") == wanted
    listed = admin.get("/machines")
    expect listed.int_at("items.size") == 2
    expect listed.json_at("items.1.policy") == json.encode(two_days())
  })
}

test "machines are listed in order of id, 100 to a page" {
  set_time_limit(120s)
  with_server(() => {
    admin = signed_in_admin()

    // The names count down, so that their order isn't that of the ids.
    ids = List.filled_by(101, at => post_machine(admin, "db{200 - at}").int_at("id")).sorted()
    first = admin.get("/machines")
    expect first.int_at("items.size") == 100
    expect List.filled_by(100, at => first.int_at("items.{at}.id")) == ids[..100]

    last = admin.get("/machines?after={first.text_at("next").percent_encode()}")
    expect last.int_at("items.size") == 1 and last.int_at("items.0.id") == ids[100]
    expect not last.body.contains(`"next"`)
  })
}
