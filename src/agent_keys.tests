import json
import tasks
import server/scenarios { anonymous, checkpoint, count_writes_containing, move_clock }
import ./scenes {
  admin_password, agent_with_key, Lock, enroll, held_up_by, post_machine, signed_in_admin,
  with_server,
}

with scenarios

test "a key works on the agent's routes, and on no others" {
  with_server(() => {
    admin = signed_in_admin()
    db1 = enroll(admin, "db1")
    expect db1.agent.get("/plan").body.trim() == `{"delete":[],"keep":[]}`
    expect admin.get("/machines/{db1.id}/plan").body == db1.agent.get("/plan").body
    expect admin.get("/machines/{db1.id + 1}/plan").status() == 404
    expect admin.post("/machines/{db1.id + 1}/key", "").status() == 404

    for other in [anonymous(), admin, agent_with_key("eve", "agent_0123456789abcdef")] {
      expect other.get("/plan").status() == 401
    }

    for path in ["/machines", "/machines/{db1.id}", "/machines/{db1.id}/plan"] {
      expect db1.agent.get(path).status() == 401
    }

    expect post_machine(db1.agent, "db2").status() == 401
    expect db1.agent.post("/machines/{db1.id}/key", "").status() == 401
    expect db1.agent.put("/machines/{db1.id}/policy", json.encode(scenes.two_days())).status()
      == 401
  })
}

test "a new key ends that machine's old one, and isn't stored" {
  with_server(() => {
    admin = signed_in_admin()
    (db1, db2) = (enroll(admin, "db1"), enroll(admin, "db2"))
    key = admin.post("/machines/{db1.id}/key", "").text_at("key")
    expect agent_with_key("db1", key).get("/plan").status() == 200
    expect db1.agent.get("/plan").status() == 401
    expect db2.agent.get("/plan").status() == 200
    expect count_writes_containing(key) == 0 and count_writes_containing("db2") > 0
  })
}

test "an old session needs the password to make a key" {
  with_server(() => {
    admin = signed_in_admin()
    db1 = enroll(admin, "db1")
    move_clock(11m)
    expect admin.post("/machines/{db1.id}/key", "").status() == 403
    expect db1.agent.get("/plan").status() == 200

    password = json.object().put("password", admin_password).finish()
    expect admin.post("/machines/{db1.id}/key", password).status() == 201
  })
}

test "retiring a machine ends its key for good, and frees its name" {
  with_server(() => {
    admin = signed_in_admin()
    (db1, db2) = (enroll(admin, "db1"), enroll(admin, "db2"))
    _ = db1.report([scenes.taken("full", "2027-02-28T02:00:00Z")])
    expect db1.agent.post("/machines/{db2.id}/retire", "").status() == 401
    expect admin.post("/machines/{db2.id + 1}/retire", "").status() == 404
    for _ in 0..2 {
      expect admin.post("/machines/{db1.id}/retire", "").status() == 204
    }

    expect db1.agent.get("/plan").status() == 401 and db1.report([], ["full"]).status() == 401
    expect admin.post("/machines/{db1.id}/key", "").text_at("code") == "retired"
    expect admin.get("/machines/{db1.id}/plan").text_at("keep.0.name") == "full"
    expect db2.report([]).status() == 204
    expect enroll(admin, "db1").kept() == []
  })
}

test "a key that's made while its machine is being retired doesn't work" {
  with_server(() => {
    admin = signed_in_admin()
    db1 = enroll(admin, "db1")
    (issued, retired, reported) = simulate(only: [], () => {
      tasks.all(
        () => admin.post("/machines/{db1.id}/key", ""),
        () => admin.post("/machines/{db1.id}/retire", ""),
        () => db1.report([scenes.taken("full", "2027-02-28T02:00:00Z")]),
      )
    })

    expect retired.status() == 204 and db1.agent.get("/plan").status() == 401
    if issued.status() == 201 {
      expect agent_with_key("db1", issued.text_at("key")).get("/plan").status() == 401
    } else {
      expect issued.text_at("code") == "retired"
    }

    kept = admin.get("/machines/{db1.id}/plan").int_at("keep.size")
    expect (reported.status(), kept) is (204, 1) | (401, 0)
  })
}

type Write = report | set_policy | replace_key | retire | hold_as_admin | hold_as_agent

test "writes that queue for a machine never deadlock, and leave at most one key" {
  set_time_limit(120s)
  writes = [each(Write.all), each(Write.all)]
  with_server(() => {
    (admin, since) = (signed_in_admin(), checkpoint())
    db1 = enroll(admin, "db1")
    replies = held_up_by(Lock.machines, () => tasks.map_index(writes.size, at => {
      scenarios.wait(500ms * at)
      match writes[at] {
        :report => db1.report([])
        :set_policy => db1.set_policy(admin, scenes.two_days())
        :replace_key => admin.post("/machines/{db1.id}/key", "")
        :retire => admin.post("/machines/{db1.id}/retire", "")
        :hold_as_admin => admin.post(db1.holds_path(), scenes.on_span("2027-01-01T00:00:00Z"))
        :hold_as_agent => db1.agent.post("/holds", scenes.on_span("2027-01-01T00:00:00Z"))
      }
    }))

    expect not since.was_logged("deadlock")
    var agents: List<scenarios.TestClient> = [db1.agent]
    for at, reply in replies {
      expect reply.status() is 200 | 201 | 204 | 401 | 409
      if writes[at] is :replace_key and reply.status() == 201 {
        agents.push(agent_with_key("db1", reply.text_at("key")))
      }
    }

    expect agents.count(agent => agent.get("/plan").status() == 200)
      == if writes.has(:retire) { 0 } else { 1 }
  })
}
