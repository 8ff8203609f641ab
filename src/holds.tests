import tasks
import time
import server/scenarios { checkpoint, kill, start }
import ./scenes {
  enroll, held_up_by, ids_and_counts, on_name, on_span, run_sql, taken, with_example,
}

with scenarios

test "a hold on a name keeps that snapshot and its base" {
  with_example((admin, db1) => {
    began = Moment.from_ms(checkpoint().at)
    placed = admin.post(db1.holds_path(), on_name("b"))
    (id, placed_at) = (placed.int_at("id"), placed.text_at("placed_at"))
    expect placed.status() == 201
    expect placed.body.trim()
      == json.object()
        .put("id", id)
        .put("reason", "audit")
        .put("snapshot", "b")
        .put("by", "admin")
        .put("placed_at", placed_at)
        .put("covers", 1)
        .put("rescued", ["b", "a"])
        .finish()
    expect time.parse(placed_at) is some(moment) and began <= moment <= began + 1s

    expect db1.to_delete() == "d c"
    expect db1.reasons_for("b") == "\{\"held\":{id}}"
    expect db1.reasons_for("a") == `{"base_of":"b"}`
    expect db1.reasons_for("e") == `{"daily":"2027-01-04","base_of":"f"}`
    expect db1.reasons_for("f") == `{"daily":"2027-01-05"}`

    before = db1.plan()
    kill()
    start([])
    expect db1.plan() == before
  })
}

test "a hold on a span has its start, not its end, and what's reported later" {
  with_example((admin, db1) => {
    first = db1.hold(admin, on_name("b"))
    placed =
      admin.post(db1.holds_path(), on_span("2027-01-02T03:00:00+01:00", "2027-01-04T02:00:00Z"))
    expect placed.int_at("covers") == 2 and placed.json_at("rescued") == `["c"]`
    expect placed.text_at("taken_from") == "2027-01-02T02:00:00.000Z"
    expect placed.text_at("taken_before") == "2027-01-04T02:00:00.000Z"
    expect not placed.contains("snapshot")
    expect db1.to_delete() == "d" and db1.held_by("b") == first

    _ = db1.report([taken("g", "2027-01-03T01:00:00Z")])
    expect db1.to_delete() == "d" and db1.held_by("g") == placed.int_at("id")
  })
}

test "a span may have any times from the year 0000 to 9999" {
  with_example((admin, db1) => {
    for (from, before, covers) in [
      ("0000-01-01T00:00:00.000Z", "1969-12-31T23:59:59.999999Z", 0),
      ("2027-01-03T02:00:00.000001Z", "2027-01-04T02:00:00.000001Z", 1),
      ("0001-01-01T00:00:00.000Z", "9999-12-31T23:59:59.999999Z", 6),
    ] {
      placed = admin.post(db1.holds_path(), on_span(from, before))
      expect placed.status() == 201 and placed.int_at("covers") == covers
      expect placed.text_at("taken_from") == from and placed.text_at("taken_before") == before
    }

    expect db1.to_delete() == ""
  })
}

test "a hold that an older build placed with times outside the years 0000 to 9999 still stands" {
  with_example((admin, db1) => {
    run_sql("""
      insert into hold (machine_id, placed_by, reason, taken_from, taken_before, expires_at)
      values ({db1.id}, 'admin', 'audit', '0002-12-31 00:01Z BC', '10000-01-01 23:58:59.999999Z',
        '10000-01-01 04:59:59Z')
      """)

    listed = admin.get(db1.holds_path())
    expect listed.text_at("holds.0.taken_from") == "-000001-12-31T00:01:00.000Z"
    expect listed.text_at("holds.0.taken_before") == "+010000-01-01T23:58:59.999999Z"
    expect listed.text_at("holds.0.expires_at") == "+010000-01-01T04:59:59.000Z"
    expect listed.int_at("holds.0.covers") == 6
    expect db1.report([]).status() == 204 and db1.to_delete() == ""
    expect admin.delete("{db1.holds_path()}/{listed.int_at("holds.0.id")}").status() == 204
  })
}

test "a hold is refused if one of its times is outside the years 0000 to 9999 in UTC" {
  with_example((admin, db1) => {
    for holder in db1.both_holders(admin) {
      for far in [
        "0000-01-01T00:00:00+01:00",
        "0000-01-01T00:00:59.999999+00:01",
        "9999-12-31T23:59:00-00:01",
        "9999-12-31T23:59:59-05:00",
      ] {
        for field in ["expires_at", "taken_before", "taken_from"] {
          var body = json.object().put("reason", "audit").put(field, far)
          if field != "taken_from" { body = body.put("taken_from", "2027-01-01T00:00:00Z") }
          refused = holder.place(body.finish())
          expect refused.status() == 400 and refused.text_at("field") == field
        }
      }
    }

    expect db1.holds(admin) == []
    widest =
      `{"reason":"audit","taken_from":"0000-01-01T00:00:00Z","expires_at":"9999-12-31T23:59:59Z"}`
    placed = admin.post(db1.holds_path(), widest)
    expect placed.status() == 201 and placed.text_at("taken_from") == "0000-01-01T00:00:00.000Z"
    expect placed.text_at("expires_at") == "9999-12-31T23:59:59.000Z"
  })
}

test "a hold needs a reason, and either a name on record or a span" {
  with_example((admin, db1) => {
    unknown = admin.post(db1.holds_path(), on_name("zz"))
    expect unknown.status() == 409 and unknown.text_at("code") == "unknown_snapshot"
    expect admin.post("/machines/{db1.id + 1}/holds", on_name("b")).status() == 404

    noon = "2027-01-02T12:00:00Z"
    for body in [
      on_name("b", reason: ""),
      on_name("b", reason: "é".repeat(128)),
      on_name("b", reason: "two\nlines"),
      `{"snapshot":"b"}`,
      `{"reason":"audit"}`,
      `{"reason":"audit","snapshot":null}`,
      `{"reason":"audit","snapshot":"b","by":"agent"}`,
      `{"reason":"audit","snapshot":"b","taken_from":"2027-01-02T12:00:00Z"}`,
      `{"reason":"audit","snapshot":"b","taken_before":"2027-01-02T12:00:00Z"}`,
      `{"reason":"audit","taken_before":"2027-01-02T12:00:00Z"}`,
      on_span("2027-01-02"),
      on_span("-010000-01-01T00:00:00Z"),
      on_span(noon, noon),
      on_span(noon, "2027-01-02T12:00:00.0000001Z"),
      on_span(noon, "2027-01-02T12:30:00+01:00"),
    ] {
      expect admin.post(db1.holds_path(), body).status() == 400
    }

    expect db1.to_delete() == "d c b a"
    expect admin.post(db1.holds_path(), on_name("b", reason: "x".repeat(255))).status() == 201
    endless = `{"reason":"audit","taken_from":"2027-01-02T12:00:00Z","taken_before":null}`
    expect admin.post(db1.holds_path(), endless).int_at("covers") == 4
  })
}

test "a hold covers nothing on another machine" {
  with_example((admin, db1) => {
    db2 = enroll(admin, "db2")
    expect admin.post(db2.holds_path(), on_name("b")).text_at("code") == "unknown_snapshot"
    expect admin.post(db2.holds_path(), on_span("2027-01-01T00:00:00Z")).int_at("covers") == 0
    expect db1.to_delete() == "d c b a"
  })
}

test "holds are listed in order, and releasing one gives way to the next" {
  with_example((admin, db1) => {
    path = db1.holds_path()
    expect admin.get(path).body.trim() == `{"holds":[]}`
    placed = admin.post(path, on_name("b"))
    first = placed.int_at("id")
    second = db1.hold(admin, on_span("2027-01-02T02:00:00Z", "2027-01-04T02:00:00Z"))
    _ = db1.report([taken("g", "2027-01-03T01:00:00Z")])
    expect db1.holds(admin) == [(first, 1), (second, 3)]
    expect admin.get(path).json_at("holds.0")
      == placed.body.trim().replace(`,"rescued":["b","a"]`, "")

    expect admin.delete("{path}/{first}").status() == 204
    expect admin.delete("{path}/{first}").status() == 404
    expect db1.to_delete() == "d" and db1.held_by("b") == second
    expect admin.delete("{path}/{second}").status() == 204
    expect db1.to_delete() == "d c g b a" and db1.holds(admin) == []
    expect db1.hold(admin, on_name("b")) > second
  })
}

test "a hold is only found under its own machine" {
  with_example((admin, db1) => {
    db2 = enroll(admin, "db2")
    id = db1.hold(admin, on_name("b"))
    expect db2.holds(admin) == []
    expect admin.get("/machines/{db2.id + 1}/holds").status() == 404
    for path in [
      "{db2.holds_path()}/{id}",
      "/machines/{db2.id + 1}/holds/{id}",
      "{db1.holds_path()}/{id + 1}",
      "{db1.holds_path()}/b",
    ] {
      expect admin.delete(path).status() == 404
    }

    expect db1.holds(admin) == [(id, 1)]
  })
}

test "a retired machine's holds can be listed, but not changed" {
  with_example((admin, db1) => {
    path = db1.holds_path()
    id = db1.hold(admin, on_name("b"))
    _ = admin.post("/machines/{db1.id}/retire", "")
    for refused in [admin.post(path, on_name("c")), admin.delete("{path}/{id}")] {
      expect refused.status() == 409 and refused.text_at("code") == "retired"
    }

    expect admin.delete("{path}/{id + 1}").status() == 404
    expect db1.holds(admin) == [(id, 1)]
    expect admin.get("/machines/{db1.id}/plan").json_at("delete") == `["d","c"]`
  })
}

test "an agent reaches the holds that its machine's agent placed, under any key, and no others" {
  with_example((admin, db1) => {
    db2 = enroll(admin, "db2")
    _ = db1.report([taken("g", "2027-01-03T01:00:00Z")])
    placed = db1.agent.post("/holds", on_name("d"))
    expect placed.status() == 201 and placed.text_at("by") == "agent"
    expect placed.json_at("rescued") == `["d"]`
    endless = admin.post(db1.holds_path(), on_span("2027-01-04T14:00:00Z"))
    expect endless.int_at("covers") == 2 and endless.json_at("rescued") == "[]"
    expect not endless.contains("taken_before")
    (own, admins) = (placed.int_at("id"), endless.int_at("id"))
    expect db1.reasons_for("e") == "\{\"daily\":\"2027-01-04\",\"base_of\":\"f\",\"held\":{admins}}"

    renewed = db1.with_new_key(admin)
    expect ids_and_counts(renewed.agent.get("/holds")) == [(own, 1)]
    expect renewed.agent.delete("/holds/{admins}").status() == 404
    expect ids_and_counts(db2.agent.get("/holds")) == []
    expect db2.agent.delete("/holds/{own}").status() == 404
    expect admin.delete("{db2.holds_path()}/{own}").status() == 404
    for outsider in [db1.agent, admin] {
      expect outsider.get("/holds").status() == 401
      expect outsider.post("/holds", on_name("c")).status() == 401
      expect outsider.delete("/holds/{own}").status() == 401
    }

    expect renewed.to_delete() == "c g b a" and db1.holds(admin) == [(own, 1), (admins, 2)]
    expect renewed.agent.delete("/holds/{own}").status() == 204
    expect renewed.agent.delete("/holds/{own}").status() == 404
    expect renewed.to_delete() == "d c g b a"
  })
}

test "the admin and the agent may each have 100 holds, even if they ask at once" {
  set_time_limit(120s)
  with_example((admin, db1) => {
    body = on_span("2027-01-01T00:00:00Z")
    for holder in db1.both_holders(admin) {
      for _ in 0..99 { expect holder.place(body).status() == 201 }
      replies = held_up_by(:machines, () => tasks.map_index(3, _ => holder.place(body)))
      expect replies.map(reply => reply.status()).sorted() == [201, 409, 409]
      expect replies.count(reply => reply.contains("too_many_holds")) == 2
    }

    ids = db1.hold_ids(admin)
    expect ids.size == 200 and db1.plan().keep.all(kept => kept.reasons.held == ids[0])
    expect enroll(admin, "db2").agent.post("/holds", body).status() == 201

    expect admin.delete("{db1.holds_path()}/{ids[50]}").status() == 204
    expect admin.post(db1.holds_path(), body).text_at("code") == "too_many_holds"
    expect db1.agent.post("/holds", body).status() == 201
  })
}

test "of holds that are placed at once, the earlier one rescues and is named" {
  with_example((admin, db1) => {
    (one, other) = simulate(
      only: [],
      () => tasks.all(
        () => admin.post(db1.holds_path(), on_name("b")),
        () => db1.agent.post("/holds", on_name("b")),
      ),
    )

    replies = [one, other].sorted_by(reply => reply.int_at("id"))
    expect replies.map(reply => reply.json_at("rescued")) == [`["b","a"]`, "[]"]
    expect db1.held_by("b") == replies[0].int_at("id")
  })
}

test "a hold isn't placed or released behind its machine's retirement" {
  is_release = each(true, false)
  with_example((admin, db1) => {
    path = db1.holds_path()
    id = db1.hold(admin, on_name("b"))
    (retired, late) = held_up_by(
      :machines,
      () => tasks.all(
        () => admin.post("/machines/{db1.id}/retire", ""),
        () => {
          scenarios.wait(500ms)
          if is_release { admin.delete("{path}/{id}") } else { admin.post(path, on_name("c")) }
        },
      ),
    )

    expect retired.status() == 204 and late.text_at("code") == "retired"
    expect db1.holds(admin) == [(id, 1)]
  })
}
