// Holds that expire.
import json
import tasks
import server/scenarios { TestClient, checkpoint, day, kill, move_clock, start }
import server/test_db
import ./access { Holder }
import ./mailbox { mailed_losses, mails_settle_at }
import ./scenes {
  TestMachine, enroll, from_now, held_up_by, held_up_by_sql, ids_and_counts, lasting, on_name,
  on_span, signed_in_admin, taken, two_days, until, with_example, with_expiry,
}

with scenarios

test "a hold shows when it expires, and can be released before then" {
  with_example((admin, db1) => {
    (path, end) = (db1.holds_path(), from_now(1h))
    placed = admin.post(path, until(end, on_name("b")))
    expect placed.status() == 201 and placed.text_at("expires_at") == end
    expect placed.int_at("covers") == 1 and placed.json_at("rescued") == `["b","a"]`
    expect db1.report([]).status() == 204 and db1.to_delete() == "d c"
    expect admin.get(path).json_at("holds.0")
      == placed.body.trim().replace(`,"rescued":["b","a"]`, "")

    expect admin.delete("{path}/{placed.int_at("id")}").status() == 204
    expect db1.to_delete() == "d c b a"
  })
}

test "a hold may expire at any time up to the end of 9999, and null means never" {
  with_example((admin, db1) => {
    for at, (sent, shown) in [
      ("2099-01-01T03:00:00.000001+01:00", "2099-01-01T02:00:00.000001Z"),
      ("9999-12-31T00:00:59.999999-23:59", "9999-12-31T23:59:59.999999Z"),
    ] {
      placed = db1.agent.post("/holds", until(sent, on_span("2027-01-01T00:00:00Z")))
      expect placed.text_at("expires_at") == shown
      expect db1.agent.get("/holds").text_at("holds.{at}.expires_at") == shown
    }

    endless = admin.post(db1.holds_path(), with_expiry(on_name("c"), "null"))
    expect endless.status() == 201 and not endless.contains("expires_at")
    expect not admin.get(db1.holds_path()).json_at("holds.2").contains("expires_at")
  })
}

test "an expiry has to be a date and time in the future" {
  with_example((admin, db1) => {
    for holder in db1.both_holders(admin) {
      for body in [
        lasting(0s - 1m, on_name("b")),
        lasting(0s, on_span("2027-01-01T00:00:00Z")),
        until("0000-01-01T00:00:00+23:59", on_name("b")),
        until("2099-01-01", on_name("b")),
        until("2099-01-01T00:00:00", on_name("b")),
        with_expiry(on_name("b"), "3600"),
      ] {
        refused = holder.place(body)
        expect refused.status() == 400 and refused.text_at("field") == "expires_at"
      }

      // This one's time passes while it waits for its machine.
      late = lasting(1s, on_name("b"))
      expect held_up_by(:machines, () => holder.place(late)).text_at("field") == "expires_at"
    }

    expect db1.holds(admin) == [] and db1.to_delete() == "d c b a"
  })
}

test "an expired hold is gone by the agent's next round, and nobody is mailed" {
  with_example((admin, db1) => {
    since = checkpoint()
    id = db1.hold(admin, lasting(5s, on_name("b")))
    scenarios.wait(6s)
    expect db1.report([]).status() == 204 and db1.to_delete() == "d c b a"
    expect db1.holds(admin) == [] and admin.delete("{db1.holds_path()}/{id}").status() == 404
    expect mails_settle_at(since, 0)
  })
}

test "what another hold keeps is still kept, and only that hold loses it" {
  with_example((admin, db1) => {
    since = checkpoint()
    span = on_span("2027-01-02T00:00:00Z", "2027-01-04T00:00:00Z")
    placed = db1.agent.post("/holds", lasting(5s, span))
    expect placed.json_at("rescued") == `["c","b","a"]`
    endless = db1.hold(admin, with_expiry(on_name("c"), "null"))
    expect db1.held_by("c") == placed.int_at("id")
    scenarios.wait(6s)
    _ = db1.report([taken("g", "2027-01-06T02:00:00Z")])
    expect db1.to_delete() == "d b a" and db1.held_by("c") == endless
    expect ids_and_counts(db1.agent.get("/holds")) == []

    _ = db1.hold(admin, lasting(5s, on_name("b")))
    scenarios.wait(6s)
    expect db1.report([], ["b", "c"]).status() == 204
    expect mails_settle_at(since, 1)
    expect mailed_losses(since) == ["Hold {endless} lost 1 snapshot. Its reason: audit"]
    expect db1.to_delete() == "d a"
  })
}

test "a hold expires while the service is down, and the others don't" {
  with_example((admin, db1) => {
    endless = db1.hold(admin, on_name("c"))
    _ = db1.report([taken("g", "2027-01-06T02:00:00Z")], ["b", "c"])
    _ = db1.hold(admin, lasting(5s, on_name("d")))
    later = db1.hold(admin, lasting(1h, on_name("a")))
    kill()
    scenarios.wait(10s)
    start([])
    expect db1.report([]).status() == 204
    expect db1.to_delete() == "d" and db1.held_by("a") == later
    expect db1.hold_ids(admin) == [endless, later]

    move_clock(day * 3_650)
    expect db1.report([]).status() == 204
    expect db1.to_delete() == "d a" and db1.hold_ids(signed_in_admin()) == [endless]
  })
}

type Change = report | new_policy | placing | releasing

test "a hold ends at its time, but the list only changes with the machine's next change" {
  change = each(Change.all)
  with_example((admin, db1) => {
    (path, db2) = (db1.holds_path(), enroll(admin, "db2"))
    spare = db1.hold(admin, on_name("f"))
    id = db1.agent.post("/holds", lasting(5s, on_name("b"))).int_at("id")
    _ = db1.send("the-last-report", "/reports", `{}`)
    before = db1.plan()
    scenarios.wait(6s)
    expect db1.hold_ids(admin) == [spare] and ids_and_counts(db1.agent.get("/holds")) == []

    // None of these may change the list.
    expect admin.delete("{path}/{id}").status() == 404
    expect db1.agent.delete("/holds/{id}").status() == 404
    expect admin.post(path, on_name("unknown")).status() == 409
    expect db1.report([], ["a"]).status() == 409
    expect db1.send("the-last-report", "/reports", `{}`).status() == 204
    expect db2.report([]).status() == 204
    kill()
    start([])
    expect db1.plan() == before and db1.to_delete() == "d c"
    expect admin.get("/machines/{db1.id}/plan").body == db1.agent.get("/plan").body

    _ = match change {
      :report => db1.report([])
      :new_policy => db1.set_policy(admin, two_days())
      :placing => admin.post(path, on_name("f"))
      :releasing => admin.delete("{path}/{spare}")
    }

    expect db1.to_delete() == "d c b a"
  })
}

test "a hold that follows an expired one rescues what that had covered" {
  with_example((admin, db1) => {
    _ = db1.hold(admin, lasting(5s, on_name("b")))
    scenarios.wait(6s)
    placed = admin.post(db1.holds_path(), on_name("b"))
    expect placed.json_at("rescued") == `["b","a"]` and db1.held_by("b") == placed.int_at("id")
  })
}

test "expired holds don't count toward the 100" {
  set_time_limit(120s)
  reports_first = each(true, false)
  with_example((admin, db1) => {
    body = lasting(30s, on_name("b"))
    for _ in 0..100 { expect db1.agent.post("/holds", body).status() == 201 }
    expect db1.agent.post("/holds", body).text_at("code") == "too_many_holds"
    move_clock(30s)
    if reports_first { expect db1.report([]).status() == 204 }
    id = db1.agent.post("/holds", on_name("c")).int_at("id")
    expect ids_and_counts(db1.agent.get("/holds")) == [(id, 1)] and db1.holds(admin) == [(id, 1)]
  })
}

test "a retired machine's holds no longer expire, and those that had don't come back" {
  with_example((admin, db1) => {
    path = db1.holds_path()
    standing = [on_name("f"), lasting(1h, on_name("a")), lasting(10s, on_name("b"))].map(
      body => db1.hold(admin, body)
    )
    db2 = enroll(admin, "db2")
    _ = db2.hold(admin, lasting(10s, on_span("2027-01-01T00:00:00Z")))
    expired = db1.hold(admin, lasting(2s, on_name("c")))
    scenarios.wait(5s)
    before = admin.get("/machines/{db1.id}/plan").body
    for _ in 0..2 {
      expect admin.post("/machines/{db1.id}/retire", "").status() == 204
      scenarios.wait(6s)
      expect db1.hold_ids(admin) == standing and db2.holds(admin) == []
      expect admin.delete("{path}/{standing[2]}").text_at("code") == "retired"
      expect admin.delete("{path}/{expired}").status() == 404
      expect admin.get("/machines/{db1.id}/plan").body == before
    }
  })
}

test "a hold that expires while its machine's retirement waits doesn't come back" {
  with_example((admin, db1) => {
    _ = db1.hold(admin, lasting(1s, on_name("b")))
    later = db1.hold(admin, lasting(1m, on_name("c")))
    (retired, meanwhile) = held_up_by(
      :machines,
      () => tasks.all(
        () => admin.post("/machines/{db1.id}/retire", ""),
        () => {
          scenarios.wait(1_500ms)
          db1.hold_ids(admin)
        },
      ),
    )

    move_clock(1h)
    expect retired.status() == 204 and meanwhile == [later] and db1.hold_ids(admin) == [later]
  })
}

test "a hold that's placed just ahead of its machine's retirement no longer expires" {
  with_example((admin, db1) => {
    (placed, _) = held_up_by(
      :machines,
      () => tasks.all(
        () => admin.post(db1.holds_path(), lasting(1m, on_name("b"))),
        () => {
          scenarios.wait(500ms)
          admin.post("/machines/{db1.id}/retire", "")
        },
      ),
    )

    move_clock(1h)
    expect db1.hold_ids(admin) == [placed.int_at("id")]
  })
}

// ## Near the time

// Adds a hold that has this long left, and returns whether it's listed, or else whether a change to
// its machine leaves it in the plan.
fn is_found(edit tx: Tx, machine: OneMachine, left: Duration, is_plan: Bool) -> Bool {
  tx.execute("delete from hold")
  tx.execute("""
    insert into hold (machine_id, placed_by, reason, taken_from, placed_at, expires_at)
    values ({machine.id}, 'admin', 'audit', now(), now() - {1m}, clock_timestamp() + {left})
    """)

  if not is_plan {
    return tx.one<Int>("select id from {machine.standing_holds(:admin)}") is not none
  }

  drop_expired_holds(edit tx, machine)
  tx.one<Int>("select id from {machine.holds_in_plan()}") is not none
}

test "a hold stands until the very microsecond that it expires" {
  is_plan = each(true, false)
  with_example((_, db1) => {
    machine = access.machine_for_job("{db1.id}")
    with db.Pool = db.new_pool(), db.Db = test_db.of_scene() {
      // The first call prepares the statements. After that they're sent together, at one instant.
      found =
        db.transaction(tx => [1m, 1us, 0us].map(left => is_found(edit tx, machine, left, is_plan)))
      expect found == [true, true, false]
    }
  })
}

test "requests that wait for their machine while a hold expires all find it gone" {
  with_example((admin, db1) => {
    since = checkpoint()
    id = db1.hold(admin, lasting(1s, on_span("2027-01-02T00:00:00Z")))
    (deleted, released, placed) = held_up_by(
      :machines,
      () => tasks.all(
        () => db1.report([], ["c"]),
        () => admin.delete("{db1.holds_path()}/{id}"),
        () => db1.agent.post("/holds", on_name("a")),
      ),
    )

    expect deleted.status() == 204 and released.status() == 404
    expect placed.json_at("rescued") == `["a"]`
    expect db1.to_delete() == "d b" and mails_settle_at(since, 0)
  })
}

test "a hold that expires while its answer is worked out is still answered" {
  with_example((admin, db1) => {
    body = lasting(1s, on_name("b"))
    placed = held_up_by_sql("lock table snapshot", () => db1.agent.post("/holds", body))
    expect placed.status() == 201 and db1.holds(admin) == []
    expect db1.report([]).status() == 204 and db1.to_delete() == "d c b a"
  })
}

test "a hold is extended without a gap, whatever the agent asks meanwhile" {
  set_time_limit(120s)
  with_example((admin, db1) => {
    _ = db1.hold(admin, lasting(2s, on_name("b")))
    longer = lasting(1h, on_name("b"))
    (placed, lists) = simulate(
      only: [],
      () => tasks.all(
        () => admin.post(db1.holds_path(), longer),
        () => List.filled_by(4, _ => {
          _ = db1.report([])
          scenarios.wait(1s)
          db1.to_delete()
        }),
      ),
    )

    expect lists.all(list => list == "d c") and db1.hold_ids(admin) == [placed.int_at("id")]
  })
}

// ## A plain model

type Target = a | b | c
type Minutes = u8 where it <= 2

type Action =
  | place(Target, by: Holder, lasts: Minutes?)
  | release(u8)
  | report
  | lose_c
  | wait(Minutes)
  | retire

type Actions = List<Action> where it.size <= 12

data ModelHold { id: Int, target: Target, minutes_left: Int?, is_released: Bool = false }

data Model {
  holds: List<ModelHold> = [],
  planned: List<Target> = [],  // What was held at the last request that may change the list.
  is_retired: Bool = false,
  mails: Int = 0,
}

fn ModelHold.stands(self) -> Bool {
  not @is_released and if @minutes_left is some(left) { left >= 0 } else { true }
}

fn Model.standing(self) -> List<ModelHold> { @holds.filter(each => each.stands()) }

fn Model.plan_again(edit self) { @planned = @standing().map(each => each.target) }

// Nothing ever holds d.
fn Model.to_delete(self) -> List<Text> {
  unheld = [Target.c, Target.b, Target.a].filter(
    target => not @planned.has(target) and not (target == :a and @planned.has(:b))
  )
  [Text("d")] + unheld.map(target => "{target}")
}

fn take_step(action: Action, admin: TestClient, db1: TestMachine, edit model: Model) {
  match action {
    :place(target, by, lasts) => {
      // The extra half minute keeps its time clear of the seconds that the steps take.
      var body = on_name("{target}")
      if lasts is some(minutes) { body = lasting(1m * Int(minutes) + 30s, body) }
      reply = db1.holder(by, admin).place(body)
      if model.is_retired {
        expect reply.status() == if by is :agent { 401 } else { 409 }
        return
      }

      model.holds.push(ModelHold {
        id: reply.int_at("id"),
        target,
        minutes_left: lasts.map(n => Int(n)),
      })

      model.plan_again()
    }
    :release(choice) => {
      if model.holds.is_empty() { return }
      at = Int(choice) % model.holds.size
      status = admin.delete("{db1.holds_path()}/{model.holds[at].id}").status()
      expect status
        == if not model.holds[at].stands() { 404 } else if model.is_retired { 409 } else { 204 }
      if status != 204 { return }
      model.holds[at].is_released = true
      model.plan_again()
    }
    :report => {
      expect db1.report([]).status() == if model.is_retired { 401 } else { 204 }
      if not model.is_retired { model.plan_again() }
    }
    :lose_c => {
      if model.is_retired { return }
      expect db1.report([], ["c"]).status() == 204
      expect db1.report([taken("c", "2027-01-03T02:00:00Z")]).status() == 204
      if model.standing().any(each => each.target == :c) { model.mails += 1 }
      model.plan_again()
    }
    :wait(minutes) => {
      move_clock(1m * Int(minutes))
      if model.is_retired { return }
      for edit each in model.holds {
        each.minutes_left = each.minutes_left.map(left => left - minutes)
      }
    }
    :retire => {
      expect admin.post("/machines/{db1.id}/retire", "").status() == 204
      model.is_retired = true
    }
  }
}

fn compare_with_model(actions: [Action]) {
  with_example((admin, db1) => {
    since = checkpoint()
    var model = Model {}
    for action in actions {
      take_step(action, admin, db1, edit model)
      expect db1.hold_ids(admin) == model.standing().map(each => each.id)
      expect admin.get("/machines/{db1.id}/plan").json_at("delete")
        == json.encode(model.to_delete())
    }

    expect mails_settle_at(since, model.mails)
  })
}

test "holds agree with the model" (actions: Actions) {
  set_time_limit(5m)
  compare_with_model(actions)
}

test "holds agree with the model through every kind of step" {
  compare_with_model([
    :place(:b, :agent, 0),
    :place(:c, :admin, 1),
    :place(:a, :admin, none),
    :wait(1),
    :release(0),
    :lose_c,
    :wait(1),
    :lose_c,
    :place(:b, :admin, 2),
    :place(:c, :agent, 0),
    :release(2),
    :report,
    :wait(2),
    :retire,
    :wait(2),
    :release(3),
    :release(4),
    :place(:c, :admin, 1),
  ])
}
