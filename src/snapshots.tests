import tasks
import server/scenarios { day, kill, move_clock, start }
import server/test_db
import ./reports { Taken }
import ./scenes { enroll, one_day, signed_in_admin, taken, two_days, with_server }

with scenarios

fn two_chains() -> List<Taken> {
  [
    taken("full-1", "2027-02-24T02:00:00Z"),
    taken("inc-1", "2027-02-25T02:00:00Z", "full-1"),
    taken("full-2", "2027-02-26T02:00:00Z"),
    taken("inc-2", "2027-02-27T02:00:00Z", "full-2"),
    taken("inc-3", "2027-02-28T02:00:00Z", "inc-2"),
  ]
}

test "an agent reports, asks, deletes and reports again" {
  with_server(() => {
    db1 = enroll(signed_in_admin(), "db1")
    expect db1.report(two_chains()).status() == 204
    plan = db1.agent.get("/plan")
    expect plan.json_at("delete") == `["inc-1","full-1"]`
    expect plan.json_at("keep.0") == `{"name":"inc-3","reasons":{"daily":"2027-02-28"}}`
    expect plan.json_at("keep.1.reasons") == `{"daily":"2027-02-27","base_of":"inc-3"}`
    expect plan.json_at("keep.2") == `{"name":"full-2","reasons":{"base_of":"inc-2"}}`

    refused = db1.report([taken("full-3", "2027-03-01T02:00:00Z")], ["full-1"])
    expect refused.status() == 409 and refused.text_at("code") == "still_needed"
    expect refused.text_at("field") == "deleted[0]"
    expect db1.agent.get("/plan").body == plan.body

    expect db1.report([], ["full-1", "inc-1"]).status() == 204
    expect db1.plan().delete == [] and db1.kept() == ["inc-3", "inc-2", "full-2"]
  })
}

test "an agent can stop anywhere in the list, even if a chain's times are all the same" {
  with_server(() => {
    db1 = enroll(signed_in_admin(), "db1")
    noon = "2027-02-28T12:00:00Z"
    _ = db1.report([taken("m", noon), taken("z", noon, "m"), taken("b", noon, "m")])
    _ = db1.report([taken("a", noon, "z"), taken("new", "2027-02-28T13:00:00Z")])
    listed = db1.plan().delete
    expect listed == ["a", "b", "z", "m"]
    for done, name in listed {
      expect db1.report([], [name]).status() == 204
      expect db1.plan().delete == listed[done + 1..]
    }
  })
}

test "the list is the same after a restart and a year without reports" {
  with_server(() => {
    db1 = enroll(signed_in_admin(), "db1")
    _ = db1.report(two_chains())
    first = db1.plan()
    expect db1.plan() == first and first.delete.size == 2
    kill()
    move_clock(day * 365)
    start([])
    expect db1.plan() == first
  })
}

test "a new incremental takes its chain off the list" {
  with_server(() => {
    db1 = enroll(signed_in_admin(), "db1")
    _ = db1.report(two_chains())
    expect db1.plan().delete == ["inc-1", "full-1"]
    _ = db1.report([taken("inc-4", "2027-03-01T02:00:00Z", "inc-1")])
    expect db1.plan().delete == []
  })
}

test "a snapshot that was lost gives its place to the next newest" {
  with_server(() => {
    db1 = enroll(signed_in_admin(), "db1")
    _ = db1.report(two_chains())
    expect db1.report([], ["inc-3"]).status() == 204
    expect db1.plan().keep[1].reasons.daily is not none and db1.kept() == ["inc-2", "full-2"]
  })
}

test "of snapshots with the same time, the one that was reported last is the newest" {
  with_server(() => {
    db1 = enroll(signed_in_admin(), "db1")
    noon = "2027-02-28T12:00:00Z"
    _ = db1.report([taken("z", noon), taken("m", noon), taken("a", noon, "z")])
    expect db1.kept() == ["a", "z"]
    _ = db1.report([taken("b", noon), taken("z", noon)])
    expect db1.plan().delete == ["a", "m", "z"]
  })
}

test "buckets follow the policy's time zone, whatever offset the agent writes" {
  with_server(() => {
    admin = signed_in_admin()
    db1 = enroll(admin, "db1")
    body = `{"snapshots":[{"name":"a","taken_at":"2027-02-27T23:00:00.123456789+09:00"},{"name":"b","taken_at":"2027-02-28T01:00:00+09:00"}]}`
    for _ in 0..2 { expect db1.agent.post("/reports", body).status() == 204 }
    expect db1.plan().delete == ["a"]

    in_tokyo = Policy { ..two_days(), time_zone: "Asia/Tokyo" }
    _ = db1.set_policy(admin, in_tokyo)
    expect db1.plan().delete == []
  })
}

test "a snapshot from the future can't push out the real ones" {
  with_server(() => {
    db1 = enroll(signed_in_admin(), "db1")
    expect db1.report([taken("fast", "2027-03-01T10:05:00Z")]).text_at("code") == "bad_time"
    expect db1.report([taken("fast", "2027-03-01T09:55:00Z")]).status() == 204
  })
}

test "a snapshot from the start of 1970 goes on the list, and an earlier one is refused" {
  with_server(() => {
    db1 = enroll(signed_in_admin(), "db1", one_day())
    _ = db1.report([taken("b", "2027-01-02T02:00:00Z")])
    expect db1.report([taken("new", "1970-01-01T00:00:00Z")]).status() == 204
    expect db1.kept() == ["b"] and db1.to_delete() == "new"

    refused = db1.report([taken("earlier", "1969-12-31T23:59:59.999999Z")])
    expect refused.status() == 400 and refused.text_at("code") == "bad_time"
    expect refused.text_at("field") == "snapshots[0]"
  })
}

test "each of a policy's counts reaches the plan" {
  with_server(() => {
    db1 = enroll(signed_in_admin(), "db1", Policy { ..two_days(), daily: 1, weekly: 2, monthly: 3 })
    _ = db1.report(
      ["2026-11", "2026-12", "2027-01", "2027-02"].map(
        month => taken("{month}", "{month}-15T02:00:00Z")
      )
    )
    reasons = db1.plan().keep.map(kept => copy kept.reasons)
    expect reasons.count(each => each.daily is not none) == 1
    expect reasons.count(each => each.weekly is not none) == 2
    expect reasons.count(each => each.monthly is not none) == 3
  })
}

test "a misspelled base isn't taken for a full snapshot" {
  with_server(() => {
    db1 = enroll(signed_in_admin(), "db1")
    body = `{"snapshots":[{"name":"b","taken_at":"2027-02-28T01:00:00Z","parent":"a"}]}`
    expect db1.agent.post("/reports", body).status() == 400
  })
}

test "a name can't pass for two lines of a list" {
  with_server(() => {
    db1 = enroll(signed_in_admin(), "db1")
    body = `{"snapshots":[{"name":"a\nb","taken_at":"2027-02-28T01:00:00Z"}]}`
    expect db1.agent.post("/reports", body).status() == 400
    expect db1.report([taken("tank/données@it's \"new\"", "2027-02-28T01:00:00Z")]).status() == 204
    expect db1.kept() == ["tank/données@it's \"new\""]
  })
}

test "machines that use the same names are kept apart" {
  with_server(() => {
    admin = signed_in_admin()
    (db1, db2) = (enroll(admin, "db1"), enroll(admin, "db2"))
    _ = db1.report(two_chains())
    before = db1.plan()
    expect db2.kept() == []
    expect db2.report([taken("x", "2027-03-01T02:00:00Z", "inc-1")]).text_at("code")
      == "unknown_base"
    expect db2.report([taken("inc-3", "2027-03-01T02:00:00Z")], ["inc-1"]).status() == 204
    expect db2.kept() == ["inc-3"] and db1.plan() == before
    expect admin.get("/machines/{db2.id}/plan").body == db2.agent.get("/plan").body
  })
}

test "when a base is deleted and built on at once, only one of the reports is taken" {
  with_server(() => {
    db1 = enroll(signed_in_admin(), "db1")
    _ = db1.report([taken("full", "2027-02-27T02:00:00Z")])
    (deleting, building) = simulate(only: [], () => {
      tasks.all(
        () => db1.report([], ["full"]),
        () => db1.report([taken("inc", "2027-02-28T02:00:00Z", "full")]),
      )
    })

    if building.status() == 204 {
      expect deleting.text_at("code") == "still_needed" and db1.kept() == ["inc", "full"]
    } else {
      expect building.text_at("code") == "unknown_base"
      expect deleting.status() == 204 and db1.kept() == []
    }
  })
}

test "a report is saved whole or not at all, and can be sent again, whatever fails" {
  set_time_limit(120s)
  with_server(() => {
    db1 = enroll(signed_in_admin(), "db1")
    _ = db1.report([taken("old", "2027-01-01T02:00:00Z")])
    reply = simulate(() => db1.report(two_chains(), ["old"]))
    after = db1.plan()
    expect db1.report(two_chains(), ["old"]).status() == 204
    saved = db1.plan()
    expect saved.delete == ["inc-1", "full-1"] and saved.keep.size == 3
    expect after == saved
      or (reply.end is not :status(204)
        and after.delete == []
        and after.keep.map(kept => copy kept.name) == ["old"])
  })
}

// ## What saving costs
// Postgres chooses a plan by what it last learned of the table, and may keep it for a connection.

fn chain_of(size: Int) -> List<Snapshot> {
  List.filled_by(size, at => Snapshot {
    name: "s{at}",
    taken_at: Moment.epoch(),
    base: if at > 0 { some("s{at - 1}") } else { none },
  })
}

fn count_rows_read(edit tx: Tx) -> Int {
  tx.one<Int>("""
    select coalesce(seq_tup_read + idx_tup_fetch, 0) from pg_stat_xact_user_tables
    where relname = 'snapshot'
    """)
    else panic("there's no such table")
}

// Saves a chain and deletes it again, and returns how many rows that read.
fn cost_of_chain(edit tx: Tx, machine: OneMachine, size: Int) -> Int {
  (added, before) = (chain_of(size), count_rows_read(edit tx))
  save_changes(edit tx, machine, added, [])
  save_changes(edit tx, machine, [], added.map(snapshot => Name(copy snapshot.name)))
  count_rows_read(edit tx) - before
}

test "saving reads a few rows for each snapshot, whatever Postgres expects of the table" {
  set_time_limit(120s)
  (others, rows_each) = each((0, 0), (1, 1), (1, 90), (40, 50), (500, 1), (500, 2))
  earlier_reports = each(0, 10)
  with_server(() => {
    machine = access.machine_for_job("{enroll(signed_in_admin(), "db1").id}")
    with db.Pool = db.new_pool(), db.Db = test_db.of_scene() {
      db.transaction(tx => {
        tx.execute("""
          with other as (
            insert into machine
              (name, daily, weekly, monthly, time_zone, max_silence_seconds, alert_at)
            select n, 1, 0, 0, 'UTC', 60, now() + interval '60 seconds'
            from generate_series(1, {others}::int) n returning id)
          insert into snapshot (machine_id, name, taken_at)
          select id, n, now() from other, generate_series(1, {rows_each}::int) n
          """)
        tx.execute("analyze snapshot")
      })

      cost = db.transaction(tx => {
        for _ in 0..earlier_reports { _ = cost_of_chain(edit tx, machine, 2) }
        cost_of_chain(edit tx, machine, 1_000)
      })

      expect 1_000 <= cost <= 20_000
    }
  })
}
