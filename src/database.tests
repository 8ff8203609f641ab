// No route should be able to break the database's rules, so these tests send plain statements.
import sql
import server/scenarios { becomes_true, day, move_clock }
import server/test_db
import ./scenes { enroll, run_sql, signed_in_admin, taken, with_server }

with scenarios

// Returns "saved", or else why the database refused the statement.
fn outcome(statement: sql.Statement) -> Text {
  run_sql(statement) catch refusal { return "{refusal}" }
  "saved"
}

fn broke(rule: Str) -> Text { "it broke the rule {rule}" }

const noon: Str = "2027-02-28T12:00:00Z"

// This is how a failure of the trigger base_comes_first reads.
const base_is_later: Str = "it failed"
const base_is_missing: Str = "a link to another record doesn't allow this change"

fn insert_snapshot(machine: Int, name: Str, moment: Str, base: Str) -> Text {
  outcome("""
    insert into snapshot (machine_id, name, taken_at, base)
    values ({machine}, {name}, {moment}::text::timestamptz, {base})
    """)
}

test "the database refuses rows that wouldn't read back as a history" {
  with_server(() => {
    admin = signed_in_admin()
    (db1, db2) = (enroll(admin, "db1"), enroll(admin, "db2"))
    _ = db1.report([taken("full", noon)])
    _ = db2.report([taken("other", noon)])

    expect insert_snapshot(db1.id, "inc", "2027-02-28T11:59:59.999999Z", "full") == base_is_later
    expect insert_snapshot(db1.id, "inc", noon, "inc") == base_is_later
    expect outcome("""
      insert into snapshot (machine_id, name, taken_at, base)
      values ({db1.id}, 'b', now(), 'a'), ({db1.id}, 'a', now(), null)
      """)
      == base_is_later

    expect insert_snapshot(db1.id, "inc", noon, "other") == base_is_missing
    expect insert_snapshot(db1.id, "full", noon, "full") == "it already exists"
    expect insert_snapshot(db1.id, "inc", noon, "full") == "saved"
    expect outcome("delete from snapshot where name = 'full'") == base_is_missing
    expect outcome("update snapshot set taken_at = now() where name = 'full'")
      == broke("snapshot_is_final")
    expect db1.kept() == ["inc", "full"]
  })
}

test "the database refuses to stop watching a machine, or to watch for the wrong time" {
  with_server(() => {
    db1 = enroll(signed_in_admin(), "db1")
    expect outcome("""
      insert into machine (name, daily, weekly, monthly, time_zone, max_silence_seconds)
      values ('db2', 1, 0, 0, 'UTC', 60)
      """)
      == broke("new_machine_is_watched")

    expect outcome("update machine set max_silence_seconds = 60") == broke("alert_is_at_deadline")
    expect outcome("update machine set last_report_at = now() + interval '1 second'")
      == broke("alert_is_at_deadline")

    // A shorter policy makes the machine overdue, but the admin hasn't been told.
    move_clock(1h)
    expect outcome("update machine set max_silence_seconds = 60, alert_at = null")
      == broke("watch_ends_when_due_at_commit")

    // Once the admin has been told, a report or a longer policy has to start the watch again.
    move_clock(day)
    expect becomes_true(5s, () => test_db.rows("select alert_at from machine")[0][0] is none)
    expect outcome("update machine set last_report_at = now()")
      == broke("unwatched_is_overdue_at_commit")
    expect outcome("update machine set max_silence_seconds = 2 * 86400")
      == broke("unwatched_is_overdue_at_commit")
    expect db1.report([]).status() == 204
  })
}

test "the database refuses to change a retired machine" {
  with_server(() => {
    admin = signed_in_admin()
    db1 = enroll(admin, "db1")
    expect admin.post("/machines/{db1.id}/retire", "").status() == 204
    expect outcome(
      "update machine set retired_at = null, alert_at = added_at + interval '24 hours'"
    ) == broke("retirement_is_final")
    expect outcome("update machine set last_report_at = now()") == broke("retirement_is_final")
    expect outcome("update machine set daily = 1") == broke("retirement_is_final")
  })
}

test "a retired machine's snapshots stay as they are, even if its key wasn't revoked" {
  with_server(() => {
    db1 = enroll(signed_in_admin(), "db1")
    _ = db1.report([taken("full", noon)])
    expect outcome("update machine set retired_at = now(), alert_at = null") == "saved"

    // A report starts the watch again, which the constraint retired_is_unwatched refuses.
    expect db1.report([taken("next", noon)], ["full"]).status() == 400
    expect test_db.rows("select name from snapshot") == [[some("full")]]
  })
}

fn insert_hold(machine: Int, snapshot: Text?, length: Duration) -> Text {
  outcome("""
    insert into hold (machine_id, placed_by, reason, snapshot, taken_from, taken_before)
    values ({machine}, 'admin', 'audit', {snapshot}, now(), now() + {length})
    """)
}

test "the database refuses a hold whose span is empty, or that has a name and an end" {
  with_server(() => {
    db1 = enroll(signed_in_admin(), "db1")
    expect insert_hold(db1.id, none, 0s) != "saved"
    expect insert_hold(db1.id, "full", 1us) != "saved"
    expect insert_hold(db1.id, none, 1us) == "saved"
  })
}

test "the database refuses a hold that expires as it's placed, or a change to its time" {
  with_server(() => {
    db1 = enroll(signed_in_admin(), "db1")
    for length in [0s, 1us] {
      result = outcome("""
        insert into hold (machine_id, placed_by, reason, taken_from, placed_at, expires_at)
        values ({db1.id}, 'admin', 'audit', now(), now(), now() + {length})
        """)

      expect (result == "saved") == (length > 0s)
    }

    expect outcome("update hold set expires_at = null") == broke("hold_is_final")
  })
}
