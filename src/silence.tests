import sim
import tasks
import time
import server/scenarios { TestClient, checkpoint, day, kill, move_clock, start }
import ./mailbox {
  admin_is_mailed_within, distinct_mails, last_mail, mails, mails_about, mails_settle_at,
}
import ./scenes {
  Lock, TestMachine, allowing, enroll, held_up_by, signed_in_admin, taken, with_server,
}

with scenarios

// Gives the machine a new policy, and returns the reply's status.
fn allow(admin: TestClient, machine: TestMachine, silence: Duration) -> Int {
  machine.set_policy(admin, allowing(silence)).status()
}

test "each silence is mailed once, and not before its time" {
  with_server(() => {
    (admin, since) = (signed_in_admin(), checkpoint())
    db1 = enroll(admin, "db1", allowing(1h))
    _ = enroll(admin, "db2", allowing(24h))
    move_clock(50m)
    expect db1.report([]).status() == 204
    move_clock(1h - 12s)
    expect mails_settle_at(since, 0)
    move_clock(7s)
    expect mails_settle_at(since, 1)

    sent = last_mail(since)
    expect sent.header("subject") == "The backup agent on db1 is silent"
    expect sent.contains(admin.get("/machines/{db1.id}").text_at("last_report_at"))
    expect sent.contains("allows 1h0m0s of silence")

    move_clock(5h)
    expect mails_settle_at(since, 1)
    _ = db1.report([])
    move_clock(1h)
    expect mails_settle_at(since, 2)
  })
}

test "an agent is silent if it only asks, or its reports are refused" {
  with_server(() => {
    since = checkpoint()
    db1 = enroll(signed_in_admin(), "db1", allowing(1h))
    move_clock(30m)
    expect db1.kept() == []
    expect db1.report([taken("inc", "2027-03-01T02:00:00Z", "unknown")]).status() == 409
    move_clock(30m)
    expect mails_settle_at(since, 1)
    expect last_mail(since).contains("since the machine was added")
  })
}

test "placing and releasing holds doesn't end a silence" {
  with_server(() => {
    (admin, since) = (signed_in_admin(), checkpoint())
    db1 = enroll(admin, "db1", allowing(1h))
    move_clock(30m)
    for holder in db1.both_holders(admin) {
      id = holder.place(scenes.on_span("2027-01-01T00:00:00Z")).int_at("id")
      expect holder.release(id).status() == 204
    }

    move_clock(30m)
    expect mails_settle_at(since, 1)
  })
}

test "a new policy moves the deadline, and doesn't repeat a mail" {
  with_server(() => {
    (admin, since) = (signed_in_admin(), checkpoint())
    db1 = enroll(admin, "db1", allowing(1h))
    expect allow(admin, db1, 24h * 365 * 100) == 200
    move_clock(2h)
    expect mails_settle_at(since, 0)
    _ = allow(admin, db1, 1h)
    expect mails_settle_at(since, 1)
    _ = allow(admin, db1, 30m)
    expect mails_settle_at(since, 1)
    _ = allow(admin, db1, 3h)
    expect mails_settle_at(since, 1)
    move_clock(1h)
    expect mails_settle_at(since, 2)
  })
}

// Adds machines that allow 5 seconds, has them all report, and stops the service for 10 seconds.
// Returns each with the time of its report.
fn silent_across_a_stop(admin: TestClient, count: Size) -> List<(TestMachine, Text)> {
  machines = List.filled_by(count, at => enroll(admin, "db{at}", allowing(1m)))
  reported = tasks.map(machines, machine => {
    expect machine.report([]).status() == 204 and allow(admin, machine, 5s) == 200
    (copy machine, admin.get("/machines/{machine.id}").text_at("last_report_at"))
  })

  kill()
  scenarios.wait(10s)
  start([])
  reported
}

test "a silence across a stop is mailed, though its agent reports as soon as it can" {
  set_time_limit(120s)
  with_server(() => {
    since = checkpoint()
    silent = silent_across_a_stop(signed_in_admin(), 20)
    expect tasks.map(silent, ((machine, _)) => machine.report([]).status()).all(got => got == 204)
    scenarios.wait(3s)
    for (machine, last_report_at) in silent {
      sent = mails_about(since, machine)
      expect sent.size == 1 and sent[0].contains("its last report, at {last_report_at}.")
    }
  })
}

test "a silence across a stop is mailed, though a new policy or retiring ends it" {
  set_time_limit(120s)
  with_server(() => {
    (admin, since) = (signed_in_admin(), checkpoint())
    silent = silent_across_a_stop(admin, 10).map(((machine, _)) => copy machine)
    _ = tasks.map_index(10, at => {
      if at % 2 == 0 {
        expect allow(admin, silent[at], 24h) == 200
      } else {
        expect admin.post("/machines/{silent[at].id}/retire", "").status() == 204
      }
    })

    scenarios.wait(3s)
    for machine in silent {
      sent = mails_about(since, machine)
      expect sent.size == 1 and sent[0].contains("allows 5s of silence")
    }

    punctual = enroll(admin, "punctual", allowing(5s))
    for _ in 0..5 {
      scenarios.wait(2s)
      expect punctual.report([]).status() == 204
    }

    expect admin.post("/machines/{punctual.id}/retire", "").status() == 204
    expect mails_settle_at(since, 10)
  })
}

test "a retired machine isn't watched" {
  with_server(() => {
    (admin, since) = (signed_in_admin(), checkpoint())
    (db1, _) = (enroll(admin, "db1"), enroll(admin, "db2"))
    _ = admin.post("/machines/{db1.id}/retire", "")
    expect allow(admin, db1, 1m) == 409
    move_clock(day * 2)
    expect mails_settle_at(since, 1) and last_mail(since).contains("db2")
  })
}

test "a report or a new policy that comes as a silence is noticed leaves the machine watched" {
  set_time_limit(5m)
  is_report = each(true, false)
  with_server(() => {
    (admin, since) = (signed_in_admin(), checkpoint())
    db1 = enroll(admin, "db1", allowing(1h))
    move_clock(1h - 1s)
    status = simulate(only: [], () => {
      // The watcher looks every half second, so this comes just before it, with it or just after.
      scenarios.wait(100ms * Sim.below(20))
      if is_report { db1.report([]).status() } else { allow(admin, db1, 2h) }
    })

    expect status == if is_report { 204 } else { 200 }
    scenarios.wait(5s)
    early = mails(since).size
    expect early <= 1
    move_clock(1h - 1m)
    expect mails_settle_at(since, early)
    move_clock(2m)
    expect mails_settle_at(since, early + 1)
  })
}

test "a policy that's being saved as a silence is noticed doesn't repeat its mail" {
  with_server(() => {
    (admin, since) = (signed_in_admin(), checkpoint())
    db1 = enroll(admin, "db1", allowing(1h))
    move_clock(1h - 1s)
    expect held_up_by(:callers, () => allow(admin, db1, 1h)) == 200
    expect mails_settle_at(since, 1)
  })
}

test "a request that's held up near a deadline takes effect when it's saved, and not when it began" {
  set_time_limit(120s)
  new_limit: Duration? = each(none, some(1h - 1s), some(1h))
  lock = each(Lock.all)
  early_by = each(3s, 2s, 1s, 0s)
  with_server(() => {
    (admin, since) = (signed_in_admin(), checkpoint())
    db1 = enroll(admin, "db1", allowing(1h))
    move_clock(1h - early_by)
    began = Moment.from_ms(checkpoint().at)
    if new_limit is some(limit) {
      expect held_up_by(lock, () => allow(admin, db1, limit)) == 200
      expect mails_settle_at(since, 1)
    } else {
      expect held_up_by(lock, () => db1.report([]).status()) == 204
      saved_at = time.parse(admin.get("/machines/{db1.id}").text_at("last_report_at"))
      expect saved_at is some(moment) and began + 2s <= moment <= began + 3s
    }
  })
}

type Ending = report | longer_policy | shorter_policy | retirement

test "a silence is mailed if its time runs out while what ends it is held up, and not otherwise" {
  set_time_limit(5m)
  (ending, lock, is_late) = (each(Ending.all), each(Lock.all), each(true, false))
  with_server(() => {
    (admin, since) = (signed_in_admin(), checkpoint())
    db1 = enroll(admin, "db1", allowing(1h))
    move_clock(1h - if is_late { 1500ms } else { 4s })
    status = held_up_by(lock, () => match ending {
      :report => db1.report([]).status()
      :longer_policy => allow(admin, db1, 2h)
      :shorter_policy => allow(admin, db1, 1m)
      :retirement => admin.post("/machines/{db1.id}/retire", "").status()
    })

    expect status == if ending is :report | :retirement { 204 } else { 200 }
    expect mails_settle_at(since, if is_late or ending is :shorter_policy { 1 } else { 0 })
    allowed = if is_late { "1h0m0s" } else { "1m0s" }
    expect mails_about(since, db1)
      .all(text => text.contains("added.\nIts policy allows {allowed} "))
  })
}

test "the admin is mailed whatever fails as the silence is noticed" {
  set_time_limit(5m)
  with_server(() => {
    _ = enroll(signed_in_admin(), "db1", allowing(1h))
    since = checkpoint()
    simulate(() => {
      move_clock(1h)
      scenarios.wait(2s)
    })

    expect admin_is_mailed_within(since, 20m) and distinct_mails(since).size == 1
  })
}
