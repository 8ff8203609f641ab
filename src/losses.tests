import tasks
import server/scenarios { checkpoint }
import ./access { Holder }
import ./mailbox {
  admin_is_mailed_within, distinct_mails, last_mail, mailed_losses, mails_settle_at,
}
import ./scenes { enroll, held_up_by, on_name, on_span, taken, with_example }

with scenarios

test "a report that deletes held snapshots is taken, and mailed once" {
  with_example((admin, db1) => {
    since = checkpoint()
    _ = db1.report([taken("g", "2027-01-03T01:00:00Z")])
    own = db1.agent.post("/holds", on_name("d", reason: "upgrade")).int_at("id")
    admins = db1.hold(admin, on_span("2027-01-04T14:00:00Z"))
    expect db1.report([], ["e"]).text_at("code") == "still_needed"
    expect mails_settle_at(since, 0)

    expect db1.report([], ["d", "f"]).status() == 204
    expect mails_settle_at(since, 1)
    sent = last_mail(since)
    expect sent.header("subject") == "Held snapshots on db1 were deleted"
    expect sent.contains("on db1 (machine {db1.id})")
    expect mailed_losses(since) == [
      "Hold {own} lost 1 snapshot. Its reason: upgrade",
      "Hold {admins} lost 1 snapshot. Its reason: audit",
    ]

    expect db1.report([], ["d", "f"]).status() == 204
    expect db1.holds(admin) == [(own, 0), (admins, 1)] and db1.to_delete() == "g b a"

    // Another snapshot with the name isn't held, but the first one is if it comes back.
    _ = db1.report([taken("d", "2027-01-01T12:00:00Z")])
    expect db1.holds(admin) == [(own, 0), (admins, 1)] and db1.to_delete() == "g b d a"
    expect db1.report([], ["d"]).status() == 204
    _ = db1.report([taken("d", "2027-01-04T02:00:00Z")])
    expect db1.held_by("d") == own and db1.to_delete() == "g b a"
    expect mails_settle_at(since, 1)
  })
}

test "a lost snapshot counts once for each hold that covered it, and no other is named" {
  with_example((admin, db1) => {
    since = checkpoint()
    ids = [
      on_name("b"),
      on_name("f"),
      on_span("2027-01-02T00:00:00Z", "2027-01-04T00:00:00Z"),
      on_name("c"),
    ].map(body => db1.hold(admin, body))

    _ = admin.delete("{db1.holds_path()}/{ids[3]}")
    _ = enroll(admin, "db2").agent.post("/holds", on_span("2027-01-01T00:00:00Z"))
    expect db1.report([], ["d", "unknown"]).status() == 204
    expect mails_settle_at(since, 0)

    expect db1.report([], ["b", "c", "b", "a", "unknown"]).status() == 204
    expect mails_settle_at(since, 1)
    expect mailed_losses(since) == [
      "Hold {ids[0]} lost 1 snapshot. Its reason: audit",
      "Hold {ids[2]} lost 2 snapshots. Its reason: audit",
    ]
  })
}

test "the admin is mailed just if the deletion was saved, whatever fails" {
  set_time_limit(5m)
  with_example((admin, db1) => {
    _ = admin.post(db1.holds_path(), on_name("d"))
    since = checkpoint()
    reply = simulate(() => {
      sent = db1.report([], ["d"])
      scenarios.wait(1s)
      sent
    })

    if db1.kept().has("d") {
      expect reply.end is not :status(204) and mails_settle_at(since, 0)
      expect db1.report([], ["d"]).status() == 204
    }

    expect admin_is_mailed_within(since, 20m) and distinct_mails(since).size == 1
  })
}

test "a snapshot that's held and deleted at once is either unknown to the hold, or mailed" {
  set_time_limit(120s)
  who = each(Holder.all)
  report_after = each(0ms, 500ms, 1s)
  with_example((admin, db1) => {
    since = checkpoint()
    (placed, deleted) = held_up_by(
      :machines,
      () => tasks.all(
        () => {
          scenarios.wait(500ms)
          db1.holder(who, admin).place(on_name("d"))
        },
        () => {
          scenarios.wait(report_after)
          db1.report([], ["d"])
        },
      ),
    )

    expect deleted.status() == 204
    if placed.status() == 201 {
      expect report_after > 0ms
        and placed.json_at("rescued") == `["d"]`
        and mails_settle_at(since, 1)
    } else {
      expect report_after < 1s
        and placed.text_at("code") == "unknown_snapshot"
        and mails_settle_at(since, 0)
    }
  })
}
