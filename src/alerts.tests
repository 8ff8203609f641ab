// The mail about held snapshots that were lost, and how any mail gets past the relay.
// silence.tests has when a silence is mailed.
import tasks
import server/scenarios { becomes_true, checkpoint, kill, move_clock, set_peer, start }
import ./access { Holder }
import ./mailbox {
  admin_is_mailed_within, count_mails_to, distinct_mails, last_mail, mailed_losses, mails_settle_at,
  pass_a_week, refuse_next_try,
}
import ./scenes {
  enroll, held_up_by, on_name, on_span, signed_in_admin, taken, with_example, with_server,
}

with scenarios

test "a report that deletes held snapshots is taken, and mailed once" {
  with_example((admin, db1) => {
    since = checkpoint()
    _ = db1.report([taken("g", "2027-01-03T01:00:00Z")])
    own = db1.agent.post("/holds", on_name("d", reason: "upgrade")).int_at("id")
    admins = db1.hold(admin, on_span("2027-01-04T14:00:00Z"))
    expect db1.report([], ["e"]).text_at("code") == "still_needed"
    expect mails_settle_at(since, 0)

    expect db1.report([], ["d", "f"]).status() == 204
    expect mails_settle_at(since, 1)
    sent = last_mail(since)
    expect sent.header("subject") == "Held snapshots on db1 were deleted"
    expect sent.contains("on db1 (machine {db1.id})")
    expect mailed_losses(since) == [
      "Hold {own} lost 1 snapshot. Its reason: upgrade",
      "Hold {admins} lost 1 snapshot. Its reason: audit",
    ]

    expect db1.report([], ["d", "f"]).status() == 204
    expect db1.holds(admin) == [(own, 0), (admins, 1)] and db1.to_delete() == "g b a"

    // Another snapshot with the name isn't held, but the first one is if it comes back.
    _ = db1.report([taken("d", "2027-01-01T12:00:00Z")])
    expect db1.holds(admin) == [(own, 0), (admins, 1)] and db1.to_delete() == "g b d a"
    expect db1.report([], ["d"]).status() == 204
    _ = db1.report([taken("d", "2027-01-04T02:00:00Z")])
    expect db1.held_by("d") == own and db1.to_delete() == "g b a"
    expect mails_settle_at(since, 1)
  })
}

test "a lost snapshot counts once for each hold that covered it, and no other is named" {
  with_example((admin, db1) => {
    since = checkpoint()
    ids = [
      on_name("b"),
      on_name("f"),
      on_span("2027-01-02T00:00:00Z", "2027-01-04T00:00:00Z"),
      on_name("c"),
    ].map(body => db1.hold(admin, body))

    _ = admin.delete("{db1.holds_path()}/{ids[3]}")
    _ = enroll(admin, "db2").agent.post("/holds", on_span("2027-01-01T00:00:00Z"))
    expect db1.report([], ["d", "unknown"]).status() == 204
    expect mails_settle_at(since, 0)

    expect db1.report([], ["b", "c", "b", "a", "unknown"]).status() == 204
    expect mails_settle_at(since, 1)
    expect mailed_losses(since) == [
      "Hold {ids[0]} lost 1 snapshot. Its reason: audit",
      "Hold {ids[2]} lost 2 snapshots. Its reason: audit",
    ]
  })
}

test "the admin is mailed just if the deletion was saved, whatever fails" {
  set_time_limit(5m)
  with_example((admin, db1) => {
    _ = admin.post(db1.holds_path(), on_name("d"))
    since = checkpoint()
    reply = simulate(() => {
      sent = db1.report([], ["d"])
      scenarios.wait(1s)
      sent
    })

    if db1.kept().has("d") {
      expect reply.end is not :status(204) and mails_settle_at(since, 0)
      expect db1.report([], ["d"]).status() == 204
    }

    expect admin_is_mailed_within(since, 20m) and distinct_mails(since).size == 1
  })
}

test "a snapshot that's held and deleted at once is either unknown to the hold, or mailed" {
  set_time_limit(120s)
  who = each(Holder.all)
  report_after = each(0ms, 500ms, 1s)
  with_example((admin, db1) => {
    since = checkpoint()
    (placed, deleted) = held_up_by(
      :machines,
      () => tasks.all(
        () => {
          scenarios.wait(500ms)
          db1.holder(who, admin).place(on_name("d"))
        },
        () => {
          scenarios.wait(report_after)
          db1.report([], ["d"])
        },
      ),
    )

    expect deleted.status() == 204
    if placed.status() == 201 {
      expect report_after > 0ms
        and placed.json_at("rescued") == `["d"]`
        and mails_settle_at(since, 1)
    } else {
      expect report_after < 1s
        and placed.text_at("code") == "unknown_snapshot"
        and mails_settle_at(since, 0)
    }
  })
}

// ## The relay

test "a mail outlasts a restart, and a relay that's down for a week" {
  with_server(() => {
    _ = enroll(signed_in_admin(), "db1")
    set_peer("smtp", :down)
    pass_a_week()
    kill()
    set_peer("smtp", :ok)
    since = checkpoint()
    start([])
    move_clock(1h)
    expect mails_settle_at(since, 1)
  })
}

test "a mail that bounced off a mistyped address is sent once that's corrected" {
  with_server(() => {
    since = checkpoint()
    _ = enroll(signed_in_admin(), "db1")
    refuse_next_try(550, soon: 5s)

    kill()
    set_peer("smtp", :ok)
    start(["ADMIN_EMAIL=corrected@example.com"])
    move_clock(1h)
    expect becomes_true(5s, () => count_mails_to(since, "corrected@example.com") == 1)
  })
}

test "a mail outlasts every kind of refusal" {
  set_time_limit(120s)
  with_server(() => {
    since = checkpoint()
    _ = enroll(signed_in_admin(), "db1")
    for code in [
      421, 450, 451, 452, 455, 500, 501, 503, 521, 530, 535, 550, 551, 552, 553, 554, 556,
    ] {
      refuse_next_try(code)
    }

    set_peer("smtp", :ok)
    move_clock(1h)
    expect admin_is_mailed_within(since, 2m)
    move_clock(1h)
    expect mails_settle_at(since, 1)
  })
}

test "a loss's mail outlasts an outage, refusals, a restart, and the hold and its machine" {
  set_time_limit(120s)
  with_example((admin, db1) => {
    since = checkpoint()
    id = db1.hold(admin, on_name("d"))
    set_peer("smtp", :down)
    expect db1.report([], ["d"]).status() == 204
    expect admin.delete("{db1.holds_path()}/{id}").status() == 204
    expect admin.post("/machines/{db1.id}/retire", "").status() == 204
    pass_a_week()
    for code in [451, 550, 552, 554] { refuse_next_try(code) }

    kill()
    set_peer("smtp", :ok)
    start([])
    move_clock(1h)
    expect mails_settle_at(since, 1)
    expect mailed_losses(since) == ["Hold {id} lost 1 snapshot. Its reason: audit"]
  })
}
