// How a mail gets past the relay. silence.tests and losses.tests have when one is sent.
import tasks
import server/scenarios { becomes_true, checkpoint, kill, move_clock, set_peer, start }
import ./mailbox {
  admin_is_mailed_within, count_mails_to, mailed_losses, mails_settle_at, pass_a_week,
  refuse_next_try,
}
import ./scenes { enroll, on_name, signed_in_admin, with_example, with_server }

with scenarios

test "a mail outlasts a restart, and a relay that's down for a week" {
  with_server(() => {
    _ = enroll(signed_in_admin(), "db1")
    set_peer("smtp", :down)
    pass_a_week()
    kill()
    set_peer("smtp", :ok)
    since = checkpoint()
    start([])
    move_clock(1h)
    expect mails_settle_at(since, 1)
  })
}

test "a mail that bounced off a mistyped address is sent once that's corrected" {
  with_server(() => {
    since = checkpoint()
    _ = enroll(signed_in_admin(), "db1")
    refuse_next_try(550, soon: 5s)

    kill()
    set_peer("smtp", :ok)
    start(["ADMIN_EMAIL=corrected@example.com"])
    move_clock(1h)
    expect becomes_true(5s, () => count_mails_to(since, "corrected@example.com") == 1)
  })
}

test "a mail outlasts every kind of refusal" {
  set_time_limit(120s)
  with_server(() => {
    since = checkpoint()
    _ = enroll(signed_in_admin(), "db1")
    for code in [
      421, 450, 451, 452, 455, 500, 501, 503, 521, 530, 535, 550, 551, 552, 553, 554, 556,
    ] {
      refuse_next_try(code)
    }

    set_peer("smtp", :ok)
    move_clock(1h)
    expect admin_is_mailed_within(since, 2m)
    move_clock(1h)
    expect mails_settle_at(since, 1)
  })
}

test "a loss's mail outlasts an outage, refusals, a restart, and the hold and its machine" {
  set_time_limit(120s)
  with_example((admin, db1) => {
    since = checkpoint()
    id = db1.hold(admin, on_name("d"))
    set_peer("smtp", :down)
    expect db1.report([], ["d"]).status() == 204
    expect admin.delete("{db1.holds_path()}/{id}").status() == 204
    expect admin.post("/machines/{db1.id}/retire", "").status() == 204
    pass_a_week()
    for code in [451, 550, 552, 554] { refuse_next_try(code) }

    kill()
    set_peer("smtp", :ok)
    start([])
    move_clock(1h)
    expect mails_settle_at(since, 1)
    expect mailed_losses(since) == ["Hold {id} lost 1 snapshot. Its reason: audit"]
  })
}
