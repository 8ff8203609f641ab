import json
import server/scenarios { as_user, becomes_true, checkpoint, kill, start }
import ./scenes { admin_email, admin_password, enroll, signed_in_admin, with_server }

with scenarios

test "logging out or changing the password ends a session, and no agent's key" {
  with_server(() => {
    (first, second) = (signed_in_admin(), signed_in_admin())
    db1 = enroll(first, "db1")
    expect first.post("/logout", "").status() == 204 and first.get("/machines").status() == 401

    body = json.object().put("password", admin_password).put("new_password", "a newer one").finish()
    expect db1.agent.post("/password", body).status() == 401
    renewed = as_user("admin").with_login(second.post("/password", body))
    expect renewed.get("/machines").status() == 200 and second.get("/machines").status() == 401

    kill()
    start([])
    expect scenes.log_in(admin_email, admin_password).status() == 401
    expect scenes.log_in(admin_email, "a newer one").status() == 200
    expect db1.report([]).status() == 204
  })
}

test "a new admin takes over from the last, and agents keep their keys" {
  with_server(() => {
    former = signed_in_admin()
    db1 = enroll(former, "db1")
    kill()
    start(["ADMIN_EMAIL=next@example.com", "ADMIN_PASSWORD=the next password"])
    expect former.get("/machines").status() == 401
    expect scenes.log_in(admin_email, admin_password).status() == 403
    next = as_user("next").with_login(scenes.log_in("next@example.com", "the next password"))
    expect next.get("/machines").int_at("items.size") == 1
    expect db1.report([]).status() == 204

    kill()
    start(["ADMIN_EMAIL={admin_email}"])
    expect next.get("/machines").status() == 401
    expect signed_in_admin().get("/machines").status() == 200
  })
}

fn start_as(email: Str, password: Str) {
  start(["ADMIN_EMAIL={email}", "ADMIN_PASSWORD={password}"])
}

// Returns false if the service is still running after ten seconds, or doesn't blame a setting.
fn is_refused(email: Str, password: Str) -> Bool {
  kill()
  since = checkpoint()
  _ = scenarios.start_command("ADMIN_EMAIL={email} ADMIN_PASSWORD='{password}' PORT=8090")
  becomes_true(10s, () => since.exit_codes() == [2])
}

test "going back to an earlier address sets its password afresh" {
  with_server(() => {
    first = signed_in_admin()
    db1 = enroll(first, "db1")
    start_as("two@example.com", "the second password")
    expect db1.report([]).status() == 204
    start_as(admin_email, "the third password")
    expect scenes.log_in(admin_email, admin_password).status() == 401
    expect scenes.log_in(admin_email, "the third password").status() == 200
    expect first.get("/machines").status() == 401
    expect scenes.log_in("two@example.com", "the second password").status() == 403

    start_as(admin_email, "the fourth password")
    expect scenes.log_in(admin_email, "the fourth password").status() == 401
    expect scenes.log_in(admin_email, "the third password").status() == 200
    expect db1.report([]).status() == 204
  })
}

test "another address doesn't start without a good password, and the admin stays" {
  email = each("two@example.com", "unknown@example.com")
  password = each("", "short", "password", "a line break\n")
  with_server(() => {
    start_as("two@example.com", "the second password")
    start_as(admin_email, admin_password)
    admin = signed_in_admin()
    expect is_refused(email, password)

    start_as(admin_email, password)
    expect admin.get("/machines").status() == 200
    expect scenes.log_in(admin_email, admin_password).status() == 200
    expect scenes.log_in("two@example.com", "the second password").status() == 403
  })
}
