import json
import server/scenarios { as_user, kill, start }
import ./scenes { admin_email, admin_password, enroll, signed_in_admin, with_server }

with scenarios

test "logging out or changing the password ends a session, and no agent's key" {
  with_server(() => {
    (first, second) = (signed_in_admin(), signed_in_admin())
    db1 = enroll(first, "db1")
    expect first.post("/logout", "").status() == 204 and first.get("/machines").status() == 401

    body = json.object().put("password", admin_password).put("new_password", "a newer one").finish()
    expect db1.agent.post("/password", body).status() == 401
    renewed = as_user("admin").with_login(second.post("/password", body))
    expect renewed.get("/machines").status() == 200 and second.get("/machines").status() == 401

    kill()
    start([])
    expect scenes.log_in(admin_email, admin_password).status() == 401
    expect scenes.log_in(admin_email, "a newer one").status() == 200
    expect db1.report([]).status() == 204
  })
}

test "a new admin takes over from the last, and agents keep their keys" {
  with_server(() => {
    former = signed_in_admin()
    db1 = enroll(former, "db1")
    kill()
    start(["ADMIN_EMAIL=next@example.com", "ADMIN_PASSWORD=the next password"])
    expect former.get("/machines").status() == 401
    expect scenes.log_in(admin_email, admin_password).status() == 403
    next = as_user("next").with_login(scenes.log_in("next@example.com", "the next password"))
    expect next.get("/machines").int_at("items.size") == 1
    expect db1.report([]).status() == 204

    kill()
    start(["ADMIN_EMAIL={admin_email}"])
    expect next.get("/machines").status() == 401
    expect signed_in_admin().get("/machines").status() == 200
  })
}
