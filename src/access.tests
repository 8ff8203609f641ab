import server/access_test { Customer }
import server/scenarios { anonymous }
import server/test_db
import server/two_worlds
import ./scenes { enroll, on_name, on_span, signed_in_admin, taken, with_server }

with scenarios

fn set_up_machine(name: Str) -> Customer {
  admin = signed_in_admin()
  machine = enroll(admin, name)
  _ = machine.report([
    taken("{name} full", "2027-02-27T02:00:00Z"),
    taken("{name} incremental", "2027-02-28T02:00:00Z", "{name} full"),
  ])

  _ = admin.post(machine.holds_path(), on_name("{name} full", reason: "{name} audit"))
  _ = admin.post(
    machine.holds_path(),
    on_span("2027-02-27T00:00:00Z", "2027-03-01T00:00:00Z", "{name} month"),
  )
  _ = machine.agent.post("/holds", on_name("{name} incremental", reason: "{name} restore"))
  _ = machine.agent.post(
    "/holds",
    on_span("2027-02-01T00:00:00Z", "2027-03-01T00:00:00Z", "{name} upgrade"),
  )

  Customer {
    people: [machine.agent],
    staff: [admin],
    staff_only: ["/machines/*"],
    never_changes: [([machine.agent], "select * from hold where placed_by = 'admin'")],
    never_sees: [([machine.agent], "select reason from hold where placed_by = 'admin'")],
  }
}

// This finds each route by itself, including any that are added later, and fails if one agent can
// see or change another's data, use a route of the admin's, or reach the admin's holds.
test "each route keeps agents apart" {
  set_time_limit(5m)
  access_test.run(
    with_server,
    set_up_machine,
    [
      // admin.tests has these, which only the admin can call.
      :untested("/login"),
      :untested("/logout"),
      :untested("/password"),
    ],
    read_rows: test_db.rows,
  )
}

test "nobody else can tell what an agent has reported, even from a refusal" {
  set_time_limit(5m)
  two_worlds.run(with_server, worlds => {
    admin = signed_in_admin()
    (db1, db2, retired) = (enroll(admin, "db1"), enroll(admin, "db2"), enroll(admin, "retired"))
    _ = admin.post("/machines/{retired.id}/retire", "")
    _ = worlds.secretly(
      owner: db1.agent,
      outsiders: [db2.agent, retired.agent, anonymous()],
      () => db1.report([
        taken("secret", "2027-02-27T02:00:00Z"),
        taken("on secret", "2027-02-28T02:00:00Z", "secret"),
      ]),
    )

    // These guess the names. Each would get another answer if it were checked against db1's rows.
    _ = db2.report([taken("guess", "2027-03-01T02:00:00Z", "secret")])
    _ = db2.report([], ["secret"])
    _ = db2.agent.post("/holds", on_name("secret"))
    _ = db2.agent.post("/holds", on_span("2027-01-01T00:00:00Z"))
    _ = db2.report([taken("secret", "2027-03-01T02:00:00Z")])
  })
}

test "no agent can tell what reason the admin gave for a hold" {
  set_time_limit(5m)
  two_worlds.run(with_server, worlds => {
    admin = signed_in_admin()
    (db1, db2) = (enroll(admin, "db1"), enroll(admin, "db2"))
    _ = db1.report([taken("full", "2027-02-27T02:00:00Z")])
    _ = worlds.secretly_either(
      owner: admin,
      outsiders: [db1.agent, db2.agent, anonymous()],
      () => admin.post(db1.holds_path(), on_name("full", reason: "an audit")),
      () => admin.post(db1.holds_path(), on_name("full", reason: "suspected fraud")),
    )

    _ = db1.agent.post("/holds", on_name("full"))
    _ = db1.report([], ["full"])
    for outsider in [db1.agent, db2.agent, anonymous()] {
      _ = outsider.post("/password", `{"password":"a guess","new_password":"another guess"}`)
    }
  })
}
