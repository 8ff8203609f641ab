import server/access_test { Customer }
import server/scenarios
import ./scenes { enroll, signed_in_admin, taken, with_server }

with scenarios

fn set_up_machine(name: Str) -> Customer {
  admin = signed_in_admin()
  machine = enroll(admin, name)
  _ = machine.report([
    taken("{name} full", "2027-02-27T02:00:00Z"),
    taken("{name} incremental", "2027-02-28T02:00:00Z", "{name} full"),
  ])

  Customer { people: [machine.agent], staff: [admin], staff_only: ["/machines/*"] }
}

// This finds each route by itself, including any that are added later, and fails if one agent can
// see or change another's data, or use a route of the admin's.
test "each route keeps agents apart" {
  set_time_limit(5m)
  access_test.run(with_server, set_up_machine, [
    // admin.tests has these, which only the admin can call.
    :untested("/login"),
    :untested("/logout"),
    :untested("/password"),
  ])
}
