import json
import net
import tasks
import server/scenarios { TestClient, as_user, becomes_true, checkpoint, kill, move_clock, start }
import ./mailbox { admin_is_mailed_within }
import ./scenes { admin_email, admin_password, allowing, enroll, signed_in_admin, with_server }

with scenarios

test "logging out or changing the password ends a session, and no agent's key" {
  with_server(() => {
    (first, second) = (signed_in_admin(), signed_in_admin())
    db1 = enroll(first, "db1")
    expect first.post("/logout", "").status() == 204 and first.get("/machines").status() == 401

    body = json.object().put("password", admin_password).put("new_password", "a newer one").finish()
    expect db1.agent.post("/password", body).status() == 401
    renewed = as_user("admin").with_login(second.post("/password", body))
    expect renewed.get("/machines").status() == 200 and second.get("/machines").status() == 401

    kill()
    start([])
    expect scenes.log_in(admin_email, admin_password).status() == 401
    expect scenes.log_in(admin_email, "a newer one").status() == 200
    expect db1.report([]).status() == 204
  })
}

test "a new admin takes over from the last, and agents keep their keys" {
  with_server(() => {
    former = signed_in_admin()
    db1 = enroll(former, "db1")
    kill()
    start(["ADMIN_EMAIL=next@example.com", "ADMIN_PASSWORD=the next password"])
    expect former.get("/machines").status() == 401
    expect scenes.log_in(admin_email, admin_password).status() == 403
    next = as_user("next").with_login(scenes.log_in("next@example.com", "the next password"))
    expect next.get("/machines").int_at("items.size") == 1
    expect db1.report([]).status() == 204

    kill()
    start_as(admin_email, admin_password)
    expect next.get("/machines").status() == 401
    expect signed_in_admin().get("/machines").status() == 200
  })
}

fn start_as(email: Str, password: Str) {
  start(["ADMIN_EMAIL={email}", "ADMIN_PASSWORD={password}"])
}

// True if the service exits within ten seconds, and its error blames that setting alone.
fn is_refused(email: Str, password: Str, blamed: Str) -> Bool {
  if scenarios.program_is_running() { kill() }
  since = checkpoint()
  service = scenarios.start_command("ADMIN_EMAIL={email} ADMIN_PASSWORD='{password}' PORT=8090")
  becomes_true(10s, () => since.exit_codes() == [2])
    and ["ADMIN_EMAIL", "ADMIN_PASSWORD"].filter(name => service.stderr().contains(name))
      == [blamed]
}

test "going back to an earlier address sets its password afresh" {
  with_server(() => {
    first = signed_in_admin()
    db1 = enroll(first, "db1")
    start_as("two@example.com", "the second password")
    expect db1.report([]).status() == 204
    start_as(admin_email, "the third password")
    expect scenes.log_in(admin_email, admin_password).status() == 401
    expect scenes.log_in(admin_email, "the third password").status() == 200
    expect first.get("/machines").status() == 401
    expect scenes.log_in("two@example.com", "the second password").status() == 403

    start_as(admin_email, "the fourth password")
    expect scenes.log_in(admin_email, "the fourth password").status() == 401
    expect scenes.log_in(admin_email, "the third password").status() == 200
    expect db1.report([]).status() == 204
  })
}

test "another address doesn't start without a good password, and the admin stays" {
  email = each("two@example.com", "unknown@example.com")
  password = each("", "short", "password", "a line break\n")
  with_server(() => {
    start_as("two@example.com", "the second password")
    start_as(admin_email, admin_password)
    admin = signed_in_admin()
    expect is_refused(email, password, blamed: "ADMIN_PASSWORD")

    start_as(admin_email, password)
    expect admin.get("/machines").status() == 200
    expect scenes.log_in(admin_email, admin_password).status() == 200
    expect scenes.log_in("two@example.com", "the second password").status() == 403
  })
}

test "an address that only differs in case is the same admin's" {
  with_server(() => {
    start_as("one@example.com", "the first password")
    admin = as_user("one").with_login(scenes.log_in("one@example.com", "the first password"))
    start_as("ONE@EXAMPLE.COM", "the second password")
    expect admin.get("/machines").status() == 200
    expect scenes.log_in("one@example.com", "the first password").status() == 200
    expect scenes.log_in("one@example.com", "the second password").status() == 401
  })
}

test "an address may have 64 bytes and no slash, or else the admin stays" {
  longest = "{"a".repeat(52)}@example.com"
  with_server(() => {
    start_as(longest, admin_password)
    admin = as_user("admin").with_login(scenes.log_in(longest, admin_password))
    expect is_refused("a{longest}", admin_password, blamed: "ADMIN_EMAIL")
    expect is_refused("ops/backup@example.com", admin_password, blamed: "ADMIN_EMAIL")
    start_as(longest, admin_password)
    expect admin.get("/machines").status() == 200
  })
}

// ## Whatever the settings have been
// There's one admin, with one password, and only the sessions since that was set work.

type Person = ann | bob
type Phrase = red | green | blue
type Step = restart(Person, Phrase?) | change_password(Phrase)
type Steps = List<Step> where it.size <= 5

fn Person.email(self) -> Text { "{self}@example.com" }

fn Phrase.password(self) -> Text { "a {self} password" }

fn can_log_in(person: Person, phrase: Phrase) -> Bool {
  scenes.log_in(person.email(), phrase.password()).status() == 200
}

fn compare_with_model(steps: [Step]) {
  with_server(() => {
    var ended: List<TestClient> = [signed_in_admin()], sessions = List<TestClient>()
    var admin = Person.ann, phrase = Phrase.red
    start_as(admin.email(), phrase.password())

    for step in steps {
      session = as_user("admin").with_login(scenes.log_in(admin.email(), phrase.password()))
      sessions.push(session)
      match step {
        :restart(person, setting) => {
          password = setting?.password() else ""
          if person != admin and setting is some(given) {
            (admin, phrase) = (person, given)
            ended.append(replace(edit sessions, []))
          }

          if person != admin {
            expect is_refused(person.email(), password, blamed: "ADMIN_PASSWORD")
          }

          start_as(admin.email(), password)
        }
        :change_password(wanted) => {
          body =
            json.object().put("password", phrase.password()).put("new_password", wanted.password())
          expect session.post("/password", body.finish()).status() == 200
          phrase = wanted
          ended.append(replace(edit sessions, []))
        }
      }

      expect sessions.all(kept => kept.get("/machines").status() == 200)
      expect ended.all(former => former.get("/machines").status() == 401)
      for person in Person.all {
        for guess in Phrase.all {
          expect can_log_in(person, guess) == (person == admin and guess == phrase)
        }
      }
    }
  })
}

test "only the admin's latest password and sessions work" (steps: Steps) {
  set_time_limit(5m)
  compare_with_model(steps + [Step.restart(:bob, :green), Step.restart(:ann, :blue)])
}

// ## Copies that start at once

// Starts another copy of the service, and returns a client of it once it's listening.
fn start_copy(port: net.Port, person: Person) -> TestClient {
  settings = "PORT={port} ADMIN_EMAIL={person.email()} ADMIN_PASSWORD='{Phrase.green.password()}'"
  _ = scenarios.start_command(settings)
  client = scenarios.anonymous().with_port(port)
  expect becomes_true(2m, () => client.get("/healthz").end is :status(200))
  client
}

test "copies that start at once leave one admin, and don't end each other's sessions" {
  set_time_limit(5m)
  other = each(Person.all)
  with_server(() => {
    start_as(Person.ann.email(), Phrase.red.password())
    start_as(admin_email, admin_password)
    logins = simulate(only: [], () => {
      tasks.map_index(2, at => {
        person = [Person.ann, other][at]
        body = json.object().put("email", person.email()).put("password", Phrase.green.password())
        start_copy(net.Port(8100 + at), person).post("/login", body.finish())
      })
    })

    expect Person.all.count(person => can_log_in(person, :green)) == 1
    expect not can_log_in(:ann, :red)
    if other is :ann {
      expect logins.all(login => as_user("ann").with_login(login).get("/machines").status() == 200)
    }
  })
}

// ## Faults at startup

// The test "the admin is mailed whatever fails as the silence is noticed" found these cases, in
// which the server exited as it set up the admin's account. If an edit shifts them, take the
// retries out of `set_up_account` and run that test to search again.
test "the admin is mailed if the database drops its connections during a restart" {
  faults = each(
    "random_fault(step, 1), random_fault(step, 15), random_fault(step, 16), order(4091629824), dice(754472)",
    "random_fault(step, 1), random_fault(step, 3), random_fault(step, 4), random_fault(step, 7), random_fault(step, 8), random_fault(step, 11), order(3888760000), dice(972190)",
  )

  with_server(() => {
    _ = enroll(signed_in_admin(), "db1", allowing(1h))
    since = checkpoint()
    simulate(replay: faults, () => {
      move_clock(1h)
      scenarios.wait(2s)
    })

    expect admin_is_mailed_within(since, 20m)
  })
}
