// Compares the server with a plain model of keys, retirement and silence.
import json
import time
import server/scenarios { Reply, TestClient, checkpoint, kill, move_clock, start }
import ./mailbox
import ./scenes { admin_password, agent_with_key, allowing, enroll, signed_in_admin, with_server }

with scenarios

type Host = db1 | db2
type Hours = u8 where it <= 2

type Action =
  | report(Host)
  | send_bad_report(Host)
  | allow(Host, Hours)
  | replace_key(Host)
  | retire(Host)
  | wait(Hours)
  | crash

type Actions = List<Action> where it.size <= 12

// The extra half hour keeps a deadline clear of the seconds that the steps take.
fn allowance(hours: Int) -> Duration { 1h * hours + 30m }

// Only the last of `keys` should work.
data Model {
  id: Int,
  keys: List<TestClient>,
  allowed_hours: Int = 0,
  silent_hours: Int = 0,
  is_mailed: Bool = false,
  is_retired: Bool = false,
  since: Text = "the machine was added",
  mails: List<Text> = [],
}

fn Model.agent(self) -> TestClient { copy @keys[@keys.size - 1] }

fn Model.is_overdue(self) -> Bool { @silent_hours > @allowed_hours }

// A silence earns its mail as soon as it's too long, whatever happens next.
fn Model.note_silence(edit self, host: Host) {
  if @is_overdue() and not @is_mailed and not @is_retired {
    allowed = time.format_duration(allowance(@allowed_hours))
    @mails.push(
      "The backup agent on {host} (machine {@id}) has been silent since {@since}. Its policy allows {allowed} of silence."
    )
  }

  @is_mailed = @is_overdue()
}

fn take_step(action: Action, admin: TestClient, edit models: [Model]) {
  match action {
    :report(host) => {
      edit model = models[Int(host)]
      expect model.agent().post("/reports", `{}`).status()
        == if model.is_retired { 401 } else { 204 }
      model.silent_hours = 0
      if not model.is_retired {
        model.since =
          "its last report, at {admin.get("/machines/{model.id}").text_at("last_report_at")}"
      }
    }
    :send_bad_report(host) => {
      model = models[Int(host)]
      body = `{"snapshots":[{"name":"b","taken_at":"2027-03-01T02:00:00Z","base":"unknown"}]}`
      expect model.agent().post("/reports", body).status()
        == if model.is_retired { 401 } else { 409 }
    }
    :allow(host, hours) => {
      edit model = models[Int(host)]
      reply = admin.put("/machines/{model.id}/policy", json.encode(allowing(allowance(hours))))
      expect reply.status() == if model.is_retired { 409 } else { 200 }
      model.allowed_hours = hours
    }
    :replace_key(host) => {
      edit model = models[Int(host)]
      body = json.object().put("password", admin_password).finish()
      reply = admin.post("/machines/{model.id}/key", body)
      expect reply.status() == if model.is_retired { 409 } else { 201 }
      if not model.is_retired {
        model.keys.push(agent_with_key("{host}", reply.text_at("key")))
      }
    }
    :retire(host) => {
      edit model = models[Int(host)]
      expect admin.post("/machines/{model.id}/retire", "").status() == 204
      model.is_retired = true
    }
    :wait(hours) => {
      move_clock(1h * Int(hours))
      for edit model in models { model.silent_hours += hours }
    }
    :crash => {
      kill()
      start([])
    }
  }
}

fn expect_to_match(models: [Model], mails: [Reply]) {
  sent = mails.map(mail => mail.body.lines()[..2].join(" "))
  expect sent.sorted() == models.flat_map(model => copy model.mails).sorted()
  for model in models {
    for at, key in model.keys {
      works = at == model.keys.size - 1 and not model.is_retired
      expect key.get("/plan").status() == if works { 200 } else { 401 }
    }
  }
}

// In a hurry, each step comes before the watcher has had time to look at what the last one did.
fn compare_with_model(actions: [Action], is_hurried: Bool = false) {
  with_server(() => {
    (admin, since) = (signed_in_admin(), checkpoint())
    var models = Host.all.map(host => {
      machine = enroll(admin, "{host}", allowing(allowance(0)))
      Model { id: machine.id, keys: [machine.agent] }
    })

    for action in actions {
      take_step(action, admin, edit models)
      for host in Host.all { models[Int(host)].note_silence(host) }
      if is_hurried { continue }
      scenarios.wait(2s)
      expect_to_match(models, mailbox.mails(since))
    }

    if is_hurried {
      // A mail that a crash cut short waits for its lease, and may then be sent again as the same
      // one.
      scenarios.wait(30s)
      expect_to_match(models, mailbox.distinct_mails(since))
    }
  })
}

test "keys and mail agree with the model" (actions: Actions) {
  set_time_limit(5m)
  compare_with_model(actions)
}

test "mail agrees with the model, however soon a silence ends" (actions: Actions) {
  set_time_limit(5m)
  compare_with_model([Action.wait(1)] + actions, is_hurried: true)
}

test "keys and mail agree with the model through every kind of step" {
  set_time_limit(120s)
  compare_with_model(
    [
      :wait(1),
      :replace_key(:db1),
      :allow(:db1, 2),
      :send_bad_report(:db1),
      :report(:db2),
      :crash,
      :wait(2),
      :report(:db1),
      :retire(:db1),
      :replace_key(:db1),
      :allow(:db1, 0),
      :report(:db1),
      :wait(2),
    ],
    is_hurried: each(false, true),
  )
}
