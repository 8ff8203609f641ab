// Compares the server with a plain model of keys, retirement and silence.
import json
import server/scenarios { TestClient, checkpoint, kill, last_as_reply, move_clock, start }
import ./policy { Policy }
import ./scenes { admin_password, agent_with_key, enroll, signed_in_admin, two_days, with_server }

with scenarios

type Host = db1 | db2
type Hours = u8 where it <= 2

type Action =
  | report(Host)
  | send_bad_report(Host)
  | allow(Host, Hours)
  | replace_key(Host)
  | retire(Host)
  | wait(Hours)
  | crash

type Actions = List<Action> where it.size <= 12

// Only the last of `keys` should work.
data Model {
  id: Int,
  keys: List<TestClient>,
  allowed_hours: Int = 0,
  silent_hours: Int = 0,
  is_mailed: Bool = false,
  is_retired: Bool = false,
  mails: Int = 0,
}

fn Model.agent(self) -> TestClient { copy @keys[@keys.size - 1] }

fn Model.is_overdue(self) -> Bool { @silent_hours > @allowed_hours }

// The extra half hour keeps a deadline clear of the seconds that the steps take.
fn allowing(hours: Hours) -> Policy {
  Policy { ..two_days(), max_silence_seconds: 3_600 * Int(hours) + 1_800 }
}

fn take_step(action: Action, admin: TestClient, edit models: [Model]) {
  match action {
    :report(host) => {
      edit model = models[Int(host)]
      expect model.agent().post("/reports", `{}`).status()
        == if model.is_retired { 401 } else { 204 }
      model.silent_hours = 0
    }
    :send_bad_report(host) => {
      model = models[Int(host)]
      body = `{"snapshots":[{"name":"b","taken_at":"2027-03-01T02:00:00Z","base":"unknown"}]}`
      expect model.agent().post("/reports", body).status()
        == if model.is_retired { 401 } else { 409 }
    }
    :allow(host, hours) => {
      edit model = models[Int(host)]
      reply = admin.put("/machines/{model.id}/policy", json.encode(allowing(hours)))
      expect reply.status() == if model.is_retired { 409 } else { 200 }
      model.allowed_hours = hours
    }
    :replace_key(host) => {
      edit model = models[Int(host)]
      body = json.object().put("password", admin_password).finish()
      reply = admin.post("/machines/{model.id}/key", body)
      expect reply.status() == if model.is_retired { 409 } else { 201 }
      if not model.is_retired {
        model.keys.push(agent_with_key("{host}", reply.text_at("key")))
      }
    }
    :retire(host) => {
      edit model = models[Int(host)]
      expect admin.post("/machines/{model.id}/retire", "").status() == 204
      model.is_retired = true
    }
    :wait(hours) => {
      move_clock(1h * Int(hours))
      for edit model in models { model.silent_hours += hours }
    }
    :crash => {
      kill()
      start([])
    }
  }
}

fn compare_with_model(actions: [Action]) {
  with_server(() => {
    (admin, since) = (signed_in_admin(), checkpoint())
    var models = Host.all.map(host => {
      machine = enroll(admin, "{host}", allowing(0))
      Model { id: machine.id, keys: [machine.agent] }
    })

    for action in actions {
      take_step(action, admin, edit models)
      scenarios.wait(2s)
      subjects = since.outgoing_calls("MAIL").map(call => last_as_reply([call]).header("subject"))
      for host in Host.all {
        edit model = models[Int(host)]
        if model.is_overdue() and not model.is_mailed and not model.is_retired { model.mails += 1 }
        model.is_mailed = model.is_overdue()
        expect subjects.count(subject => subject.contains("{host}")) == model.mails

        for at, key in model.keys {
          works = at == model.keys.size - 1 and not model.is_retired
          expect key.get("/plan").status() == if works { 200 } else { 401 }
        }
      }
    }
  })
}

test "keys and mail agree with the model" (actions: Actions) {
  set_time_limit(5m)
  compare_with_model(actions)
}

test "keys and mail agree with the model through every kind of step" {
  set_time_limit(120s)
  compare_with_model([
    :wait(1),
    :replace_key(:db1),
    :allow(:db1, 2),
    :send_bad_report(:db1),
    :report(:db2),
    :crash,
    :wait(2),
    :report(:db1),
    :retire(:db1),
    :replace_key(:db1),
    :allow(:db1, 0),
    :report(:db1),
    :wait(2),
  ])
}
