// Each machine's agent signs in with a key of its own.
import error
import server/account
import server/api_keys_sql
import server/auth
import server/db { Tx }
import server/http { MaybeStaff, Request, Response, SignedIn }
import server/idempotency_sql
import server/members
import server/row_ids { Id }
import server/verbs { Verbs }
import ./access { Admin, Machines }
import ./database { accounts }
import ./machines

pub fn add_routes(edit router: http.Router<Text>) {
  router.with(members.slow, group => group.write("POST /machines/:id/key", replace_key))
}

// A key outlasts the session that made it, so a session that's older than this needs the password.
const password_grace = 10m

fn replace_key(user: MaybeStaff<Text>, request: Request, id: Id<Machines>) -> Response {
  admin = user.staff else fail error.forbidden()
  caller = user.caller
  members.confirm_caller(
    request,
    caller,
    account.password_if_sent(request),
    accounts,
    password_grace,
  )

  // Keys can't be listed inside the transaction. If another request makes one in between, this one
  // may be refused, and then replaces that key instead.
  loop {
    last = current_key(id)
    return idempotency_sql.write(
      request,
      caller,
      tx => issue_key(edit tx, admin, caller, id, last),
    ) catch failure {
      if failure.status < 500 and current_key(id) != last { continue }
      fail failure
    }
  }
}

fn current_key(id: Id<Machines>) -> Text? {
  api_keys_sql.list_device_keys("{id}").first_where(key => key.active)?.id
}

// The new key takes over the Idempotency-Keys of the one that it replaces, and revokes it.
fn issue_key(
  edit tx: Tx,
  admin: Admin,
  caller: SignedIn<Text>,
  id: Id<Machines>,
  last: Text?,
) -> Response {
  // The key is only saved if its machine is locked and in use, and is left with no other key.
  claim if succeeds {
    any machines.lock_active(_, _, locked) returned _ { locked == id }
  }

  claim before api_keys_sql.add(_, _, _, _, _, rights, max_keys, replaces, _) {
    (any api_keys_sql.device_key_rights(device) returned made {
      device == "{id}" and identical(made, rights)
    })
      and max_keys == 1
      and if replaces is some(ended) {
        last == some(ended.id) and ended.overlap == 0s
      } else {
        last is none
      }
  }

  machines.lock_keys(edit tx, admin, id)
  token = auth.new_prefixed_token("agent_")
  options = api_keys_sql.Options { sessions: accounts.sessions() }
  rights = api_keys_sql.device_key_rights("{id}")
  replaces = last.map(key => auth.Replaces { id: key })
  _ = api_keys_sql.add(
    edit tx,
    caller,
    "agent",
    token,
    options,
    rights,
    max_keys: 1,
    replaces: replaces,
  )
  _ = machines.lock_active(edit tx, admin, id)
  http.json_with_token(201, "key", token)
}
