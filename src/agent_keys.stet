// Each machine's agent signs in with a key of its own.
import error
import client/new_token { NewToken }
import server/account
import server/api_keys_sql
import server/auth
import server/db { Tx }
import server/http { MaybeStaff, Request, Response, SignedIn }
import server/idempotency_sql
import server/members
import server/row_ids { Id }
import server/verbs { Verbs }
import ./access { Admin, Machines }
import ./database { accounts }
import ./machines

pub fn add_routes(edit router: http.Router<Text>) {
  router.with(members.slow, group => group.write("POST /machines/:id/key", replace_key))
}

// A key outlasts the session that made it, so a session that's older than this needs the password.
const password_grace = 10m

fn replace_key(user: MaybeStaff<Text>, request: Request, id: Id<Machines>) -> Response {
  admin = user.staff else fail error.forbidden()
  caller = user.caller
  members.confirm_caller(
    request,
    caller,
    account.password_if_sent(request),
    accounts,
    password_grace,
  )

  // A try only loses to a request that has changed the key. So this ends once those that are
  // racing it have each had their turn, or else at the request's time limit.
  loop {
    if try_to_replace_key(request, admin, caller, id) is some(reply) { return reply }
  }
}

// Returns none if it lost a race with another request that changed the machine's key. That can
// happen because the library can't list keys inside the transaction, so `last` may be out of date.
fn try_to_replace_key(
  request: Request,
  admin: Admin,
  caller: SignedIn<Text>,
  id: Id<Machines>,
) -> Response? {
  last = current_key(id)
  idempotency_sql.write(
    request,
    caller,
    tx => issue_key(edit tx, admin, caller, id, last),
  ) catch failure {
    if is_refusal(failure) and current_key(id) != last { return none }
    fail failure
  }
}

// A refusal is rolled back. After a 5xx the key may have been saved, and be the very one that's
// new.
fn is_refusal(failure: error.Error) -> Bool { failure.status < 500 }

fn current_key(id: Id<Machines>) -> Text? {
  api_keys_sql.list_device_keys("{id}").first_where(key => key.active)?.id
}

fn issue_key(
  edit tx: Tx,
  admin: Admin,
  caller: SignedIn<Text>,
  id: Id<Machines>,
  last: Text?,
) -> Response {
  // The key is only saved if its machine is locked and in use, and is left with no other key.
  claim if succeeds {
    any machines.lock_active(_, _, locked) returned _ { locked == id }
  }

  claim before api_keys_sql.add(_, _, _, _, _, rights, max_keys, replaces, _) {
    (any api_keys_sql.device_key_rights(device) returned made {
      device == "{id}" and identical(made, rights)
    })
      and max_keys == 1
      and if replaces is some(ended) {
        last == some(ended.id) and ended.overlap == 0s
      } else {
        last is none
      }
  }

  machines.lock_keys(edit tx, admin, id)
  token = auth.new_prefixed_token("agent_")
  add_key(edit tx, caller, id, token, last)

  // Adding the key has locked the last one. A report locks its key and then its machine, so taking
  // this lock any sooner could deadlock. An unknown or retired machine rolls the key back.
  machines.lock_active(edit tx, admin, id)
  http.json_with_token(201, "key", token)
}

// The new key revokes `last`, and takes over its Idempotency-Keys. This fails with a 4xx if the
// machine has any other key.
fn add_key(edit tx: Tx, caller: SignedIn<Text>, id: Id<Machines>, token: NewToken, last: Text?) {
  options = api_keys_sql.Options { sessions: accounts.sessions() }
  rights = api_keys_sql.device_key_rights("{id}")
  replaces = last.map(key => auth.Replaces { id: key })
  _ = api_keys_sql.add(
    edit tx,
    caller,
    "agent",
    token,
    options,
    rights,
    max_keys: 1,
    replaces: replaces,
  )
}
