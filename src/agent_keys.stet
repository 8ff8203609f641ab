// Each machine's agent signs in with a key of its own.
import error
import server/account
import server/api_keys_sql
import server/auth
import server/db { Tx }
import server/http { MaybeStaff, Request, Response, SignedIn }
import server/idempotency_sql
import server/members
import server/row_ids { Id }
import server/verbs { Verbs }
import ./access { Admin, Machines }
import ./database { accounts }
import ./machines

pub fn add_routes(edit router: http.Router<Text>) {
  router.with(members.slow, group => group.write("POST /machines/:id/key", replace_key))
}

// A key outlasts the session that made it, so a session that's older than this needs the password.
const password_grace = 10m

fn replace_key(user: MaybeStaff<Text>, request: Request, id: Id<Machines>) -> Response {
  admin = user.staff else fail error.forbidden()
  caller = user.caller
  members.confirm_caller(
    request,
    caller,
    account.password_if_sent(request),
    accounts,
    password_grace,
  )
  idempotency_sql.write(request, caller, tx => issue_key(edit tx, admin, caller, id))
}

fn issue_key(edit tx: Tx, admin: Admin, caller: SignedIn<Text>, id: Id<Machines>) -> Response {
  machines.revoke_keys(edit tx, admin, id)
  _ = machines.lock_active(edit tx, admin, id)
  token = auth.new_prefixed_token("agent_")
  options = api_keys_sql.Options { sessions: accounts.sessions() }
  rights = api_keys_sql.device_key_rights("{id}")
  _ = api_keys_sql.add(edit tx, caller, "agent", token, options, rights)
  http.json_with_token(201, "key", token)
}
