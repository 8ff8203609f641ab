// The admin's account, which comes from the settings ADMIN_EMAIL and ADMIN_PASSWORD.
import backoff
import error
import settings
import server/account
import server/db
import server/http { Anyone, NoLimit, Request, Response, SignedIn }
import server/members
import server/members_sql
import server/verbs { Verbs }
import ./access
import ./database { accounts }

pub fn add_routes(edit router: http.Router<Text>) {
  router.write("POST /logout", log_out)
  router.with(members.slow, group => {
    group.write("POST /login", log_in)
    group.write("POST /password", change_password)
  })
}

// The database may drop a connection while the server starts. Each step is safe to repeat.
pub fn set_up_account() {
  current = backoff.retry(find_or_add_account, is_transient, max_attempts: 10)
    else fail settings.invalid("ADMIN_EMAIL", "it has no account, so check ADMIN_PASSWORD")

  backoff.retry(() => shut_out_all_but(current), is_transient, max_attempts: 10)
}

fn is_transient(failure: error.Error) -> Bool {
  failure.retry_advice() is :retry | :outcome_unknown
}

fn find_or_add_account() -> members.Member? {
  members.add_admin_from_env("ADMIN_EMAIL", "ADMIN_PASSWORD", accounts, access.admin_role)
  members_sql.any_by_name(Env.get("ADMIN_EMAIL") else "")
}

// There's one admin at a time, so a new ADMIN_EMAIL shuts the last one out.
fn shut_out_all_but(current: members.Member) {
  everyone = members_sql.list().items
  db.transaction(tx => {
    if current.disabled {
      members.enable(edit tx, current.id, members.allowed_by_app(), accounts)
    }

    for former in everyone {
      if former.id == current.id or former.disabled { continue }
      members.disable(edit tx, former.id, members.allowed_by_app(), accounts)
    }
  })
}

// The library slows down whoever guesses passwords.
fn log_in(_: Anyone<NoLimit>, request: Request) -> Response {
  members.log_in(request, members.login_in(request, "email"), accounts, (_, member) => {
    member.to_response()
  })
}

fn log_out(caller: SignedIn<Text>, request: Request) -> Response {
  members.log_out(request, caller, accounts)
}

// This ends all of the admin's sessions, and replies with a new one. Agents keep their keys.
fn change_password(caller: SignedIn<Text>, request: Request) -> Response {
  (current, wanted) = (account.password_in(request), account.password_in(request, "new_password"))
  members.new_password(
    request,
    caller,
    current,
    wanted,
    accounts,
    (_, member) => member.to_response(),
  )
}
