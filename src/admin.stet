// The admin's account, which comes from the settings ADMIN_EMAIL and ADMIN_PASSWORD.
import backoff
import error
import settings
import server/account
import server/db { Tx }
import server/http { Anyone, NoLimit, Request, Response, SignedIn }
import server/members
import server/members_sql
import server/verbs { Verbs }
import ./access
import ./database { accounts }

pub fn add_routes(edit router: http.Router<Text>) {
  router.write("POST /logout", log_out)
  router.with(members.slow, group => {
    group.write("POST /login", log_in)
    group.write("POST /password", change_password)
  })
}

// The database may drop a connection while the server starts, and `hand_over` is safe to repeat.
// It reads outside its transaction, which `db.transaction` doesn't allow, so the retries are here.
pub fn set_up_account() {
  backoff.retry(() => db.transaction_no_retry(hand_over), is_transient, max_attempts: 10) catch e {
    if setting_at_fault(e) is some(invalid) { fail invalid }
    fail e
  }
}

// The accounts library is written for requests, so it refuses bad input with a 400. The only input
// here is the two settings, and it gives a bad address the code bad_name. Any other status is the
// database's trouble, and no setting's.
fn setting_at_fault(failure: error.Error) -> settings.Invalid? {
  match (failure.status, failure.client_code()) {
    (400, "bad_name") => settings.invalid("ADMIN_EMAIL", "it can't be a login")
    (400, _) => settings.invalid("ADMIN_PASSWORD", failure.reason)
    else => none
  }
}

fn is_transient(failure: error.Error) -> Bool {
  failure.retry_advice() is :retry | :outcome_unknown
}

// There's one admin at a time, so any other ADMIN_EMAIL counts as new, and shuts the last one out.
fn hand_over(edit tx: Tx) {
  // Copies that start at once take turns. `execute` would go on even if it didn't get the lock.
  _ = tx.execute_and_count(database.named_lock("admin"))

  // The library can only read accounts on a connection of its own, which main allows for. That's
  // safe here: the last copy has committed, and this one has written nothing yet.
  address = Env.get("ADMIN_EMAIL") else ""
  (found, everyone) =
    db.outside_transaction(() => { (members_sql.any_by_name(address), members_sql.list().items) })

  allowed = members.allowed_by_app()
  match found {
    none => {
      added = members.add_account(edit tx, address, password_from_settings(), accounts)
      members.confirm_address(edit tx, added.id, address, allowed, accounts)
      members.set_role(edit tx, added.id, access.admin_role, allowed, accounts)
    }
    some(known) => if known.disabled {
      members.set_password(edit tx, known.id, password_from_settings(), allowed, accounts)
      members.enable(edit tx, known.id, allowed, accounts)
    }
  }

  for former in everyone {
    if former.id == found?.id or former.disabled { continue }
    members.disable(edit tx, former.id, allowed, accounts)
  }
}

// This fails with a 400, as the library does, for `setting_at_fault`.
fn password_from_settings() -> members.PasswordHash {
  password = settings.secret("ADMIN_PASSWORD") else fail error.bad_request("it isn't set")

  // A password that nobody can type, as with a stray line break, would lock the admin out.
  bytes = password.expose().exact_bytes()
  if bytes.utf8() is none or bytes.any(byte => byte is 0..=31 | 127) {
    fail error.bad_request("it contains a line break or another control character")
  }

  members.hash_password(password.expose(), accounts)
}

// The library slows down whoever guesses passwords.
fn log_in(_: Anyone<NoLimit>, request: Request) -> Response {
  members.log_in(request, members.login_in(request, "email"), accounts, (_, member) => {
    member.to_response()
  })
}

fn log_out(caller: SignedIn<Text>, request: Request) -> Response {
  members.log_out(request, caller, accounts)
}

// This ends all of the admin's sessions, and replies with a new one. Agents keep their keys.
fn change_password(caller: SignedIn<Text>, request: Request) -> Response {
  (current, wanted) = (account.password_in(request), account.password_in(request, "new_password"))
  members.new_password(
    request,
    caller,
    current,
    wanted,
    accounts,
    (_, member) => member.to_response(),
  )
}
