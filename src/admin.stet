// The admin's account, which comes from the settings ADMIN_EMAIL and ADMIN_PASSWORD.
import server/http { Anyone, NoLimit, Request, Response }
import server/members
import server/verbs { Verbs }
import ./access
import ./database { accounts }

pub fn add_routes(edit router: http.Router<Text>) {
  router.with(members.slow, group => group.write("POST /login", log_in))
}

pub fn set_up_account() {
  members.add_admin_from_env("ADMIN_EMAIL", "ADMIN_PASSWORD", accounts, access.admin_role)
}

// The library slows down whoever guesses passwords.
fn log_in(_: Anyone<NoLimit>, request: Request) -> Response {
  members.log_in(request, members.login_in(request, "email"), accounts, (_, member) => {
    member.to_response()
  })
}
