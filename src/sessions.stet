// The routes for an administrator's own session and password.
import json { Json }
import server/account { Password }
import server/http { Anyone, NoLimit, Request, Response, SignedIn }
import server/members
import server/verbs { Verbs }
import ./access { accounts }
import ./turns

pub fn add_routes(edit router: http.Router<Text>) {
  router.with(members.slow, group => {
    group.write("POST /login", log_in)
    group.with(turns.outlasts_changes, inner => inner.write("POST /password", change_password))
  })

  router.with(turns.outlasts_changes, group => group.write("POST /logout", log_out))
}

// The library slows down whoever guesses passwords.
fn log_in(_: Anyone<NoLimit>, request: Request) -> Response {
  members.log_in_by_name(request, accounts)
}

fn log_out(caller: SignedIn<Text>, request: Request) -> Response {
  turns.one_at_a_time("log out {caller.id}", () => members.log_out(request, caller, accounts))
}

data NewPassword is Json { old_password: Password, new_password: Password }

fn change_password(caller: SignedIn<Text>, request: Request, form: NewPassword) -> Response {
  turns.one_at_a_time(
    "password of {caller.id}",
    () => members.new_password(
      request,
      caller,
      form.old_password,
      form.new_password,
      accounts,
      (_, member) => { member.to_response() },
    ),
  )
}
