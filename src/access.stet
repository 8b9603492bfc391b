// Who is calling. Nobody can sign up, so the only accounts are administrators' that main has added.
import server/auth
import server/http
import server/members_sql

pub const accounts = members_sql.Accounts {}
pub const admin_role = 1

// A handler that takes this runs only for an administrator's session.
pub type Admin = http.Staff<Text>

pub fn sign_in(request: http.SignInRequest) -> auth.SignIn<Text> {
  members_sql.identify_caller(request, accounts)
}
