// The routes for joining, logging in and out, and changing or resetting a password. Nobody can
// delete their login, since the register of accounts has to keep saying who owns each one.
import error
import json { Json }
import unicode
import server/account { Password }
import server/http { Anyone, NoLimit, Request, Response, SignedIn, Staff }
import server/members
import server/verbs { Verbs }
import ./inputs { NoQuery }
import ./people { person_named }
import ./state { Person, database }

pub fn add_routes(edit router: http.Router<Text>) {
  router.write("POST /logout", log_out)

  // These hash a password, so they get a longer time limit. server/members limits their rate.
  router.with(members.slow, group => {
    group.write("POST /join", join)
    group.write("POST /login", log_in)
    group.write("POST /password", change_password)
    group.write("POST /password-resets", reset_password)
  })
}

fn join(_: Anyone<NoLimit>, request: Request) -> Response {
  members.sign_up_by_name(request, database)
}

fn log_in(_: Anyone<NoLimit>, request: Request) -> Response {
  members.log_in_by_name(request, database)
}

fn log_out(caller: SignedIn<Text>, request: Request) -> Response {
  members.log_out(request, caller, database)
}

// This is the one rule for joining that server/members doesn't also apply to a new password.
fn refuse_name_as_password(name: Str, password: Str) {
  if unicode.lower(password) == unicode.lower(name) {
    fail error.bad_request("The password can't be the member's name.", code: "bad_password")
  }
}

data PasswordChange is Json { password: Password, new_password: Text }

fn change_password(
  caller: SignedIn<Text>,
  request: Request,
  _: NoQuery,
  change: PasswordChange,
) -> Response {
  new_password = Password(change.new_password)
  members.new_password(request, caller, change.password, new_password, database, (_, member) => {
    refuse_name_as_password(member.name, change.new_password)
    member.to_response()
  })
}

data PasswordReset is Json { name: Text, new_password: Text }
data ResetView is Json { id: Text, name: Text }

fn reset_password(caller: Staff<Text>, _: NoQuery, reset: PasswordReset) -> ResetView {
  hash = members.hash_password(reset.new_password, database)

  // `change` ignores an idempotency key. `write` keeps nothing of a request that has a password, so
  // it would take any other reset with that key for a retry.
  database.change(caller, (_, tx) => {
    Person { id, name } = person_named(tx, reset.name)

    // `as_staff` only covers lower roles, so an authority's name gets 403.
    members.set_password(edit tx, id, hash, members.as_staff(caller), database)
    refuse_name_as_password(name, reset.new_password)
    ResetView { id, name }
  })
}
