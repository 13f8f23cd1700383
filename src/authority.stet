// Adds or replaces the authority's login as the server starts.
import error
import settings
import server/account
import server/members
import server/rules
import server/saved_state { Draft }
import ./state { authority_role, database }

// Makes AUTHORITY_NAME the working authority, if it's set. Fails if it can't, since the earlier
// authority's login may have been stolen.
pub fn appoint() {
  wanted = settings.text("AUTHORITY_NAME")
  if wanted is some(name) and not is_working(name) { refuse_bad_settings(name) }

  add_if_new()

  // The library only logs a warning if it can't save the login, so look for it.
  if wanted is some(name) and not is_working(name) {
    fail error.other(
      "the login in AUTHORITY_NAME couldn't be saved. Check the disk that DATA is on"
    )
  }
}

fn is_working(name: Str) -> Bool {
  member = database.members().any_by_name(name) else return false
  member.role >= authority_role and not member.disabled
}

// Tries the library's rules for a new login, and names the setting that breaks one. Saves nothing.
fn refuse_bad_settings(name: Str) {
  database.change(rules.no_caller(), (_, tx) => {
    tx.rollback()
    _ = members.add_account(edit tx, name, members.no_password(), database)
  }) catch e {
    match e.server_kind() {
      :name_taken => fail settings.invalid(
        "AUTHORITY_NAME",
        "a member or a shut-out authority has that name. Choose another",
      )
      :bad_name | :name_size =>
        fail settings.invalid("AUTHORITY_NAME", "a login can't have that name. Choose another")
      else => fail e
    }
  }

  _ = account.hash_env_password("AUTHORITY_PASSWORD", account.PasswordRules {})
}

// Adds the authority that the settings name, if that name is new, and in the same change shuts out
// every earlier one. They keep their role, so that a reset or a new account still refuses them.
fn add_if_new() {
  members.add_admin_from_env_with(
    "AUTHORITY_NAME",
    "AUTHORITY_PASSWORD",
    database,
    authority_role,
    (Draft { tx, .. }, added) => {
      for member in tx.members.list().items {
        if member.role >= authority_role and member.id != added.id {
          members.disable(edit tx, member.id, members.allowed_by_app(), database)
        }
      }
    },
  )
}
