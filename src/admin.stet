// Who the admin is, which ADMIN_NAME and ADMIN_PASSWORD settle at each start.
import error
import settings
import unicode
import server/account
import server/members
import server/rules
import ./state { admin_role, database }

// Makes the named account the only admin, with just that password. It's one change, so a start that
// fails or is killed changes all of that or none of it.
pub fn apply_settings() {
  name = settings.text("ADMIN_NAME") else return leave_accounts()
  secret = settings.secret("ADMIN_PASSWORD") else return leave_accounts()

  // Joining refuses this too, but hashing a password doesn't, since it isn't given the name.
  if unicode.name_key(secret.expose()) == unicode.name_key(name) {
    fail settings.invalid("ADMIN_PASSWORD", "it can't be the same as ADMIN_NAME")
  }

  new_hash = hash_if_changed(database.state().admin_password_hash)
  password = members.hash_password(secret.expose(), database)
  if database.members().any_by_name(name) is some(member) and member.role < admin_role {
    fail settings.invalid("ADMIN_NAME", "an ordinary account has that name, so choose another")
  }

  database.change(rules.no_caller(), (state, tx) => {
    tx.allow_when_full()
    if new_hash is some(hash) { state.admin_password_hash = hash }

    permission = members.allowed_by_app()
    existing = tx.members.any_by_name(name)
    for member in tx.members.list().items {
      if member.role >= admin_role and member.id != existing?.id {
        members.set_role(edit tx, member.id, 0, permission, database)
      }
    }

    if existing is some(admin) {
      if new_hash is not none {
        members.set_password(edit tx, admin.id, password, permission, database)
      }
    } else {
      admin = members.add_account(edit tx, name, password, database)
      members.set_role(edit tx, admin.id, admin_role, permission, database)
    }
  }) catch error.Error { status: 400, .. } {
    fail settings.invalid("ADMIN_NAME", "joining would refuse that name")
  }
}

// With no hash to compare, the password has to count as changed, or a leaked one might be kept.
fn hash_if_changed(last: Text?) -> Text? {
  hash = last else return account.hash_env_password("ADMIN_PASSWORD", account.PasswordRules {})
  account.hash_env_password_if_changed("ADMIN_PASSWORD", account.PasswordRules {}, hash)
}

fn leave_accounts() {
  if settings.has("ADMIN_NAME") and database.members().list(limit: 1).items.is_empty() {
    fail settings.invalid("ADMIN_PASSWORD", "it isn't set")
  }

  Log.line("ADMIN_NAME and ADMIN_PASSWORD aren't both set, so no account was added or changed")
}
