// Sets up the admin at each start, from ADMIN_NAME and ADMIN_PASSWORD.
import settings
import server/account
import server/members
import server/rules
import ./access
import ./state { database }

// Adds the admin if the name is new. If it's an admin's, this gives them the password or fails, so
// that the server never serves with one that was meant to be withdrawn.
pub fn set_up() {
  members.add_admin_from_env("ADMIN_NAME", "ADMIN_PASSWORD", database, role: access.admin)

  name = settings.text("ADMIN_NAME") else return
  password = settings.secret("ADMIN_PASSWORD") else return
  if database.members().by_name(name.trim()) is some(member) and member.role >= access.admin {
    set_password(member, password)
  }
}

// Saves nothing if the password is the same, so that the server can still start on a full disk.
fn set_password(admin: members.Member, password: settings.Secret) {
  proved require admin.role >= access.admin

  latest = match database.state().admin_passwords.get(admin.id) {
    none => account.hash_env_password("ADMIN_PASSWORD", account.PasswordRules {})
    some(last) => account.hash_env_password_if_changed(
      "ADMIN_PASSWORD",
      account.PasswordRules {},
      last,
    ) else return
  }

  hash = members.hash_password(password.expose(), database)
  database.change(rules.no_caller(), (state, tx) => {
    tx.allow_when_full()
    members.set_password(edit tx, admin.id, hash, members.allowed_by_app(), database)
    state.admin_passwords.put(admin.id, latest)
  }) catch failure {
    Log.line("ADMIN_PASSWORD couldn't be saved, so the server won't start")
    fail failure
  }
}
