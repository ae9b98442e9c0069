import random
import server/scenarios {
  TestClient, anonymous, as_user, checkpoint, power_loss, program_is_running, set_disk_fault, start,
}
import ./scene { add_link, log_in, sign_up, try_password, with_server }

with scenarios

// An empty setting is one that's unset.
fn restart(name: Str, password: Str) { start(["ADMIN_NAME={name}", "ADMIN_PASSWORD={password}"]) }

test "a start with a new admin password withdraws the old one, and the sessions that it opened" {
  with_server(() => {
    (admin, ann, _) = (log_in("admin"), sign_up("ann"), sign_up("bob"))
    expect admin.put("/moderators/ann", "").status() == 204
    id = add_link(ann, "https://kites.example")

    restart("admin", "second password")
    expect admin.put("/moderators/bob", "").status() == 401
    expect try_password("admin", "admin password").status() == 401
    expect try_password("admin", "second password").status() == 200
    expect scene.penalize(ann, id, 50).status() == 200

    restart("", "")
    expect try_password("admin", "admin password").status() == 401
    again = as_user("admin").with_login(try_password("admin", "second password"))
    expect again.put("/moderators/bob", "").status() == 204
  })
}

test "a start is refused if the admin's new password is too short or too long" {
  with_server(() => {
    since = checkpoint()
    restart("admin", each("short", "seven 7", "a".repeat(4097)))
    expect not program_is_running() and since.was_logged("ADMIN_PASSWORD: it has to be 8 to 4096")
    expect since.exit_codes() == [0, 2]  // The first is the server that was running.

    restart("", "")
    expect try_password("admin", "admin password").status() == 200
  })
}

test "a start that names a moderator changes nothing" {
  with_server(() => {
    (ann, _) = (sign_up("ann"), sign_up("bob"))
    expect log_in("admin").put("/moderators/ann", "").status() == 204

    restart("ann", "third password")
    expect try_password("ann", "ann password").status() == 200
    expect try_password("ann", "third password").status() == 401
    expect ann.put("/moderators/bob", "").text_at("error") == "not_admin"
    expect try_password("admin", "admin password").status() == 200
  })
}

data Account { name: Text, role: Int, password: Text, sessions: List<TestClient> = [] }

// Each account has its role, and opens to its own password and to no other.
fn check_logins(edit accounts: List<Account>, passwords: [Text]) {
  for edit account in accounts {
    for password in passwords.filter(password => password != account.password) {
      expect try_password(account.name, password).status() == 401
    }

    reply = try_password(account.name, account.password)
    expect reply.int_at("role") == account.role
    account.sessions.push(as_user(account.name).with_login(reply))
  }
}

test "after any starts, an admin has the last password given for them, and others their own" (
  seed: u32,
) {
  with_server(() => {
    var rng = random.new(seed)
    _ = (sign_up("ann"), sign_up("bob"))
    expect log_in("admin").put("/moderators/ann", "").status() == 204
    restart("deputy", "deputy password")

    var accounts: List<Account> = [("admin", 2), ("deputy", 2), ("ann", 1), ("bob", 0)].map(
      ((name, role)) => Account { name, role, password: "{name} password" }
    )

    names: List<Text> = ["admin", "ADMIN", " admin ", "deputy", "ann", "bob", ""]
    passwords: List<Text> = ["admin password", "deputy password", " new password ", "short", ""]
    check_logins(edit accounts, [])
    for _ in 0..4 {
      (name, password) = (names[rng.below(names.size)], passwords[rng.below(passwords.size)])
      since = checkpoint()
      restart(name, password)

      named = accounts.find_where(account => {
        account.name == name.trim().lower_ascii() and account.role == 2 and password != ""
      })

      is_refused = named is not none and password == "short"
      expect program_is_running() == not is_refused and since.exit_codes().has(2) == is_refused
      if is_refused { restart("", "") }

      for index, edit account in accounts {
        is_replaced = named == index and not is_refused and password != account.password
        for session in account.sessions {
          expect session.get("/hidden-sites").status() == if is_replaced { 401 } else { 200 }
        }

        if is_replaced { account = Account { ..account, password, sessions: [] } }
      }

      check_logins(edit accounts, passwords[..3])
    }
  })
}

test "whatever fails during a start with a new password, the old one's session is never served" {
  with_server(() => {
    admin = log_in("admin")
    reply = simulate(() => {
      restart("admin", "second password")
      admin.get("/hidden-sites")
    })

    expect reply.end is not :status(200)
    power_loss()
    start([])
    expect admin.get("/hidden-sites").status() == 401
    expect try_password("admin", "admin password").status() == 401
    expect try_password("admin", "second password").status() == 200
  })
}

test "on a full disk, a start serves with the same password, and is refused with a new one" {
  with_server(() => {
    id = add_link(sign_up("ann"), "https://kites.example")
    set_disk_fault(:full)
    start([])
    expect scene.ids_on(anonymous().get("/front")) == [id]

    since = checkpoint()
    restart("admin", "second password")
    expect not program_is_running() and since.was_logged("ADMIN_PASSWORD")
    expect since.exit_codes() == [0, 1]

    set_disk_fault(:ok)
    start([])
    expect try_password("admin", "second password").status() == 200
  })
}
