import server/scenarios { anonymous, as_user, checkpoint, program_is_running, start }
import ./scene { add_link, log_in, sign_up, try_password, with_server }

with scenarios

// An empty setting is one that's unset.
fn restart(name: Str, password: Str) { start(["ADMIN_NAME={name}", "ADMIN_PASSWORD={password}"]) }

test "a start with a new admin password withdraws the old one, and the sessions that it opened" {
  with_server(() => {
    (admin, ann, _) = (log_in("admin"), sign_up("ann"), sign_up("bob"))
    expect admin.put("/moderators/ann", "").status() == 204
    id = add_link(ann, "https://kites.example")

    restart("admin", "second password")
    expect admin.put("/moderators/bob", "").status() == 401
    expect try_password("admin", "admin password").status() == 401
    expect try_password("admin", "second password").status() == 200
    expect scene.penalize(ann, id, 50).status() == 200

    restart("", "")
    expect try_password("admin", "admin password").status() == 401
    again = as_user("admin").with_login(try_password("admin", "second password"))
    expect again.put("/moderators/bob", "").status() == 204
  })
}

test "a start is refused if the admin's new password is too short or too long" {
  with_server(() => {
    since = checkpoint()
    restart("admin", each("short", "seven 7", "a".repeat(4097)))
    expect not program_is_running() and since.was_logged("ADMIN_PASSWORD: it has to be 8 to 4096")

    restart("", "")
    expect try_password("admin", "admin password").status() == 200
  })
}

test "a start that names a moderator changes nothing" {
  with_server(() => {
    (ann, _) = (sign_up("ann"), sign_up("bob"))
    expect log_in("admin").put("/moderators/ann", "").status() == 204

    restart("ann", "third password")
    expect try_password("ann", "ann password").status() == 200
    expect try_password("ann", "third password").status() == 401
    expect ann.put("/moderators/bob", "").text_at("error") == "not_admin"
    expect try_password("admin", "admin password").status() == 200
  })
}
