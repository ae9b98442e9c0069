import tasks
import server/scenarios { anonymous, day, wait }
import ./scene { add_link, asked_again, ids_on, log_in, shown, sign_up, with_server }

with scenarios

test "only the admin appoints and dismisses moderators" {
  with_server(() => {
    (admin, ann, bo) = (log_in("admin"), sign_up("ann"), sign_up("bo"))
    id = add_link(bo, "https://kites.example")
    expect ann.put("/moderators/ann", "").status() == 403
    expect scene.penalize(ann, id, 50).status() == 403

    expect admin.put("/moderators/ann", "").status() == 204
    expect scene.penalize(ann, id, 50).status() == 200
    expect ann.put("/moderators/bo", "").status() == 403
    expect admin.put("/moderators/nobody", "").status() == 404
    expect admin.delete("/moderators/admin").status() == 403

    expect admin.delete("/moderators/ann").status() == 204
    expect ann.delete("/links/{id}/penalty").status() == 403
  })
}

test "a penalty takes its share off the score, until it's replaced or lifted" {
  with_server(() => {
    (admin, ann) = (log_in("admin"), sign_up("ann"))
    id = add_link(ann, "https://kites.example")
    penalized = scene.penalize(admin, id, 75)
    expect penalized.int_at("score") == 2500 and penalized.text_at("penalty.by") == "admin"
    expect scene.vote(sign_up("bo"), id).int_at("score") == 5000
    expect scene.penalize(admin, id, 10).int_at("score") == 18_000
    expect admin.delete("/links/{id}/penalty").int_at("score") == 20_000

    expect scene.penalize(admin, id, each(-1, 0, 101)).status() == 400
    expect scene.penalize(admin, "unknown", 10).status() == 404
  })
}

test "a full penalty keeps a link off the page from then on, even if it's submitted again" {
  with_server(() => {
    id = add_link(sign_up("ann"), "https://spam.example")
    earlier = anonymous().get("/front")
    _ = scene.penalize(log_in("admin"), id, 100)
    expect add_link(sign_up("bo"), "http://www.spam.example/") == id
    expect ids_on(anonymous().get("/front")).is_empty()
    expect asked_again(earlier).body == earlier.body
  })
}

test "a second chance makes a link new again, and a repeat submission doesn't" {
  with_server(() => {
    overlooked = add_link(sign_up("ann"), "https://kites.example")
    wait(day * each(2, 200))
    bo = sign_up("bo")
    newer = add_link(bo, "https://knots.example")
    _ = add_link(bo, "https://kites.example")
    earlier = anonymous().get("/front")
    expect ids_on(earlier) == [newer, overlooked]

    expect bo.post("/links/{overlooked}/second-chance", "").status() == 403
    granted = log_in("admin").post("/links/{overlooked}/second-chance", "")
    expect granted.int_at("score") == 20_000 and granted.text_at("second_chance.by") == "admin"
    expect ids_on(anonymous().get("/front")) == [overlooked, newer]
    expect asked_again(earlier).body == earlier.body
  })
}

test "a link gets one second chance, even if two are granted at once, and keeps its penalty" {
  with_server(() => {
    (admin, id) = (log_in("admin"), add_link(sign_up("ann"), "https://kites.example"))
    _ = scene.penalize(admin, id, 50)
    statuses = simulate(only: [], () => {
      tasks.map_index(2, _ => admin.post("/links/{id}/second-chance", "").status())
    })

    expect statuses.sorted() == [200, 409]
    expect shown(id).int_at("score") == 5000
  })
}
