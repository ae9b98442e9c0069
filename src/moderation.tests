import server/scenarios { anonymous }
import ./scene { add_link, ids_on, log_in, sign_up, with_server }

with scenarios

test "only the admin appoints and dismisses moderators" {
  with_server(() => {
    (admin, ann, bo) = (log_in("admin"), sign_up("ann"), sign_up("bo"))
    id = add_link(bo, "https://kites.example")
    expect ann.put("/moderators/ann", "").status() == 403
    expect scene.penalize(ann, id, 50).status() == 403

    expect admin.put("/moderators/ann", "").status() == 204
    expect scene.penalize(ann, id, 50).status() == 200
    expect ann.put("/moderators/bo", "").status() == 403
    expect admin.put("/moderators/nobody", "").status() == 404
    expect admin.delete("/moderators/admin").status() == 403

    expect admin.delete("/moderators/ann").status() == 204
    expect ann.delete("/links/{id}/penalty").status() == 403
  })
}

test "a penalty takes its share off the score, until it's replaced or lifted" {
  with_server(() => {
    (admin, ann) = (log_in("admin"), sign_up("ann"))
    id = add_link(ann, "https://kites.example")
    penalized = scene.penalize(admin, id, 75)
    expect penalized.int_at("score") == 2500 and penalized.text_at("penalty.by") == "admin"
    expect scene.vote(sign_up("bo"), id).int_at("score") == 5000
    expect scene.penalize(admin, id, 10).int_at("score") == 18_000
    expect admin.delete("/links/{id}/penalty").int_at("score") == 20_000

    expect scene.penalize(admin, id, each(-1, 0, 101)).status() == 400
    expect scene.penalize(admin, "unknown", 10).status() == 404
  })
}

test "a full penalty keeps a link off the page from then on, even if it's submitted again" {
  with_server(() => {
    id = add_link(sign_up("ann"), "https://spam.example")
    earlier = anonymous().get("/front")
    _ = scene.penalize(log_in("admin"), id, 100)
    expect add_link(sign_up("bo"), "http://www.spam.example/") == id
    expect ids_on(anonymous().get("/front")).is_empty()
    expect anonymous().get("/front?at={earlier.text_at("at")}").body == earlier.body
  })
}
