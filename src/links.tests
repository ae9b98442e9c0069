import server/scenarios { anonymous }
import ./scene { sign_up, with_server }

with scenarios

test "a member submits a link" {
  with_server(() => {
    reply = scene.submit(sign_up("ann"), "https://example.com/kites", "Kites")
    expect reply.status() == 201
    expect reply.text_at("title") == "Kites" and reply.text_at("submitted_by") == "ann"
  })
}

test "a submission needs a member and a title" {
  with_server(() => {
    expect scene.submit(anonymous(), "https://example.com/").status() == 401
    expect scene.submit(sign_up("ann"), "https://example.com/", " ").status() == 400
  })
}
