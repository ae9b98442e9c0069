import server/scenarios { anonymous }
import ./scene { sign_up, with_server }

with scenarios

test "a member submits a link" {
  with_server(() => {
    reply = scene.submit(sign_up("ann"), "https://example.com/kites", "Kites")
    expect reply.status() == 201
    expect reply.text_at("title") == "Kites" and reply.text_at("submitted_by") == "ann"
  })
}

test "a submission needs a member, a title and a web address" {
  with_server(() => {
    expect scene.submit(anonymous(), "https://example.com/").status() == 401
    ann = sign_up("ann")
    expect scene.submit(ann, "https://example.com/", " ").text_at("field") == "title"
    expect scene.submit(ann, "javascript:alert(1)").text_at("field") == "url"
  })
}

test "another spelling is merged into the first submission" {
  with_server(() => {
    first = scene.submit(sign_up("ann"), "https://example.com/kites?utm_source=x", "Kites")
    second = scene.submit(sign_up("bo"), "http://www.example.com/kites/", "Look at this")
    expect second.status() == 200 and second.text_at("id") == first.text_at("id")

    shown = anonymous().get("/links/{first.text_at("id")}")
    expect shown.text_at("url") == "https://example.com/kites" and shown.text_at("title") == "Kites"
    expect anonymous().get("/links/unknown").status() == 404
  })
}
