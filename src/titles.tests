// Corrects links' titles, through the routes.
import tasks
import server/scenarios { Reply, anonymous, day, move_clock, power_loss, start, wait }
import ./scene {
  asked_again, correct_title, fields_on, ids_on, is_link, log_in, merge, penalize, shown, sign_up,
  submit, undo_merge, vote, with_server,
}

with scenarios

test "a corrected title is shown everywhere, and outlasts votes, repeats and a power loss" {
  with_server(() => {
    sent = submit(sign_up("ann"), "https://example.com/kites", "Box ktes")
    a = sent.text_at("id")
    _ = vote(sign_up("bob"), a)
    wait(day + 5s)
    (admin, earlier) = (log_in("admin"), shown(a))

    corrected = correct_title(admin, a, "Box kites")
    expect is_link(corrected, a, 2, "Box kites") and corrected.text_at("submitted_by") == "ann"
    expect corrected.text_at("submitted_at") == sent.text_at("submitted_at")
    expect corrected.int_at("age_minutes") == 1440 and corrected.int_at("score") == 5000
    expect corrected.body == earlier.body.replace("Box ktes", "Box kites")
    expect anonymous().get("/front").json_at("entries.0.link") == corrected.body
    expect anonymous().get("/front/{a}").json_at("link") == corrected.body
    expect anonymous().get("/links").json_at("links.0") == corrected.body
    expect shown(a).body == corrected.body

    repeat = submit(sign_up("cyd"), "https://example.com/kites?utm_source=x", "Kites!")
    expect is_link(repeat, a, 3, "Box kites")
    expect is_link(vote(admin, a), a, 4, "Box kites")
    expect is_link(admin.delete("/links/{a}/vote"), a, 3, "Box kites")
    for title in ["Box kites", "Box kites (2019)"] {
      expect is_link(correct_title(admin, a, title), a, 3, title)
    }

    power_loss()
    start([])
    expect is_link(shown(a), a, 3, "Box kites (2019)")
  })
}

test "a correction needs a moderator, a valid title and a link" {
  with_server(() => {
    (admin, ann) = (log_in("admin"), sign_up("ann"))
    sent = submit(ann, "https://example.com/knots", "Knots")
    a = sent.text_at("id")
    expect correct_title(ann, a, "Bends").status() == 403
    expect correct_title(anonymous(), a, "Bends").status() == 401

    bob = sign_up("bob")
    _ = admin.put("/moderators/bob", "")
    for body in ["", `{}`, `{"title":null}`] {
      expect bob.put("/links/{a}/title", body).status() == 400
    }

    for title in ["", " ", "Two\nlines", "a".repeat(301)] {
      for id in [a, "unknown"] { expect correct_title(bob, id, title).status() == 400 }
    }

    for unknown in ["unknown", "x".repeat(4000)] {
      expect correct_title(bob, unknown, "Bends").status() == 404
    }

    expect shown(a).body == sent.body
    longest = "é".repeat(300)
    expect is_link(correct_title(bob, a, longest), a, 1, longest)
  })
}

test "each link of a group keeps its own title, through an undo or a merge" {
  with_server(() => {
    admin = log_in("admin")
    a = submit(sign_up("ann"), "https://a.example", "Video").text_at("id")
    b = submit(sign_up("bob"), "https://b.example", "Vidoe").text_at("id")
    kept = merge(admin, b, a)

    duplicate = correct_title(admin, b, "Short video")
    expect is_link(duplicate, b, 1, "Short video") and duplicate.text_at("merged_into.id") == a
    merged = anonymous().get("/front")
    expect ids_on(merged) == [a] and merged.json_at("entries.0.link") == kept.body
    expect is_link(kept, a, 2, "Video")

    expect is_link(correct_title(admin, a, "Kite video"), a, 2, "Kite video")
    expect shown(b).body == duplicate.body
    _ = undo_merge(admin, b)
    undone = anonymous().get("/front")
    expect ids_on(undone) == [b, a] and fields_on(undone, "title") == ["Short video", "Kite video"]

    expect is_link(merge(admin, a, b), b, 2, "Short video")
    expect is_link(shown(a), a, 1, "Kite video")
  })
}

test "a correction neither moves a link nor brings a buried one back" {
  with_server(() => {
    (admin, ann) = (log_in("admin"), sign_up("ann"))
    a = submit(ann, "https://a.example", "Ktes").text_at("id")
    b = submit(ann, "https://b.example", "Knts").text_at("id")
    entries = anonymous().get("/front").json_at("entries")
    _ = correct_title(admin, a, "Kites")
    page = anonymous().get("/front")
    expect ids_on(page) == [b, a] and page.json_at("entries") == entries.replace("Ktes", "Kites")

    _ = penalize(admin, b, 100)
    expect is_link(correct_title(admin, b, "Knots"), b, 1, "Knots")
    expect anonymous().get("/front/{b}").text_at("left_out") == "buried"

    _ = admin.delete("/links/{b}/penalty")
    lifted = anonymous().get("/front")
    expect ids_on(lifted) == [b, a] and fields_on(lifted, "title") == ["Knots", "Kites"]
  })
}

test "a past page or explanation keeps the title that it had, even if the clock is set back" {
  with_server(() => {
    admin = log_in("admin")
    a = submit(admin, "https://example.com/kites", "Box ktes").text_at("id")
    wait(2h)
    move_clock(each(0s, -1h))

    // The first title comes back in between.
    var seen = List<(Text, Reply)>()
    for title in ["Box kites", "Box ktes", "Box kites (2019)"] {
      for path in ["/front", "/front/{a}"] { seen.push((path, anonymous().get(path))) }
      _ = correct_title(admin, a, title)
      expect fields_on(anonymous().get("/front"), "title") == [title]
    }

    power_loss()
    start([])
    for (path, reply) in seen { expect asked_again(reply, path).body == reply.body }
  })
}

test "whatever fails while corrections race a vote, none that was acknowledged is lost" {
  with_server(() => {
    (admin, ann) = (log_in("admin"), sign_up("ann"))
    a = submit(admin, "https://a.example", "Video").text_at("id")
    b = submit(admin, "https://b.example", "Vidoe").text_at("id")
    _ = merge(admin, b, a)
    replies = simulate(() => tasks.map_index(3, i => match i {
      0 => correct_title(admin, a, "Kite video")
      1 => correct_title(admin, b, "Short video")
      else => vote(ann, b)
    }))

    if replies[0].end is :status(200) { expect shown(a).text_at("title") == "Kite video" }
    if replies[1].end is :status(200) { expect shown(b).text_at("title") == "Short video" }
    if replies[2].end is :status(200) { expect shown(a).int_at("votes") == 2 }

    expect vote(ann, b).status() == 200
    expect is_link(correct_title(admin, a, "Kite video"), a, 2, "Kite video")
    expect is_link(correct_title(admin, b, "Short video"), b, 2, "Short video")
  })
}
