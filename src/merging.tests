// Merges links and undoes that, through the routes.
import tasks
import server/scenarios { Reply, TestClient, anonymous, day, power_loss, start, wait }
import ./scene {
  add_link, asked_again, hide_site, ids_on, is_link, last_reason, log_in, merge, penalize, shown,
  sign_up, texts_at, undo_merge, vote, with_server,
}

with scenarios

fn conflict_in(reply: Reply) -> Text {
  expect reply.status() == 409
  reply.text_at("error")
}

test "a duplicate leaves the page and says why, until the merge is undone" {
  with_server(() => {
    (admin, ann) = (log_in("admin"), sign_up("ann"))
    (a, b) = (add_link(ann, "https://a.example"), add_link(ann, "https://b.example"))
    _ = penalize(admin, b, each(10, 100))
    _ = hide_site(ann, "b.example")
    (links, page) = (ann.get("/links").body, anonymous().get("/front").json_at("entries"))
    expect not links.contains("merged_into") and not links.contains("duplicates")

    kept = merge(admin, b, a)
    expect kept.text_at("id") == a and texts_at(kept, "duplicates") == [b]
    expect not kept.contains("merged_into") and not shown(b).contains("duplicates")
    for reader in [ann, anonymous()] {
      expect ids_on(reader.get("/front")) == [a] and not reader.get("/front").contains("moved up")
      why = reader.get("/front/{b}?at={shown(b).text_at("merged_into.at")}")
      expect why.text_at("left_out") == "merged" and why.text_at("link.merged_into.by") == "admin"
      expect last_reason(why) == "admin merged it into link {a}: Same video"
    }

    expect ann.get("/links").text_at("links.0.merged_into.id") == a
    expect undo_merge(admin, b).text_at("id") == b
    expect ann.get("/links").body == links and anonymous().get("/front").json_at("entries") == page
  })
}

test "only the kept link's site counts, for the three places and for hiding" {
  with_server(() => {
    (ann, bob) = (sign_up("ann"), sign_up("bob"))
    four = List.filled_by(4, i => add_link(ann, "https://a.example/{i}"))
    kept = add_link(ann, "https://b.example")
    _ = merge(log_in("admin"), four[3], kept)
    expect ids_on(anonymous().get("/front")) == [kept, four[2], four[1], four[0]]

    _ = hide_site(ann, "a.example")
    _ = hide_site(bob, "b.example")
    expect ids_on(ann.get("/front")) == [kept]
    expect ids_on(bob.get("/front")) == [four[2], four[1], four[0]]
  })
}

test "a refused or repeated merge changes nothing, and nor does moderating a duplicate" {
  with_server(() => {
    (admin, ann) = (log_in("admin"), sign_up("ann"))
    (a, b) = (add_link(ann, "https://a.example"), add_link(ann, "https://b.example"))
    c = add_link(ann, "https://c.example")
    _ = merge(admin, b, a)
    links = ann.get("/links").body

    for (id, into) in [(c, b), (b, c), (a, b)] {
      expect conflict_in(merge(admin, id, into)) == "merged"
    }

    expect conflict_in(merge(admin, a, c)) == "has_duplicates"
    for id in [a, b, c] { expect merge(admin, id, id).status() == 400 }
    expect merge(admin, c, a, "").status() == 400
    for unknown in ["unknown", "", "x".repeat(16_000)] {
      expect merge(admin, c, unknown).status() == 404 and merge(admin, b, unknown).status() == 404
    }

    for into in [b, "unknown"] { expect merge(admin, "unknown", into).status() == 404 }
    expect undo_merge(admin, "unknown").status() == 404
    expect merge(ann, c, a).status() == 403 and undo_merge(ann, b).status() == 403
    expect merge(anonymous(), c, a).status() == 401 and undo_merge(anonymous(), b).status() == 401

    expect merge(admin, b, a, "A new reason").text_at("id") == a
    expect shown(b).text_at("merged_into.reason") == "Same video"
    for id in [a, c] { expect undo_merge(admin, id).body == shown(id).body }

    expect conflict_in(penalize(admin, b, 50)) == "merged"
    expect conflict_in(admin.delete("/links/{b}/penalty")) == "merged"
    expect conflict_in(admin.post("/links/{b}/second-chance", "")) == "merged"
    expect ann.get("/links").body == links
  })
}

test "a link has at most 50 duplicates, listed in the order that they were submitted" {
  with_server(() => {
    (admin, ann) = (log_in("admin"), sign_up("ann"))
    (a, c) = (add_link(ann, "https://a.example"), add_link(ann, "https://c.example"))
    copies = List.filled_by(50, i => add_link(ann, "https://b.example/{i}"))
    for i in 0..50 { expect merge(admin, copies[i * 7 % 50], a).status() == 200 }
    expect conflict_in(merge(admin, c, a)) == "too_many_duplicates"
    expect texts_at(merge(admin, copies[0], a), "duplicates") == copies

    d = add_link(ann, "https://d.example")
    _ = merge(admin, d, c)
    expect conflict_in(merge(admin, c, a)) == "has_duplicates"
    for id in [d, copies[0]] { _ = undo_merge(admin, id) }
    expect texts_at(merge(admin, c, a), "duplicates") == [c] + copies[1..]
  })
}

// Ann and Bob vote for the first, and Bob and Cyd for the second.
fn one_video_twice(ann: TestClient, bob: TestClient, cyd: TestClient) -> (Text, Text) {
  (a, b) = (add_link(ann, "https://youtube.com/watch?v=abc"), add_link(bob, "https://youtu.be/abc"))
  _ = vote(bob, a)
  _ = vote(cyd, b)
  (a, b)
}

test "a group pools its votes, each stays with its own link, and the past shows what was in force" {
  with_server(() => {
    (admin, ann, bob) = (log_in("admin"), sign_up("ann"), sign_up("bob"))
    (a, b) = one_video_twice(ann, bob, sign_up("cyd"))
    paths: List<Text> = ["/front", "/front/{a}", "/front/{b}"]
    before_merge = paths.map(path => anonymous().get(path))

    kept = merge(admin, b, a)
    expect is_link(kept, a, 3) and kept.int_at("score") == 30_000
    expect texts_at(kept, "duplicates") == [b]
    expect is_link(shown(b), b, 2) and shown(b).text_at("merged_into.id") == a
    after_merge = paths.map(path => anonymous().get(path))
    expect ids_on(after_merge[0]) == [a] and after_merge[2].text_at("left_out") == "merged"
    expect texts_at(after_merge[1], "reasons") == [
      "It has 3 votes.",
      "It was submitted 0 minutes ago, so each vote is worth 10000.",
      "Its votes include those for 1 duplicate, and each member counts once.",
      "Its score of 30000 is the best of the links that can be shown.",
    ]

    expect is_link(scene.submit(sign_up("dee"), "https://youtu.be/abc?utm_source=x"), a, 4)
    expect is_link(vote(ann, b), a, 4)
    expect is_link(bob.delete("/links/{b}/vote"), a, 3)
    before_undo = paths.map(path => anonymous().get(path))
    expect is_link(undo_merge(admin, b), b, 3) and is_link(shown(a), a, 1)
    page = anonymous().get("/front")
    expect ids_on(page) == [b, a]
    expect not page.contains("merged_into") and not page.contains("duplicate")

    power_loss()
    start([])
    for (replies, votes) in [(before_merge, 2), (after_merge, 3), (before_undo, 3)] {
      expect replies[1].int_at("link.votes") == votes
      for i, reply in replies { expect asked_again(reply, paths[i]).body == reply.body }
    }
  })
}

test "a withdrawal through a link that I never voted for still removes my vote from its group" {
  with_server(() => {
    (admin, ann, cyd) = (log_in("admin"), sign_up("ann"), sign_up("cyd"))
    (a, b) = one_video_twice(ann, sign_up("bob"), cyd)
    c = add_link(admin, "https://youtube.com/embed/abc")
    for id in [b, c] { _ = merge(admin, id, a) }
    expect is_link(cyd.delete("/links/{each(a, c)}/vote"), a, 3) and is_link(shown(b), b, 1)
    expect is_link(ann.delete("/links/{b}/vote"), a, 2)
    for id in [b, c] { expect is_link(undo_merge(admin, id), id, 1) }
    expect is_link(shown(a), a, 1)
  })
}

test "moderators who merge at the same time make neither a circle nor a chain" {
  with_server(() => {
    admin = log_in("admin")
    ids = List.filled_by(3, i => add_link(admin, "https://site{i}.example"))
    statuses = simulate(only: [], () => {
      tasks.map_index(3, i => merge(admin, ids[i], ids[(i + 1) % 3]).status())
    })

    expect statuses.sorted() == [200, 409, 409] and ids_on(anonymous().get("/front")).size == 2
  })
}

test "whatever fails while a merge races a vote and a withdrawal, each vote stays with its link" {
  with_server(() => {
    (admin, ann, bob) = (log_in("admin"), sign_up("ann"), sign_up("bob"))
    (a, b) = one_video_twice(ann, bob, sign_up("cyd"))
    _ = simulate(() => tasks.map_index(3, i => match i {
      0 => merge(admin, b, a)
      1 => vote(admin, b)
      else => ann.delete("/links/{a}/vote")
    }))

    expect shown(a).contains("duplicates") == shown(b).contains("merged_into")
    expect merge(admin, b, a).status() == 200 and vote(admin, b).status() == 200
    expect is_link(ann.delete("/links/{a}/vote"), a, 3)
    expect is_link(undo_merge(admin, b), b, 3) and is_link(shown(a), a, 1)
  })
}

test "a group ages from its earliest submission, and a second chance is the kept link's alone" {
  with_server(() => {
    older = add_link(sign_up("ann"), "https://o.example")
    for name in ["bob", "cyd"] { _ = vote(sign_up(name), older) }
    wait(day + 5s)
    (admin, sent) = (log_in("admin"), scene.submit(sign_up("dee"), "https://n.example", "Newer"))
    newer = sent.text_at("id")

    kept = merge(admin, older, newer)
    expect is_link(kept, newer, 4)
    expect kept.int_at("age_minutes") == 1440 and kept.int_at("score") == 10_000
    for field in ["url", "site", "title", "submitted_by", "submitted_at"] {
      expect kept.text_at(field) == sent.text_at(field)
    }

    expect anonymous().get("/front").text_at("entries.0.reasons.1")
      == "Its age comes from its duplicate {older}, which was submitted 24 hours ago, "
        + "so each vote is worth 2500."

    expect admin.post("/links/{newer}/second-chance", "").int_at("score") == 40_000
    expect not anonymous().get("/front").contains("age comes from")
    undone = undo_merge(admin, older)
    expect undone.int_at("score") == 7500 and not undone.contains("second_chance")
    expect shown(newer).int_at("score") == 10_000
  })
}

test "a kept link has its duplicate's second chance, and not its penalty" {
  with_server(() => {
    p = add_link(sign_up("ann"), "https://p.example")
    wait(day * 2)
    admin = log_in("admin")
    chance = admin.post("/links/{p}/second-chance", "").json_at("second_chance")
    _ = penalize(admin, p, 100)
    wait(day + 5s)
    q = add_link(sign_up("bob"), "https://q.example")
    _ = penalize(admin, q, 50)

    kept = merge(admin, p, q)
    expect is_link(kept, q, 2) and kept.int_at("score") == 2500
    expect kept.json_at("second_chance") == chance
    page = anonymous().get("/front")
    expect ids_on(page) == [q]
      and page.text_at("entries.0.reasons.1")
        == "Its age comes from its duplicate {p}, which admin gave a second chance 24 hours ago, "
          + "so each vote is worth 2500."

    expect conflict_in(admin.post("/links/{q}/second-chance", "")) == "already_granted"
    expect conflict_in(admin.post("/links/{p}/second-chance", "")) == "merged"
    expect conflict_in(admin.delete("/links/{p}/penalty")) == "merged"

    _ = undo_merge(admin, p)
    expect anonymous().get("/front/{p}").text_at("left_out") == "buried"
    expect shown(q).int_at("score") == 5000
  })
}

test "a tie goes by the group's age" {
  with_server(() => {
    admin = log_in("admin")
    ids = List.filled_by(3, i => add_link(admin, "https://site{i}.example"))
    _ = merge(admin, ids[0], ids[2])
    expect ids_on(anonymous().get("/front")) == [ids[1], ids[2]]
  })
}

test "a faded link gets on a full page by its duplicate's second chance" {
  with_server(() => {
    faded = add_link(sign_up("ann"), "https://faded.example")
    wait(day * 200)
    admin = log_in("admin")
    ids = List.filled_by(32, i => add_link(admin, "https://site{i}.example"))
    _ = admin.post("/links/{ids[0]}/second-chance", "")
    _ = merge(admin, ids[0], faded)
    expect ids_on(anonymous().get("/front"))[0] == faded
  })
}
