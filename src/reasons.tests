import server/scenarios { Reply, anonymous, day, power_loss, start, wait }
import ./scene {
  add_link, asked_again, hide_site, last_reason, log_in, penalize, sign_up, texts_at, vote,
  with_server,
}

with scenarios

test "each position comes with its reasons" {
  with_server(() => {
    (admin, ann) = (log_in("admin"), sign_up("ann"))
    knots = add_link(ann, "https://knots.example")
    _ = vote(admin, knots)
    _ = penalize(admin, knots, 10)
    wait(day + 5s)
    kites = List.filled_by(5, i => add_link(ann, "https://kites.example/{i}"))
    _ = admin.post("/links/{kites[0]}/second-chance", "")
    _ = add_link(ann, "https://boats.example")
    _ = hide_site(ann, "boats.example")

    page = ann.get("/front")
    expect texts_at(page, "entries.0.reasons") == [
      "It has 1 vote.",
      "admin gave it a second chance 0 minutes ago, so each vote is worth 10000.",
      "Its score of 10000 is the best of the links that can be shown.",
      "It moved up past 1 link from sites that you hide.",
    ]

    expect texts_at(page, "entries.1.reasons")
      .has("Its score of 10000 ties with the link above, which is newer.")
    expect texts_at(page, "entries.3.reasons") == [
      "It has 2 votes.",
      "It was submitted 24 hours ago, so each vote is worth 2500.",
      "admin took 10% off its score: Off topic",
      "Its score of 4500 is less than the 10000 of the link above.",
      "It moved up past 1 link from sites that you hide.",
      "It moved up past 2 links from sites that already have 3 on the page.",
    ]

    alone = ann.get("/front/{knots}")
    expect alone.int_at("position") == 4
      and texts_at(alone, "reasons") == texts_at(page, "entries.3.reasons")
  })
}

test "a link that's off the page says why, now or at an earlier time" {
  with_server(() => {
    ann = sign_up("ann")
    kites = List.filled_by(4, i => add_link(ann, "https://kites.example/{i}"))
    earlier = anonymous().get("/front")
    others = List.filled_by(30, i => add_link(ann, "https://site{i}.example"))
    _ = penalize(log_in("admin"), kites[1], 100)
    _ = hide_site(ann, "site5.example")

    expect asked_again(earlier, "/front/{kites[0]}", ann).text_at("left_out") == "site_limit"
    expect ann.get("/front/{kites[0]}").text_at("left_out") == "page_full"
    expect asked_again(earlier, "/front/{kites[1]}", ann).int_at("position") == 3
    expect ann.get("/front/{kites[1]}").text_at("left_out") == "buried"
    expect last_reason(ann.get("/front/{others[5]}")) == "You hide site5.example."
    expect asked_again(earlier, "/front/{others[5]}", ann).status() == 404
  })
}

test "a past explanation is the same after later votes, moderation and a restart" {
  with_server(() => {
    (admin, ann) = (log_in("admin"), sign_up("ann"))
    kites = List.filled_by(4, i => add_link(ann, "https://kites.example/{i}"))
    (buried, hidden) = (add_link(ann, "https://spam.example"), add_link(ann, "https://ads.example"))
    _ = penalize(admin, buried, 100)
    _ = hide_site(ann, "ads.example")
    others = List.filled_by(28, i => add_link(ann, "https://site{i}.example"))
    for id in kites[1..] { _ = vote(admin, id) }

    ids = [kites[3], kites[0], buried, hidden, others[0]]
    replies = ids.map(id => ann.get("/front/{id}"))
    expect replies[0].int_at("position") == 1
    expect replies[1..].map(reply => reply.text_at("left_out"))
      == ["site_limit", "buried", "hidden_site", "page_full"]

    wait(day)
    for id in ids {
      expect ann.delete("/links/{id}/vote").status() == 200
      expect penalize(admin, id, 40).status() == 200
      expect admin.post("/links/{id}/second-chance", "").status() == 200
    }

    power_loss()
    start([])
    for i, reply in replies {
      expect asked_again(reply, "/front/{ids[i]}", ann).body == reply.body
    }
  })
}
