import tasks
import server/scenarios { anonymous, start, wait }
import ./scene { add_link, ids_listed, is_link, shown, sign_up, with_server }

with scenarios

test "a member submits a link" {
  with_server(() => {
    reply = scene.submit(sign_up("ann"), "https://example.com/kites", "Kites")
    expect reply.status() == 201 and reply.int_at("score") == 10_000
    expect reply.text_at("title") == "Kites" and reply.text_at("submitted_by") == "ann"
  })
}

test "a submission needs a member, a title and a web address" {
  with_server(() => {
    expect scene.submit(anonymous(), "https://example.com/").status() == 401
    ann = sign_up("ann")
    expect scene.submit(ann, "https://example.com/", " ").text_at("field") == "title"
    expect scene.submit(ann, "javascript:alert(1)").text_at("field") == "url"
  })
}

test "another spelling is a repeat of the first submission" {
  with_server(() => {
    first = scene.submit(sign_up("ann"), "https://example.com/kites?utm_source=x", "Kites")
    second = scene.submit(sign_up("bo"), "http://www.example.com/kites/", "Look at this")
    expect second.status() == 200 and second.text_at("id") == first.text_at("id")

    link = shown(first.text_at("id"))
    expect link.text_at("url") == "https://example.com/kites" and link.text_at("title") == "Kites"
    expect anonymous().get("/links/unknown").status() == 404
  })
}

test "submissions pool their votes, and a member counts once" {
  with_server(() => {
    (ann, bo, cy) = (sign_up("ann"), sign_up("bo"), sign_up("cy"))
    id = add_link(ann, "https://example.com/kites")
    expect scene.submit(ann, "http://example.com/kites/").int_at("votes") == 1
    expect scene.vote(ann, id).int_at("votes") == 1
    expect scene.submit(bo, "https://example.com/kites#top").int_at("votes") == 2
    expect scene.vote(bo, id).int_at("votes") == 2
    expect scene.vote(cy, id).int_at("votes") == 3
    expect scene.submit(cy, "https://www.example.com/kites").int_at("votes") == 3
  })
}

test "two maps are two links, and neither is the home page" {
  with_server(() => {
    (ann, bo) = (sign_up("ann"), sign_up("bo"))
    maps = ["17/51.5/-0.1", "15/48.85/2.35"].map(place => {
      url = "https://www.openstreetmap.org/#map={place}"
      reply = scene.submit(ann, url)
      expect reply.status() == 201 and reply.text_at("url") == url
      reply.text_at("id")
    })

    london = scene.submit(bo, "http://openstreetmap.org/#map=17/51.5/-0.1&utm_source=x")
    expect london.status() == 200 and london.text_at("id") == maps[0]
    expect london.int_at("votes") == 2
    expect scene.submit(bo, "https://openstreetmap.org/").status() == 201
  })
}

test "noise in a fragment neither splits votes nor reaches readers" {
  with_server(() => {
    (ann, url) = (sign_up("ann"), "https://example.com/a")
    first = scene.submit(ann, "{url}#xtor=RSS-1")
    expect first.status() == 201 and first.text_at("url") == url
    for noise in [
      "#utm_source=x&utm_medium=y", "#:~:text=box/kite", "#top?utm_source=x", "?xtor=RSS-1",
    ] {
      again = scene.submit(ann, "{url}{noise}")
      expect again.status() == 200 and again.text_at("id") == first.text_at("id")
      expect again.text_at("url") == url and again.int_at("votes") == 1
    }
  })
}

test "tracking that's followed by &amp; leaves readers an address that works" {
  with_server(() => {
    (ann, url) = (sign_up("ann"), "https://www.youtube.com/watch?v=abc")
    first = scene.submit(
      ann,
      "https://www.youtube.com/watch?utm_source=rss&amp;utm_medium=feed&amp;v=abc",
    )
    expect first.status() == 201 and first.text_at("url") == url

    again = scene.submit(sign_up("bob"), url)
    expect again.status() == 200 and again.int_at("votes") == 2

    for (written, expected) in [
      ("a?PHPSESSID=ab12&amp;topic=7.0", "a?topic=7.0"),
      ("b#/t?utm_source=x&amp;id=7", "b#/t?id=7"),
      ("c?utm_source=x&amp;id=7&amp;p=2", "c?id=7&amp;p=2"),
      ("d?utm_source=x&amp=1", "d?amp=1"),
    ] {
      reply = scene.submit(ann, "https://f.example/{written}")
      expect reply.status() == 201 and reply.text_at("url") == "https://f.example/{expected}"
    }
  })
}

test "a second # ends a tracking parameter, and what follows still chooses the page" {
  with_server(() => {
    (ann, bob, guide) = (sign_up("ann"), sign_up("bob"), "https://docs.example/#/guide")
    install = scene.submit(ann, "{guide}?utm_source=mail#install")
    expect install.status() == 201 and install.text_at("url") == "{guide}#install"
    upgrade = scene.submit(bob, "{guide}?utm_source=mail#upgrade")
    expect upgrade.status() == 201 and upgrade.text_at("url") == "{guide}#upgrade"

    again = scene.submit(sign_up("cyd"), "{guide}#install#xtor=RSS-1")
    expect again.status() == 200 and again.text_at("id") == install.text_at("id")
    expect again.int_at("votes") == 2

    for page in [1, 2] {
      reply = scene.submit(ann, "https://app.example/#utm_source=x#/p/{page}")
      expect reply.status() == 201 and reply.text_at("url") == "https://app.example/#/p/{page}"
    }
  })
}

test "readers get the first submission's fragment, even if it doesn't choose the page" {
  with_server(() => {
    url = "https://mega.nz/file/abc#KEYkey"
    first = scene.submit(sign_up("ann"), url)
    expect first.status() == 201 and first.text_at("url") == url

    again = scene.submit(sign_up("bo"), "https://mega.nz/file/abc")
    expect again.status() == 200 and again.int_at("votes") == 2 and again.text_at("url") == url
  })
}

test "each sheet is a link, however its fragment is spelled" {
  with_server(() => {
    ann = sign_up("ann")
    sheets = [7, 8].map(gid => scene.submit(ann, "https://example.com/s#gid={gid}"))
    expect sheets.all(sheet => sheet.status() == 201)
    for fragment in ["#gid=%37", "#gid=7:~:text=kite"] {
      again = scene.submit(ann, "https://example.com/s{fragment}")
      expect again.status() == 200 and again.text_at("id") == sheets[0].text_at("id")
    }
  })
}

test "an empty value or an escape within a value is a repeat, but an escaped = after a name isn't" {
  with_server(() => {
    (ann, bob) = (sign_up("ann"), sign_up("bob"))
    for (first, second, status) in [
      ("p?print", "p?print=", 200),
      ("q#/f?q=a=b", "q#/f?q=a%3Db", 200),
      ("r#/f?q=a?b", "r#/f?q=a%3Fb", 200),
      ("s#/f?q=b", "s#/f?q%3Db", 201),
    ] {
      expect scene.submit(ann, "https://a.example/{first}").status() == 201
      reply = scene.submit(bob, "https://a.example/{second}")
      expect reply.status() == status
      if status == 200 {
        expect reply.int_at("votes") == 2 and reply.text_at("url") == "https://a.example/{first}"
      }
    }
  })
}

test "an address has at most 2,048 bytes" {
  with_server(() => {
    (ann, longest) = (sign_up("ann"), "https://a.example/{"a".repeat(2030)}")
    refused = scene.submit(ann, "{longest}a")
    expect refused.status() == 400 and refused.text_at("field") == "url"

    accepted = scene.submit(ann, longest)
    expect accepted.status() == 201
    expect ids_listed(anonymous().get("/links")) == [accepted.text_at("id")]
  })
}

test "a member withdraws only their own vote, and may give it again" {
  with_server(() => {
    (ann, bo) = (sign_up("ann"), sign_up("bo"))
    id = add_link(ann, "https://example.com/kites")
    expect bo.delete("/links/{id}/vote").int_at("votes") == 1
    for _ in 0..2 { expect ann.delete("/links/{id}/vote").int_at("votes") == 0 }
    expect scene.vote(ann, id).int_at("votes") == 1
    expect scene.vote(ann, "unknown").status() == 404
      and ann.delete("/links/unknown/vote").status() == 404
  })
}

const spellings: List<Text> = ["https://example.com/kites", "http://www.example.com/kites/"]

test "members who submit at the same time make one link, with a vote each" {
  with_server(() => {
    members = [sign_up("ann"), sign_up("bo")]
    replies = simulate(only: [], () => {
      tasks.map_index(4, i => scene.submit(members[i / 2], spellings[i % 2]))
    })

    id = replies[0].text_at("id")
    expect replies.count(reply => reply.status() == 201) == 1
    expect replies.all(reply => reply.text_at("id") == id)
    expect shown(id).int_at("votes") == 2
  })
}

test "whatever fails, an acknowledged vote is kept and a retry doesn't count twice" {
  with_server(() => {
    id = add_link(sign_up("ann"), spellings[0])
    voters = [sign_up("bo"), sign_up("cy")]
    replies = simulate(() => tasks.map_index(2, i => scene.vote(voters[i], id)))

    acknowledged = replies.count(reply => reply.end is :status(200))
    expect shown(id).int_at("votes") >= 1 + acknowledged
    for voter in voters { expect scene.vote(voter, id).status() == 200 }
    expect shown(id).int_at("votes") == 3
  })
}

test "every link is listed, newest first, a page at a time" {
  with_server(() => {
    ann = sign_up("ann")
    ids = List.filled_by(3, i => add_link(ann, "https://kites.example/{i}"))
    first = anonymous().get("/links?limit=2")
    expect [first.text_at("links.0.id"), first.text_at("links.1.id")] == [ids[2], ids[1]]

    second = anonymous().get("/links?limit=2&from={first.text_at("next")}")
    expect second.int_at("links.size") == 1 and second.text_at("links.0.id") == ids[0]
    expect not second.contains(`"next"`)
  })
}

test "a member has 1,000 submissions, votes and withdrawals a day" {
  with_server(() => {
    ann = sign_up("ann")
    id = add_link(ann, spellings[0])
    for _ in 0..999 { expect ann.delete("/links/{id}/vote").status() == 200 }
    expect scene.vote(ann, id).status() == 429 and scene.submit(ann, spellings[1]).status() == 429
    expect scene.vote(sign_up("bo"), id).status() == 200

    wait(25h)
    expect scene.vote(ann, id).status() == 200
  })
}

test "a withdrawal beyond the quota changes nothing, and a restart starts the count afresh" {
  with_server(() => {
    ann = sign_up("ann")
    id = add_link(ann, spellings[0])
    for _ in 0..999 { expect scene.vote(ann, id).status() == 200 }
    expect ann.delete("/links/{id}/vote").status() == 429 and is_link(shown(id), id, 1)

    start([])
    expect is_link(ann.delete("/links/{id}/vote"), id, 0)
    why = anonymous().get("/front/{id}")
    expect why.int_at("position") == 1 and why.int_at("link.score") == 0
  })
}
