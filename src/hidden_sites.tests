import tasks
import server/scenarios { anonymous, wait }
import server/two_worlds
import ./scene {
  add_link, asked_again, hidden_by, hide_site, ids_on, sign_up, unhide_site, with_server,
}

with scenarios

test "a hidden site is left off that member's pages, past ones too, until it's unhidden" {
  with_server(() => {
    (ann, bo) = (sign_up("ann"), sign_up("bo"))
    knots = add_link(ann, "https://knots.example")
    kites = add_link(ann, "https://blog.kites.example/a")
    earlier = anonymous().get("/front")

    for _ in 0..2 { expect hide_site(bo, "WWW.Kites.example.").status() == 204 }

    expect hidden_by(bo) == ["kites.example"]
    expect ids_on(bo.get("/front")) == [knots]
      and ids_on(asked_again(earlier, "/front", bo)) == [knots]
    expect ids_on(ann.get("/front")) == [kites, knots]

    expect unhide_site(bo, "kites.example").status() == 204
    expect ids_on(bo.get("/front")) == [kites, knots]
  })
}

test "hiding a site makes room for other links" {
  with_server(() => {
    ann = sign_up("ann")
    ids = List.filled_by(31, i => add_link(ann, "https://site{i}.example"))
    _ = hide_site(ann, "site30.example")
    expect ids_on(ann.get("/front")) == ids[..30].reversed()
  })
}

test "a member hides at most 1,000 sites, and only real host names" {
  with_server(() => {
    ann = sign_up("ann")
    expect hide_site(ann, "not%20a%20host").status() == 400
    for i in 0..1000 { expect hide_site(ann, "site{i}.example").status() == 204 }

    expect hide_site(ann, "extra.example").text_at("error") == "too_many_sites"
  })
}

test "a member has 2,000 hides and unhides a day, apart from their votes" {
  with_server(() => {
    (ann, bo, site) = (sign_up("ann"), sign_up("bo"), "example.com")
    id = add_link(ann, "https://example.com/")
    for _ in 0..1000 {
      expect hide_site(bo, site).status() == 204 and unhide_site(bo, site).status() == 204
    }

    expect hide_site(bo, site).status() == 429 and hidden_by(bo).is_empty()
    expect scene.vote(bo, id).status() == 200 and ids_on(bo.get("/front")) == [id]
    expect hide_site(ann, site).status() == 204

    wait(23h)
    expect hide_site(bo, site).status() == 429
    wait(2h)
    expect hide_site(bo, site).status() == 204
  })
}

test "a member's sessions share the quota, even at the same time, and a refusal changes nothing" {
  with_server(() => {
    sessions = [sign_up("bo"), scene.log_in("bo")]
    for _ in 0..1999 {
      expect unhide_site(sessions[0], "example.com").status() == 204
    }

    replies = tasks.map_index(4, i => hide_site(sessions[i % 2], "site{i}.example"))
    expect replies.map(reply => reply.status()).sorted() == [204, 429, 429, 429]

    winner = replies.find_where(reply => reply.status() == 204) else panic("one was accepted")
    expect unhide_site(sessions[1], "site{winner}.example").status() == 429
    expect hidden_by(sessions[1]) == ["site{winner}.example"]
  })
}

test "a host that's too long to hide isn't accepted" {
  with_server(() => {
    (ann, longest) = (sign_up("ann"), "{"a".repeat(249)}.com")
    expect scene.submit(ann, "https://a{longest}/").status() == 400
    expect scene.submit(ann, "https://{longest}/").status() == 201
    expect hide_site(ann, longest).status() == 204
  })
}

type LabelSize = Int where 1 <= it <= 300

test "whatever link is accepted, it can be hidden by its host or by its shown site" (
  size: LabelSize,
) {
  with_server(() => {
    (ann, label) = (sign_up("ann"), "a".repeat(size))
    hosts = ["{label}", "{label}.com.", "www.{label}.co.uk", "{label}.b.com", "[::{size}]"]
    for host in hosts {
      link = scene.submit(ann, "https://{host}/")
      if link.status() == 400 and size > 200 { continue }
      for name in [host, link.text_at("site")] {
        expect hide_site(ann, name.percent_encode()).status() == 204
        expect not ids_on(ann.get("/front")).has(link.text_at("id"))
        expect unhide_site(ann, name.percent_encode()).status() == 204
        expect ids_on(ann.get("/front")).has(link.text_at("id"))
      }
    }
  })
}

test "nobody else can tell what Ann hides" {
  two_worlds.run(with_server, worlds => {
    (ann, bo) = (sign_up("ann"), sign_up("bo"))
    (admin, id) = (scene.log_in("admin"), add_link(bo, "https://kites.example"))
    _ = worlds.secretly(
      owner: ann,
      outsiders: [bo, admin, anonymous()],
      () => hide_site(ann, "kites.example"),
    )

    _ = admin.post("/links/{id}/second-chance", "")
    _ = admin.delete("/links/{id}/penalty")
    _ = admin.put("/moderators/ann", "")
    _ = admin.delete("/moderators/ann")
  })
}

test "a reader whose session has ended is told so, and isn't shown their hidden sites" {
  with_server(() => {
    ann = sign_up("ann")
    _ = add_link(ann, "https://kites.example")
    _ = hide_site(ann, "kites.example")
    _ = ann.post("/logout", "")
    expect ann.get("/front").status() == 401
  })
}
