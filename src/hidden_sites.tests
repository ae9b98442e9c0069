import tasks
import server/scenarios { anonymous, wait }
import server/two_worlds
import ./scene { add_link, ids_on, sign_up, with_server }

with scenarios

test "a hidden site is left off that member's pages, past ones too, until it's unhidden" {
  with_server(() => {
    (ann, bo) = (sign_up("ann"), sign_up("bo"))
    knots = add_link(ann, "https://knots.example")
    kites = add_link(ann, "https://blog.kites.example/a")
    earlier = anonymous().get("/front").text_at("at")

    for _ in 0..2 {
      expect bo.put("/hidden-sites/WWW.Kites.example.", "").status() == 204
    }

    expect bo.get("/hidden-sites").json_at("sites") == `["kites.example"]`
    expect ids_on(bo.get("/front")) == [knots] and ids_on(bo.get("/front?at={earlier}")) == [knots]
    expect ids_on(ann.get("/front")) == [kites, knots]

    expect bo.delete("/hidden-sites/kites.example").status() == 204
    expect ids_on(bo.get("/front")) == [kites, knots]
  })
}

test "hiding a site makes room for other links" {
  with_server(() => {
    ann = sign_up("ann")
    ids = List.filled_by(31, i => add_link(ann, "https://site{i}.example"))
    _ = ann.put("/hidden-sites/site30.example", "")
    expect ids_on(ann.get("/front")) == ids[..30].reversed()
  })
}

test "a member hides at most 1,000 sites, and only real host names" {
  with_server(() => {
    ann = sign_up("ann")
    expect ann.put("/hidden-sites/not%20a%20host", "").status() == 400
    for i in 0..1000 {
      expect ann.put("/hidden-sites/site{i}.example", "").status() == 204
    }

    expect ann.put("/hidden-sites/extra.example", "").text_at("error") == "too_many_sites"
  })
}

test "a member has 2,000 hides and unhides a day, apart from their votes" {
  with_server(() => {
    (ann, bo, path) = (sign_up("ann"), sign_up("bo"), "/hidden-sites/example.com")
    id = add_link(ann, "https://example.com/")
    for _ in 0..1000 {
      expect bo.put(path, "").status() == 204 and bo.delete(path).status() == 204
    }

    expect bo.put(path, "").status() == 429 and bo.get("/hidden-sites").json_at("sites") == "[]"
    expect scene.vote(bo, id).status() == 200 and ids_on(bo.get("/front")) == [id]
    expect ann.put(path, "").status() == 204

    wait(23h)
    expect bo.put(path, "").status() == 429
    wait(2h)
    expect bo.put(path, "").status() == 204
  })
}

test "a member's sessions share the quota, even at the same time, and a refusal changes nothing" {
  with_server(() => {
    sessions = [sign_up("bo"), scene.log_in("bo")]
    for _ in 0..1999 {
      expect sessions[0].delete("/hidden-sites/example.com").status() == 204
    }

    replies = tasks.map_index(4, i => sessions[i % 2].put("/hidden-sites/site{i}.example", ""))
    expect replies.map(reply => reply.status()).sorted() == [204, 429, 429, 429]

    winner = replies.find_where(reply => reply.status() == 204) else panic("one was accepted")
    expect sessions[1].delete("/hidden-sites/site{winner}.example").status() == 429
    expect sessions[1].get("/hidden-sites").json_at("sites") == "[\"site{winner}.example\"]"
  })
}

test "a host that's too long to hide isn't accepted" {
  with_server(() => {
    (ann, longest) = (sign_up("ann"), "{"a".repeat(249)}.com")
    expect scene.submit(ann, "https://a{longest}/").status() == 400
    expect scene.submit(ann, "https://{longest}/").status() == 201
    expect ann.put("/hidden-sites/{longest}", "").status() == 204
  })
}

type LabelSize = Int where 1 <= it <= 300

test "whatever link is accepted, it can be hidden by its host or by its shown site" (
  size: LabelSize,
) {
  with_server(() => {
    (ann, label) = (sign_up("ann"), "a".repeat(size))
    hosts = ["{label}", "{label}.com.", "www.{label}.co.uk", "{label}.b.com", "[::{size}]"]
    for host in hosts {
      link = scene.submit(ann, "https://{host}/")
      if link.status() == 400 and size > 200 { continue }
      for name in [host, link.text_at("site")] {
        path = "/hidden-sites/{name.percent_encode()}"
        expect ann.put(path, "").status() == 204
        expect not ids_on(ann.get("/front")).has(link.text_at("id"))
        expect ann.delete(path).status() == 204
        expect ids_on(ann.get("/front")).has(link.text_at("id"))
      }
    }
  })
}

test "nobody else can tell what Ann hides" {
  two_worlds.run(with_server, worlds => {
    (ann, bo) = (sign_up("ann"), sign_up("bo"))
    (admin, id) = (scene.log_in("admin"), add_link(bo, "https://kites.example"))
    _ = worlds.secretly(
      owner: ann,
      outsiders: [bo, admin, anonymous()],
      () => ann.put("/hidden-sites/kites.example", ""),
    )

    _ = admin.post("/links/{id}/second-chance", "")
    _ = admin.delete("/links/{id}/penalty")
    _ = admin.put("/moderators/ann", "")
    _ = admin.delete("/moderators/ann")
  })
}

test "a reader whose session has ended is told so, and isn't shown their hidden sites" {
  with_server(() => {
    ann = sign_up("ann")
    _ = add_link(ann, "https://kites.example")
    _ = ann.put("/hidden-sites/kites.example", "")
    _ = ann.post("/logout", "")
    expect ann.get("/front").status() == 401
  })
}
