// Which links are on the current front page, and in what order, through the routes.
import server/scenarios { anonymous, day, wait }
import ./scene {
  add_link, fields_on, hide_site, ids_listed, ids_on, last_reason, log_in, penalize, sign_up, vote,
  with_server,
}

with scenarios

test "votes lift a link until a newer one overtakes it" {
  with_server(() => {
    expect ids_on(anonymous().get("/front")).is_empty()
    (ann, bo) = (sign_up("ann"), sign_up("bo"))
    (kites, knots) =
      (add_link(ann, "https://kites.example"), add_link(ann, "https://knots.example"))
    expect ids_on(anonymous().get("/front")) == [knots, kites]

    _ = vote(bo, kites)
    expect ids_on(anonymous().get("/front")) == [kites, knots]

    wait(day)
    boats = add_link(bo, "https://boats.example")
    expect ids_on(anonymous().get("/front")) == [boats, kites, knots]
  })
}

test "subdomains share their site's three places" {
  with_server(() => {
    ann = sign_up("ann")
    other = add_link(ann, "https://other.example")
    ids = List.filled_by(4, i => add_link(ann, "https://blog{i}.kites.example"))
    expect ids_on(anonymous().get("/front")) == [ids[3], ids[2], ids[1], other]
  })
}

test "two clubs under asn.au neither share three places nor are hidden together" {
  with_server(() => {
    (ann, bo) = (sign_up("ann"), sign_up("bo"))
    for i in 0..3 { _ = add_link(ann, "https://kites.asn.au/{i}") }
    chess = add_link(ann, "https://www.chess.asn.au/")

    expect fields_on(anonymous().get("/front"), "site")
      == ["chess.asn.au", "kites.asn.au", "kites.asn.au", "kites.asn.au"]

    _ = hide_site(bo, "blog.kites.asn.au")
    expect ids_on(bo.get("/front")) == [chess]
  })
}

test "faded links fill a page that has too few fresh ones" {
  with_server(() => {
    faded = add_link(sign_up("ann"), "https://kites.example")
    wait(day * 500)
    fresh = add_link(sign_up("bo"), "https://knots.example")
    page = anonymous().get("/front")
    expect ids_on(page) == [fresh, faded] and page.int_at("entries.1.link.score") == 0
  })
}

test "the page leaves out buried and beaten links, and the list of links leaves out none" {
  with_server(() => {
    ann = sign_up("ann")
    ids = List.filled_by(51, i => add_link(ann, "https://s{i + 1}.example/"))
    _ = penalize(log_in("admin"), ids[50], 100)

    (buried, beaten) = (anonymous().get("/front/{ids[50]}"), anonymous().get("/front/{ids[19]}"))
    expect buried.text_at("left_out") == "buried"
    expect last_reason(buried) == "A penalty of 100% keeps it off the page."
    expect anonymous().get("/front/{ids[20]}").int_at("position") == 30
    expect beaten.text_at("left_out") == "page_full"
    expect last_reason(beaten) == "The 30 places on the page went to links that rank above it."

    expect hide_site(ann, "s50.example").status() == 204
    (first, whole) = (ann.get("/links"), ann.get("/links?limit=200"))
    expect ids_listed(first) == ids[1..].reversed() and first.contains(`"next"`)
    expect ids_listed(whole) == ids.reversed() and not whole.contains(`"next"`)
    for limit in [0, 201] { expect ann.get("/links?limit={limit}").status() == 400 }
  })
}
