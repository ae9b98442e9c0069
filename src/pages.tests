// Which links are on the current front page, and in what order, through the routes.
import server/scenarios { anonymous, day, wait }
import ./scene { add_link, fields_on, hide_site, ids_on, sign_up, vote, with_server }

with scenarios

test "votes lift a link until a newer one overtakes it" {
  with_server(() => {
    expect ids_on(anonymous().get("/front")).is_empty()
    (ann, bo) = (sign_up("ann"), sign_up("bo"))
    (kites, knots) =
      (add_link(ann, "https://kites.example"), add_link(ann, "https://knots.example"))
    expect ids_on(anonymous().get("/front")) == [knots, kites]

    _ = vote(bo, kites)
    expect ids_on(anonymous().get("/front")) == [kites, knots]

    wait(day)
    boats = add_link(bo, "https://boats.example")
    expect ids_on(anonymous().get("/front")) == [boats, kites, knots]
  })
}

test "subdomains share their site's three places" {
  with_server(() => {
    ann = sign_up("ann")
    other = add_link(ann, "https://other.example")
    ids = List.filled_by(4, i => add_link(ann, "https://blog{i}.kites.example"))
    expect ids_on(anonymous().get("/front")) == [ids[3], ids[2], ids[1], other]
  })
}

test "two clubs under asn.au neither share three places nor are hidden together" {
  with_server(() => {
    (ann, bo) = (sign_up("ann"), sign_up("bo"))
    for i in 0..3 { _ = add_link(ann, "https://kites.asn.au/{i}") }
    chess = add_link(ann, "https://www.chess.asn.au/")

    expect fields_on(anonymous().get("/front"), "site")
      == ["chess.asn.au", "kites.asn.au", "kites.asn.au", "kites.asn.au"]

    _ = hide_site(bo, "blog.kites.asn.au")
    expect ids_on(bo.get("/front")) == [chess]
  })
}

test "faded links fill a page that has too few fresh ones" {
  with_server(() => {
    faded = add_link(sign_up("ann"), "https://kites.example")
    wait(day * 500)
    fresh = add_link(sign_up("bo"), "https://knots.example")
    page = anonymous().get("/front")
    expect ids_on(page) == [fresh, faded] and page.int_at("entries.1.link.score") == 0
  })
}
