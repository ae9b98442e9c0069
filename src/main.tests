// Tests that find every route by themselves.
import server/access_test { Customer }
import server/request_search
import server/scenarios
import ./scene { add_link, hide_site, log_in, sign_up, vote, with_server }

with scenarios

fn set_up_member(name: Str) -> Customer {
  (member, spare) = (sign_up(name), log_in(name))
  id = add_link(member, "https://{name}.example/kites")
  _ = vote(member, id)
  _ = hide_site(member, "{name}-dislikes.example")

  admin = log_in("admin")
  overlooked = add_link(member, "https://{name}.example/knots")
  _ = admin.post("/links/{overlooked}/second-chance", "")
  _ = scene.penalize(admin, id, 50)
  duplicate = add_link(member, "https://{name}.example/box-kites")
  _ = scene.merge(admin, duplicate, overlooked)
  _ = scene.undo_merge(admin, duplicate)
  _ = scene.merge(admin, duplicate, id)
  _ = scene.correct_title(admin, duplicate, "Box kites")
  _ = admin.put("/moderators/{name}", "")
  _ = admin.delete("/moderators/{name}")
  Customer {
    people: [member],
    staff: [admin],
    staff_only: [
      "/moderators/*", "/links/:id/penalty", "/links/:id/second-chance", "/links/:id/merge",
      "/links/:id/title",
    ],
    leavers: [(spare, spare.new_request("POST", "/logout", ""))],
  }
}

test "no sequence of requests breaks a rule or causes a panic" (seed: request_search.Seed) {
  request_search.run(with_server, seed, set_up_member)
}

// Links are public, and any member may vote for one.
test "members' hidden sites are kept apart, and only staff can moderate" {
  set_time_limit(5m)
  access_test.run(with_server, set_up_member, [
    :shared("/front/*"),
    :shared("/links"),
    :shared("/links/:id"),
    :shared("/links/:id/vote"),
  ])
}
