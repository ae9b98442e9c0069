// A page or an explanation is only given for a time that's final, and never changes afterwards.
import tasks
import server/scenarios { anonymous, hour, move_clock, power_loss, set_disk_fault, start, wait }
import ./scene { add_link, asked_again, ids_on, sign_up, time_of, vote, with_server }

with scenarios

test "a past page is the same after later votes, later links and a power loss" {
  with_server(() => {
    (ann, bo) = (sign_up("ann"), sign_up("bo"))
    (kites, knots) =
      (add_link(ann, "https://kites.example"), add_link(ann, "https://knots.example"))
    page = anonymous().get("/front")

    _ = vote(bo, kites)
    _ = ann.delete("/links/{knots}/vote")
    boats = add_link(bo, "https://boats.example")
    wait(hour)
    power_loss()
    start([])
    expect ids_on(anonymous().get("/front")) == [kites, boats, knots]
    expect asked_again(page).body == page.body

    // Nobody asked for these two at the time.
    expect ids_on(anonymous().get("/front?at={time_of(page) + 30m}")) == [kites, boats, knots]
    expect ids_on(anonymous().get("/front?at=0001-01-01T00:00:00Z")).is_empty()
  })
}

test "setting the machine's clock back doesn't change a past page" {
  with_server(() => {
    (id, bo) = (add_link(sign_up("ann"), "https://kites.example"), sign_up("bo"))
    wait(hour * 2)
    page = anonymous().get("/front")
    move_clock(-1h)
    expect vote(bo, id).int_at("votes") == 2
    expect anonymous().get("/front").int_at("entries.0.link.votes") == 2
    expect asked_again(page).body == page.body
  })
}

test "changes a microsecond apart each have a page of their own, even after a restart" {
  with_server(() => {
    (id, voters) =
      (add_link(sign_up("ann"), "https://kites.example"), [sign_up("bo"), sign_up("cy")])
    wait(hour * 2)
    move_clock(-1h)  // The ledger's clock now moves only by a microsecond for each change.
    pages = voters.map(voter => {
      _ = vote(voter, id)
      anonymous().get("/front")
    })

    expect time_of(pages[1]) - time_of(pages[0]) == 1us
    power_loss()
    start([])
    for page in pages { expect asked_again(page).body == page.body }
  })
}

test "whatever fails, a page that's read during votes never changes" {
  with_server(() => {
    id = add_link(sign_up("ann"), "https://kites.example")
    voters = [sign_up("bo"), sign_up("cy")]
    replies = simulate(() => tasks.map_index(2, i => {
      _ = vote(voters[i], id)
      anonymous().get("/front")
    }))

    for voter in voters { expect vote(voter, id).status() == 200 }
    for page in replies {
      if page.end is :status(200) { expect asked_again(page).body == page.body }
    }
  })
}

test "a time that has just passed waits for a slow vote from before it" {
  with_server(() => {
    (id, bo) = (add_link(sign_up("ann"), "https://kites.example"), sign_up("bo"))
    set_disk_fault(:slow(300ms))
    at = time_of(anonymous().get("/front")) + 100ms
    replies =
      tasks.map_index(2, i => if i == 0 { vote(bo, id) } else { anonymous().get("/front?at={at}") })
    expect replies[1].int_at("entries.0.link.votes") == 2
    wait(5s)
    expect asked_again(replies[1]).body == replies[1].body
  })
}

test "a time that's in the future or malformed is refused" {
  with_server(() => {
    expect anonymous().get("/front?at=9999-01-01T00:00:00Z").text_at("error") == "future"
    expect anonymous().get("/front?at=yesterday").status() == 400
  })
}

test "an explanation of a time that has just passed waits for a slow vote from before it" {
  with_server(() => {
    (id, bo) = (add_link(sign_up("ann"), "https://kites.example"), sign_up("bo"))
    set_disk_fault(:slow(300ms))
    path = "/front/{id}?at={time_of(anonymous().get("/front")) + 100ms}"
    replies = tasks.map_index(2, i => if i == 0 { vote(bo, id) } else { anonymous().get(path) })
    expect replies[1].int_at("link.votes") == 2
    wait(5s)
    expect anonymous().get(path).body == replies[1].body
  })
}

test "a time that isn't final is never explained" {
  with_server(() => {
    id = add_link(sign_up("ann"), "https://kites.example")
    now = time_of(anonymous().get("/front"))
    expect anonymous().get("/front/{id}?at={now + 1m}").text_at("error") == "future"

    set_disk_fault(:full)
    wait(10s)
    saved = time_of(anonymous().get("/front/{id}"))
    expect anonymous().get("/front/{id}?at={saved}").status() == 200
    expect anonymous().get("/front/{id}?at={saved + 1us}").status() == 503
    set_disk_fault(:ok)
  })
}
