import random
import tasks
import time
import server/saved_state
import server/scenarios {
  Reply, anonymous, day, hour, move_clock, power_loss, send_sigterm, set_disk_fault, start, wait,
}
import ./address { tidied }
import ./ledger { Submission }
import ./main
import ./model { Account, Action, Event }
import ./scene { add_link, asked_again, fields_on, hide_site, ids_on, sign_up, vote, with_server }

with scenarios

test "votes lift a link until a newer one overtakes it" {
  with_server(() => {
    expect ids_on(anonymous().get("/front")).is_empty()
    (ann, bo) = (sign_up("ann"), sign_up("bo"))
    (kites, knots) =
      (add_link(ann, "https://kites.example"), add_link(ann, "https://knots.example"))
    expect ids_on(anonymous().get("/front")) == [knots, kites]

    _ = vote(bo, kites)
    expect ids_on(anonymous().get("/front")) == [kites, knots]

    wait(day)
    boats = add_link(bo, "https://boats.example")
    expect ids_on(anonymous().get("/front")) == [boats, kites, knots]
  })
}

test "subdomains share their site's three places" {
  with_server(() => {
    ann = sign_up("ann")
    other = add_link(ann, "https://other.example")
    ids = List.filled_by(4, i => add_link(ann, "https://blog{i}.kites.example"))
    expect ids_on(anonymous().get("/front")) == [ids[3], ids[2], ids[1], other]
  })
}

test "two clubs under asn.au neither share three places nor are hidden together" {
  with_server(() => {
    (ann, bo) = (sign_up("ann"), sign_up("bo"))
    for i in 0..3 { _ = add_link(ann, "https://kites.asn.au/{i}") }
    chess = add_link(ann, "https://www.chess.asn.au/")

    expect fields_on(anonymous().get("/front"), "site")
      == ["chess.asn.au", "kites.asn.au", "kites.asn.au", "kites.asn.au"]

    _ = hide_site(bo, "blog.kites.asn.au")
    expect ids_on(bo.get("/front")) == [chess]
  })
}

test "faded links fill a page that has too few fresh ones" {
  with_server(() => {
    faded = add_link(sign_up("ann"), "https://kites.example")
    wait(day * 500)
    fresh = add_link(sign_up("bo"), "https://knots.example")
    page = anonymous().get("/front")
    expect ids_on(page) == [fresh, faded] and page.int_at("entries.1.link.score") == 0
  })
}

fn time_of(page: Reply) -> Moment { time.parse(page.text_at("at")) else panic("`at` is a time") }

test "links age while nobody writes" {
  with_server(() => {
    _ = add_link(sign_up("ann"), "https://kites.example")
    wait(day + 5s)
    expect anonymous().get("/front").int_at("entries.0.link.score") == 2500
  })
}

fn is_current(page: Reply) -> Bool { 0s <= Clock.now() - time_of(page) <= 1s }

// Starts the server, and asks as soon as it listens. The disk is slow, so that the request comes
// before anything that's saved in the background.
fn first_reply(path: Str) -> Reply {
  set_disk_fault(:slow(50ms))
  start([])
  var reply = anonymous().get(path)
  for _ in 0..1000 {
    if reply.end is not :refused { break }
    wait(5ms)
    reply = anonymous().get(path)
  }

  set_disk_fault(:ok)
  reply
}

test "the first page of a new store is current" {
  scenarios.run(main.main, autostart: false, () => { expect is_current(first_reply("/front")) })
}

test "the first page or explanation after three days' outage is current" {
  with_server(() => {
    id = add_link(sign_up("ann"), "https://kites.example")
    send_sigterm()
    wait(day * 3 + 10s)

    (path, link) = each(("/front", "entries.0.link"), ("/front/{id}", "link"))
    first = first_reply(path)
    expect is_current(first)
    expect first.int_at("{link}.age_minutes") == 4320 and first.int_at("{link}.score") == 625
    expect asked_again(first, path).body == first.body
  })
}

type OutageMinutes = Int where 0 <= it <= 200_000

test "however the server stopped, and for however long, its first reply has the ages of now" (
  minutes: OutageMinutes,
  loses_power: Bool,
) {
  with_server(() => {
    id = add_link(sign_up("ann"), "https://kites.example")
    for round, (path, link) in [
      ("/front", "entries.0.link."),
      ("/front/{id}", "link."),
      ("/links", "links.0."),
      ("/links/{id}", ""),
    ] {
      if loses_power { power_loss() } else { send_sigterm() }
      move_clock(1m * minutes + 5s)
      first = first_reply(path)
      expect first.int_at("{link}age_minutes") == minutes * (round + 1)
      if path.starts_with("/front") { expect is_current(first) }
    }
  })
}

test "a start on a full disk, or with the clock set back, serves the last page that was saved" {
  with_server(() => {
    _ = add_link(sign_up("ann"), "https://kites.example")
    page = anonymous().get("/front")
    send_sigterm()
    if each(true, false) {
      wait(hour)
      set_disk_fault(:full)
    } else {
      move_clock(-1h)
    }

    start([])
    expect anonymous().get("/front").body == page.body
    set_disk_fault(:ok)
  })
}

test "a past page is the same after later votes, later links and a power loss" {
  with_server(() => {
    (ann, bo) = (sign_up("ann"), sign_up("bo"))
    (kites, knots) =
      (add_link(ann, "https://kites.example"), add_link(ann, "https://knots.example"))
    page = anonymous().get("/front")

    _ = vote(bo, kites)
    _ = ann.delete("/links/{knots}/vote")
    boats = add_link(bo, "https://boats.example")
    wait(hour)
    power_loss()
    start([])
    expect ids_on(anonymous().get("/front")) == [kites, boats, knots]
    expect asked_again(page).body == page.body

    // Nobody asked for these two at the time.
    expect ids_on(anonymous().get("/front?at={time_of(page) + 30m}")) == [kites, boats, knots]
    expect ids_on(anonymous().get("/front?at=0001-01-01T00:00:00Z")).is_empty()
  })
}

test "setting the machine's clock back doesn't change a past page" {
  with_server(() => {
    (id, bo) = (add_link(sign_up("ann"), "https://kites.example"), sign_up("bo"))
    wait(hour * 2)
    page = anonymous().get("/front")
    move_clock(-1h)
    expect vote(bo, id).int_at("votes") == 2
    expect anonymous().get("/front").int_at("entries.0.link.votes") == 2
    expect asked_again(page).body == page.body
  })
}

test "changes a microsecond apart each have a page of their own, even after a restart" {
  with_server(() => {
    (id, voters) =
      (add_link(sign_up("ann"), "https://kites.example"), [sign_up("bo"), sign_up("cy")])
    wait(hour * 2)
    move_clock(-1h)  // The ledger's clock now moves only by a microsecond for each change.
    pages = voters.map(voter => {
      _ = vote(voter, id)
      anonymous().get("/front")
    })

    expect time_of(pages[1]) - time_of(pages[0]) == 1us
    power_loss()
    start([])
    for page in pages { expect asked_again(page).body == page.body }
  })
}

test "whatever fails, a page that's read during votes never changes" {
  with_server(() => {
    id = add_link(sign_up("ann"), "https://kites.example")
    voters = [sign_up("bo"), sign_up("cy")]
    replies = simulate(() => tasks.map_index(2, i => {
      _ = vote(voters[i], id)
      anonymous().get("/front")
    }))

    for voter in voters { expect vote(voter, id).status() == 200 }
    for page in replies {
      if page.end is :status(200) { expect asked_again(page).body == page.body }
    }
  })
}

test "a time that has just passed waits for a slow vote from before it" {
  with_server(() => {
    (id, bo) = (add_link(sign_up("ann"), "https://kites.example"), sign_up("bo"))
    set_disk_fault(:slow(300ms))
    at = time_of(anonymous().get("/front")) + 100ms
    replies =
      tasks.map_index(2, i => if i == 0 { vote(bo, id) } else { anonymous().get("/front?at={at}") })
    expect replies[1].int_at("entries.0.link.votes") == 2
    wait(5s)
    expect asked_again(replies[1]).body == replies[1].body
  })
}

test "the last page that was saved is served while the disk is full" {
  with_server(() => {
    id = add_link(sign_up("ann"), "https://kites.example")
    set_disk_fault(:full)
    wait(10s)
    page = anonymous().get("/front")
    expect ids_on(page) == [id]
    expect anonymous().get("/front?at={time_of(page) + 5s}").status() == 503
    set_disk_fault(:ok)
  })
}

test "the page is current again as soon as a full disk has room" {
  with_server(() => {
    _ = add_link(sign_up("ann"), "https://kites.example")
    set_disk_fault(:full)
    wait(70s)
    set_disk_fault(:ok)
    wait(5s)
    expect Clock.now() - time_of(anonymous().get("/front")) < 2s
    expect anonymous().get("/front?at={Clock.now() - 3s}").status() == 200
  })
}

type OutageSeconds = Int where 2 <= it <= 300

test "however the disk fails, and for however long, the page is current once it works" (
  seconds: OutageSeconds,
  is_full: Bool,
) {
  with_server(() => {
    set_disk_fault(if is_full { :full } else { :error })
    wait(1s * seconds)
    set_disk_fault(:ok)
    wait(5s)
    expect Clock.now() - time_of(anonymous().get("/front")) < 2s
  })
}

test "a time that's in the future or malformed is refused" {
  with_server(() => {
    expect anonymous().get("/front?at=9999-01-01T00:00:00Z").text_at("error") == "future"
    expect anonymous().get("/front?at=yesterday").status() == 400
  })
}

test "an explanation of a time that has just passed waits for a slow vote from before it" {
  with_server(() => {
    (id, bo) = (add_link(sign_up("ann"), "https://kites.example"), sign_up("bo"))
    set_disk_fault(:slow(300ms))
    path = "/front/{id}?at={time_of(anonymous().get("/front")) + 100ms}"
    replies = tasks.map_index(2, i => if i == 0 { vote(bo, id) } else { anonymous().get(path) })
    expect replies[1].int_at("link.votes") == 2
    wait(5s)
    expect anonymous().get(path).body == replies[1].body
  })
}

test "a time that isn't final is never explained" {
  with_server(() => {
    id = add_link(sign_up("ann"), "https://kites.example")
    now = time_of(anonymous().get("/front"))
    expect anonymous().get("/front/{id}?at={now + 1m}").text_at("error") == "future"

    set_disk_fault(:full)
    wait(10s)
    saved = time_of(anonymous().get("/front/{id}"))
    expect anonymous().get("/front/{id}?at={saved}").status() == 200
    expect anonymous().get("/front/{id}?at={saved + 1us}").status() == 503
    set_disk_fault(:ok)
  })
}

// Returns the event as it was logged, at the time that the ledger gave it.
fn do_something(edit ledger: Ledger, edit rng: random.Rng, now: Moment, merges: Bool) -> Event {
  // There are more links than fit on a page, and more from each site than may be on it.
  (member, number) = ("member {rng.below(4)}", rng.below(60))
  (id, site) = ("link {number}", "site{number % 12}.example")
  var actions: List<Action> = [
    :submit,
    :submit,
    :submit,
    :vote,
    :vote,
    :withdraw,
    :second_chance,
    :penalize(25 * rng.below(5)),
    :correct_title(if rng.below(3) == 0 { id } else { "title {rng.below(2)}" }),
  ]

  // Half of the merges are into a few links, so that some groups grow large.
  if merges {
    actions += [
      :merge("link {rng.below(60)}"),
      :merge("link {rng.below(4)}"),
      :undo_merge,
      :undo_merge,
    ]
  }

  action = actions[rng.below(actions.size)]

  role = if action is :submit | :vote | :withdraw { access.member } else { access.moderator }
  var tx = saved_state.fake_tx(member, now, role)
  ledger.catch_up(tx)
  before = copy ledger
  {
    match action {
      :submit => {
        written = if rng.below(2) == 0 {
          "https://{site}/{number}"
        } else {
          "http://www.{site}/{number}/?utm_id=1"
        }

        submission = Submission { address: tidied(written), title: id, member_name: member }
        _ = ledger.submit(tx, id, submission)
      }
      :vote => ledger.vote(tx, id)
      :withdraw => ledger.withdraw_vote(tx, id)
      :second_chance => ledger.grant_second_chance(tx, id, member)
      :merge(into) => ledger.merge(tx, id, into, "Same page", member)
      :undo_merge => ledger.undo_merge(tx, id)
      :correct_title(title) => ledger.correct_title(tx, id, title)
      :penalize(0) => ledger.set_penalty(tx, id, none)
      :penalize(percent) =>
        ledger.set_penalty(tx, id, score.Penalty { percent, reason: "", by: member })
    }
  } catch refusal {
    expect refusal.status == 404 or refusal.status == if action == :merge(id) { 400 } else { 409 }
  }

  ledger.check_rules(before, edit tx)
  expect tx.broken_rule is none
  Event { at: ledger.now, member, link: id, site, action }
}

fn scored(ledger: Ledger, at: Moment, hidden: [Text]) -> List<(Text, Int)> {
  entries_at(ledger, at, Set.of(hidden)).map(entry => (entry.link.id, Int(entry.link.score)))
}

test "every page agrees with the model, at the time and ever after" (seed: u32, merges: Bool) {
  var rng = random.new(seed), ledger = Ledger.empty(), now = Moment.from_seconds(1_800_000_000)
  var log = List<Event>(), seen = List<(Moment, List<(Text, Int)>)>()
  gaps = [0s, 0s, -1h, 1m, 5h, day * (1 + rng.below(40))]
  for step in 0..250 {
    now += gaps[rng.below(gaps.size)]
    log.push(do_something(edit ledger, edit rng, now, merges))
    if step % 50 == 49 { seen.push((ledger.now, scored(ledger, ledger.now, []))) }
  }

  for (at, page) in seen {
    expect scored(ledger, at, []) == page and page == model.page(log, at, [])

    (nearby, hidden) = (at - gaps[rng.below(gaps.size)] - 1us, ["site{rng.below(12)}.example"])
    expect scored(ledger, nearby, hidden) == model.page(log, nearby, hidden)
    expect entries_at(ledger, nearby, Set.of(hidden))
        .map(entry => (entry.hidden_above, entry.crowded_above))
      == model.passed(log, nearby, hidden)
  }
}

fn account_of(ledger: Ledger, id: Str, at: Moment, hidden: [Text]) -> Account? {
  Placing { position, left_out, link, .. } = placing_of(
    ledger,
    id,
    at,
    Set.of(hidden),
  ) catch error.Error { status: 404, .. } {
    return none
  }

  expect (position is none) != (left_out is none)
  Account {
    place: if left_out is some(absence) { absence.name } else { "{position else 0}" },
    title: link.title,
    votes: link.votes,
    penalty: link.penalty?.percent else 0,
    had_second_chance: link.second_chance is not none,
    age_minutes: link.age_minutes,
    score: link.score,
    merged_into: link.merged_into?.id,
    duplicates: link.duplicates else [],
  }
}

test "every link's explanation at an earlier time agrees with the model" (seed: u32, merges: Bool) {
  var rng = random.new(seed), ledger = Ledger.empty(), now = Moment.from_seconds(1_800_000_000)
  var log = List<Event>()
  gaps = [0s, -1h, 1m, 5h, day * (1 + rng.below(10))]
  for _ in 0..300 {
    now += gaps[rng.below(gaps.size)]
    log.push(do_something(edit ledger, edit rng, now, merges))
  }

  (at, hidden) = (log[100 + rng.below(180)].at, ["site{rng.below(12)}.example"])
  for number in 0..60 {
    id = "link {number}"
    expect account_of(ledger, id, at, hidden) == model.account(log, at, hidden, id)
  }
}

test "a merge that's undone leaves every link as it would have been without it" (seed: u32) {
  var rng = random.new(seed), ledger = Ledger.empty()
  for _ in 0..300 {
    _ = do_something(edit ledger, edit rng, ledger.now + 10m, merges: true)
  }

  var untouched = copy ledger
  ids = ledger.newest_ids("", 60).items
  for id in ids.filter(id => ledger.kept_id(id) == id) {
    tx = saved_state.fake_tx("mod", ledger.now + 1m, access.moderator)
    ledger.merge(
      tx,
      id,
      ids[rng.below(ids.size)],
      "A mistake",
      "mod",
    ) catch error.Error { status: 400 | 409, .. } {}
    ledger.undo_merge(tx, id)
  }

  untouched.catch_up(saved_state.fake_tx("", ledger.now))
  for id in ids {
    expect placing_of(ledger, id, ledger.now, Set()) == placing_of(untouched, id, ledger.now, Set())
  }
}

test "corrections leave every explanation as it would have been, but for its title" (seed: u32) {
  var rng = random.new(seed), ledger = Ledger.empty()
  for _ in 0..300 {
    _ = do_something(edit ledger, edit rng, ledger.now + 10m, merges: true)
  }

  var untouched = copy ledger
  ids = ledger.newest_ids("", 60).items
  corrected = ids.filter(_ => rng.below(2) == 0)
  for id in corrected {
    ledger.correct_title(saved_state.fake_tx("mod", ledger.now + 1m, access.moderator), id, "New")
  }

  untouched.catch_up(saved_state.fake_tx("", ledger.now))
  for id in ids {
    var expected = placing_of(untouched, id, ledger.now, Set())
    if corrected.has(id) { expected.link.title = "New" }
    expect placing_of(ledger, id, ledger.now, Set()) == expected
  }
}

// A request has 256 MiB. This is a thousandth of that, to go with a small flood.
fn page_in_little_memory(ledger: Ledger, hidden: Set<Text>) -> List<Entry> {
  limits = tasks.Limits { memory: 256 << 10 }
  tasks.isolated(limits, () => entries_at(ledger, ledger.now, hidden))
}

fn flood(count: Int, gap: Duration, host_of: fn(Int) -> Text) -> Ledger {
  var ledger = Ledger.empty()
  for n in 0..count {
    tx = saved_state.fake_tx("ann", Moment.from_seconds(1_800_000_000) + gap * n)
    link = tidied("https://{host_of(n)}/{n}")
    _ = ledger.submit(tx, "{n}", Submission { address: link, title: "Spam", member_name: "ann" })
  }

  ledger
}

test "a flood of links doesn't take the front page down" {
  ledger = flood(2000, 0s, n => "{"a".repeat(240)}{n}.com")
  expect page_in_little_memory(ledger, Set()).size == 30
}

test "a page's memory doesn't grow with the links that it leaves out, for whatever cause" {
  // With few sites the page is never full, so even faded links are read.
  (sites, gap) = (each(1, 11, 5000), each(0s, 10m, day))
  ledger = flood(5000, gap, n => "site{n % sites}.example")
  for hidden in [Set<Text>(), Set.of(List.filled_by(11, n => "site{n}.example"))] {
    page = page_in_little_memory(ledger, hidden)
    expect page.size == min(max(sites - hidden.size, 0) * 3, 30)
  }
}
