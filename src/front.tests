// Draws long histories at random, and compares their pages and explanations with the slow model, or
// with those of a history that has a step left out.
import random
import server/saved_state
import server/scenarios { day }
import ./address { tidied }
import ./ledger { Submission }
import ./model { Account, Action, Event }
import ./standing { Penalty }

// Returns the event as it was logged, at the time that the ledger gave it.
fn do_something(edit ledger: Ledger, edit rng: random.Rng, now: Moment, merges: Bool) -> Event {
  // There are more links than fit on a page, and more from each site than may be on it.
  (member, number) = ("member {rng.below(4)}", rng.below(60))
  (id, site) = ("link {number}", "site{number % 12}.example")
  var actions: List<Action> = [
    :submit,
    :submit,
    :submit,
    :vote,
    :vote,
    :withdraw,
    :second_chance,
    :penalize(25 * rng.below(5)),
    :correct_title(if rng.below(3) == 0 { id } else { "title {rng.below(2)}" }),
  ]

  // Half of the merges are into a few links, so that some groups grow large.
  if merges {
    actions += [
      :merge("link {rng.below(60)}"),
      :merge("link {rng.below(4)}"),
      :undo_merge,
      :undo_merge,
    ]
  }

  action = actions[rng.below(actions.size)]

  role = if action is :submit | :vote | :withdraw { access.member } else { access.moderator }
  var tx = saved_state.fake_tx(member, now, role)
  ledger.catch_up(tx)
  before = copy ledger
  {
    match action {
      :submit => {
        written = if rng.below(2) == 0 {
          "https://{site}/{number}"
        } else {
          "http://www.{site}/{number}/?utm_id=1"
        }

        submission = Submission { address: tidied(written), title: id, member_name: member }
        _ = ledger.submit(tx, id, submission)
      }
      :vote => ledger.vote(tx, id)
      :withdraw => ledger.withdraw_vote(tx, id)
      :second_chance => ledger.grant_second_chance(tx, id, member)
      :merge(into) => ledger.merge(tx, id, into, "Same page", member)
      :undo_merge => ledger.undo_merge(tx, id)
      :correct_title(title) => ledger.correct_title(tx, id, title)
      :penalize(0) => ledger.set_penalty(tx, id, none)
      :penalize(percent) => ledger.set_penalty(tx, id, Penalty { percent, reason: "", by: member })
    }
  } catch refusal {
    expect refusal.status == 404 or refusal.status == if action == :merge(id) { 400 } else { 409 }
  }

  ledger.check_rules(before, edit tx)
  expect tx.broken_rule is none
  Event { at: ledger.now, member, link: id, site, action }
}

fn scored(ledger: Ledger, at: Moment, hidden: [Text]) -> List<(Text, Int)> {
  entries_at(ledger, at, Set.of(hidden)).map(entry => (entry.link.id, Int(entry.link.score)))
}

test "every page agrees with the model, at the time and ever after" (seed: u32, merges: Bool) {
  var rng = random.new(seed), ledger = Ledger.empty(), now = Moment.from_seconds(1_800_000_000)
  var log = List<Event>(), seen = List<(Moment, List<(Text, Int)>)>()
  gaps = [0s, 0s, -1h, 1m, 5h, day * (1 + rng.below(40))]
  for step in 0..250 {
    now += gaps[rng.below(gaps.size)]
    log.push(do_something(edit ledger, edit rng, now, merges))
    if step % 50 == 49 { seen.push((ledger.now, scored(ledger, ledger.now, []))) }
  }

  for (at, page) in seen {
    expect scored(ledger, at, []) == page and page == model.page(log, at, [])

    (nearby, hidden) = (at - gaps[rng.below(gaps.size)] - 1us, ["site{rng.below(12)}.example"])
    expect scored(ledger, nearby, hidden) == model.page(log, nearby, hidden)
    expect entries_at(ledger, nearby, Set.of(hidden))
        .map(entry => (entry.counts.hidden, entry.counts.crowded))
      == model.passed(log, nearby, hidden)
  }
}

fn account_of(ledger: Ledger, id: Str, at: Moment, hidden: [Text]) -> Account? {
  Placing { position, left_out, link, .. } = placing_of(
    ledger,
    id,
    at,
    Set.of(hidden),
  ) catch error.Error { status: 404, .. } {
    return none
  }

  expect (position is none) != (left_out is none)
  Account {
    place: if left_out is some(absence) { absence.name } else { "{position else 0}" },
    title: link.title,
    votes: link.votes,
    penalty: link.penalty?.percent else 0,
    had_second_chance: link.second_chance is not none,
    age_minutes: link.age_minutes,
    score: link.score,
    merged_into: link.merged_into?.id,
    duplicates: link.duplicates else [],
  }
}

test "every link's explanation at an earlier time agrees with the model" (seed: u32, merges: Bool) {
  var rng = random.new(seed), ledger = Ledger.empty(), now = Moment.from_seconds(1_800_000_000)
  var log = List<Event>()
  gaps = [0s, -1h, 1m, 5h, day * (1 + rng.below(10))]
  for _ in 0..300 {
    now += gaps[rng.below(gaps.size)]
    log.push(do_something(edit ledger, edit rng, now, merges))
  }

  (at, hidden) = (log[100 + rng.below(180)].at, ["site{rng.below(12)}.example"])
  for number in 0..60 {
    id = "link {number}"
    expect account_of(ledger, id, at, hidden) == model.account(log, at, hidden, id)
  }
}

test "a merge that's undone leaves every link as it would have been without it" (seed: u32) {
  var rng = random.new(seed), ledger = Ledger.empty()
  for _ in 0..300 {
    _ = do_something(edit ledger, edit rng, ledger.now + 10m, merges: true)
  }

  var untouched = copy ledger
  ids = ledger.newest_ids("", 60).items
  for id in ids.filter(id => ledger.kept_id(id) == id) {
    tx = saved_state.fake_tx("mod", ledger.now + 1m, access.moderator)
    ledger.merge(
      tx,
      id,
      ids[rng.below(ids.size)],
      "A mistake",
      "mod",
    ) catch error.Error { status: 400 | 409, .. } {}
    ledger.undo_merge(tx, id)
  }

  untouched.catch_up(saved_state.fake_tx("", ledger.now))
  for id in ids {
    expect placing_of(ledger, id, ledger.now, Set()) == placing_of(untouched, id, ledger.now, Set())
  }
}

test "corrections leave every explanation as it would have been, but for its title" (seed: u32) {
  var rng = random.new(seed), ledger = Ledger.empty()
  for _ in 0..300 {
    _ = do_something(edit ledger, edit rng, ledger.now + 10m, merges: true)
  }

  var untouched = copy ledger
  ids = ledger.newest_ids("", 60).items
  corrected = ids.filter(_ => rng.below(2) == 0)
  for id in corrected {
    ledger.correct_title(saved_state.fake_tx("mod", ledger.now + 1m, access.moderator), id, "New")
  }

  untouched.catch_up(saved_state.fake_tx("", ledger.now))
  for id in ids {
    var expected = placing_of(untouched, id, ledger.now, Set())
    if corrected.has(id) { expected.link.title = "New" }
    expect placing_of(ledger, id, ledger.now, Set()) == expected
  }
}
