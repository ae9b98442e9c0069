// These tests break each rule on purpose. The routes never do, so nothing else would notice if a
// rule were weakened or removed.
import ./address { tidied }

const start = Moment.from_seconds(1_800_000_000)

// Returns the rule that Bo breaks by this edit, to a ledger in which Ann has submitted "kites",
// "knots" and its duplicate "bends".
fn broken_by(make_edit: fn(edit Ledger, Tx) fails error.Error, role: Int = access.member) -> Text? {
  var before = Ledger {}
  earlier_tx = saved_state.fake_tx("ann", start - 1h)
  for id in ["knots", "bends"] {
    saved = tidied("https://example.com/{id}")
    _ = before.submit(earlier_tx, id, Submission { address: saved, title: id, member_name: "ann" })
  }

  before.merge(earlier_tx, "bends", "knots", "Same page", "ann")
  _ = submit_as(edit before, "ann", "kites", tidied("https://example.com/kites"))

  var after = copy before, tx = saved_state.fake_tx("bo", start + 1h, role)
  make_edit(edit after, tx)
  after.check_rules(before, edit tx)
  tx.broken_rule.map(failure => "{failure.text()}")
}

fn breaks(
  words: Str,
  role: Int = access.member,
  make_edit: fn(edit Ledger, Tx) fails error.Error,
) -> Bool {
  broken_by(make_edit, role) is some(rule) and rule.contains(words)
}

test "an ordinary vote breaks no rule" {
  expect broken_by((ledger, tx) => ledger.vote(tx, "kites")) is none
}

test "the past can't be changed" {
  expect breaks("clock", (ledger, _) => ledger.now = start - 1us)
  expect breaks("never edited", (ledger, _) => ledger.links.remove("kites"))
  expect breaks("history", (ledger, _) => ledger.history.remove(("kites", start)))
  expect breaks("history", (ledger, _) => {
    ledger.history.insert(("kites", start + each(-1us, 1us)), ledger.standing("kites"))
  })
}

test "a member can change only their own votes" {
  expect breaks("their own", (ledger, tx) => {
    ledger.votes.remove(("kites", "ann"))
    ledger.count_and_record(tx, "kites", ledger.standing("kites"))
  })
}

test "a link's votes are the number of members who vote for it" {
  expect breaks("number of members", (ledger, _) => ledger.votes.insert(("kites", "bo"), Vote {}))
  expect breaks("number of members", (ledger, _) => {
    ledger.now += 1s
    ledger.history.insert(("kites", ledger.now), Standing { ..ledger.standing("kites"), votes: 2 })
  })
}

test "only a moderator can penalize a link" {
  penalty = Penalty { percent: 50, reason: "Off topic", by: "bo" }
  expect breaks("moderator", (ledger, tx) => ledger.set_penalty(tx, "kites", penalty))
}

test "only a moderator can grant a second chance" {
  expect breaks("moderator", (ledger, tx) => ledger.grant_second_chance(tx, "kites", "bo"))
}

test "not even a moderator can restart a link's age without a second chance" {
  expect breaks("one second chance", access.moderator, (ledger, tx) => {
    ledger.count_and_record(tx, "kites", Standing { ..ledger.standing("kites"), aged_from: tx.now })
  })
}

test "a second chance can be granted, and never taken back or granted again" {
  expect broken_by((ledger, tx) => ledger.grant_second_chance(tx, "kites", "bo"), access.moderator)
    is none

  granted = Standing {
    votes: 1,
    aged_from: start,
    second_chance: SecondChance { at: start, by: "" },
  }

  later = start + 1h
  again = Standing { votes: 1, aged_from: later, second_chance: SecondChance { at: later, by: "" } }
  expect not keeps_its_age(granted, each(again, Standing { ..granted, second_chance: none }), later)
}

test "only a moderator can merge a link or undo that" {
  expect breaks("moderator", (ledger, tx) => ledger.merge(tx, "kites", "knots", "Same page", "bo"))
  expect breaks("moderator", (ledger, tx) => ledger.undo_merge(tx, "bends"))
}

test "neither a merge nor an undo can bring a vote with it" {
  expect breaks("changes a vote", access.moderator, (ledger, tx) => {
    ledger.votes.insert(("knots", "bo"), Vote {})
    if each(true, false) {
      ledger.merge(tx, "kites", "knots", "Same page", "bo")
    } else {
      ledger.undo_merge(tx, "bends")
    }
  })
}

test "a merge or an undo can't be made on one side only" {
  expect breaks("name each other", access.moderator, (ledger, tx) => {
    merged_into = ledger.standing("bends").merged_into
    ledger.count_and_record(tx, "kites", Standing { ..ledger.standing("kites"), merged_into })
    ledger.count_and_record_too("knots", ledger.standing("knots"))
  })

  id = each("knots", "bends")
  expect breaks("name each other", access.moderator, (ledger, tx) => {
    ledger.count_and_record(tx, id, Standing {
      ..ledger.standing(id),
      merged_into: none,
      group: none,
    })
  })
}

test "a kept link can't miss a vote for its duplicate" {
  expect breaks("group's votes", (ledger, tx) => {
    ledger.votes.insert(("bends", "bo"), Vote {})
    ledger.count_and_record(tx, "bends", ledger.standing("bends"))
    ledger.count_and_record_too("knots", ledger.standing("knots"))
  })
}

test "only a moderator can correct a title" {
  id = each("kites", "knots", "bends")
  expect breaks("moderator", (ledger, tx) => ledger.correct_title(tx, id, "New"))
  expect broken_by((ledger, tx) => ledger.correct_title(tx, id, "New"), access.moderator) is none
}

test "a correction can't bring a vote or a penalty with it, even for another link" {
  expect breaks("nothing else", access.moderator, (ledger, tx) => {
    ledger.votes.insert(("kites", "bo"), Vote {})
    ledger.correct_title(tx, "kites", "Box kites")
  })

  expect breaks("nothing else", access.moderator, (ledger, tx) => {
    penalty = Penalty { percent: 50, reason: "Off topic", by: "bo" }
    ledger.correct_title(tx, "kites", "Box kites")
    ledger.count_and_record_too("knots", Standing { ..ledger.standing("knots"), penalty })
  })
}

fn submit_as(edit ledger: Ledger, member: Str, new_id: Str, saved: Address) -> Text {
  submission = Submission { address: saved, title: "Kites", member_name: member }
  ledger.submit(saved_state.fake_tx(member, start), new_id, submission)
}

// An earlier release left a session in the path.
fn saved_with_session(session: Str) -> Address {
  Address {
    url: "https://example.com/kites;jsessionid={session}",
    identity: "example.com/kites%3Bjsessionid%3D{session}?",
    site: "example.com",
  }
}

test "a link that was saved before tidying improved still takes repeats" {
  var ledger = Ledger {}
  _ = submit_as(edit ledger, "ann", "kites", saved_with_session("A1"))
  for member in ["ann", "bo"] {
    expect submit_as(edit ledger, member, member, tidied(saved_with_session("A1").url)) == "kites"
  }

  expect ledger.standing("kites").votes == 2
}

test "of links that now prove to be one page, the tidiest takes repeats, or else the oldest" {
  var ledger = Ledger {}
  plain = tidied("https://example.com/kites")
  _ = submit_as(edit ledger, "ann", "1", saved_with_session("B"))
  _ = submit_as(edit ledger, "bo", "2", saved_with_session("A"))
  expect submit_as(edit ledger, "cy", "3", plain) == "1"

  ledger.links.insert("4", Link {
    address: plain,
    title: "",
    submitted_by: "",
    submitted_at: start,
  })

  expect ledger.id_with(plain.identity) == "4"
}

test "sending the title that a link already has records nothing" {
  var ledger = Ledger {}
  _ = submit_as(edit ledger, "ann", "kites", tidied("https://example.com/kites"))
  tx = saved_state.fake_tx("bo", start + 1h, access.moderator)
  for (title, rows) in [("Kites", 1), ("Box kites", 2), ("Box kites", 2), ("Kites", 3)] {
    ledger.correct_title(tx, "kites", title)
    expect ledger.history.count_under("kites") == rows
  }
}
