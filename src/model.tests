// A slow model of the front page, written from the rules in README.md. It replays a plain log of
// what was done, and calls none of the program's code.

pub type Action = submit | vote | withdraw | penalize(Int) | second_chance
pub data Event { at: Moment, member: Text, link: Text, site: Text, action: Action }

data Tally {
  link: Text,
  site: Text,
  since: Moment,
  voters: Set<Text> = Set(),
  penalty: Int = 0,
  had_second_chance: Bool = false,
}

fn tallies(log: [Event], at: Moment) -> List<Tally> {
  var all = Map<Text, Tally>()
  for event in log.filter(event => event.at <= at) {
    if event.action is :submit and not all.has(event.link) {
      all[event.link] = Tally { link: event.link, site: event.site, since: event.at }
    }

    edit tally = all.get(event.link) else continue
    match event.action {
      :submit | :vote => _ = tally.voters.add(event.member)
      :withdraw => tally.voters.retain(voter => voter != event.member)
      :penalize(percent) => tally.penalty = percent
      :second_chance => if not tally.had_second_chance {
        tally.since = event.at
        tally.had_second_chance = true
      }
    }
  }

  all.values()
}

fn Tally.score(self, at: Moment) -> Int {
  span = 1440 + (at - @since).micros() / 60_000_000
  @voters.size * (10_000 * 1440 * 1440 / (span * span)) * (100 - @penalty) / 100
}

// Returns each link on the page with its score, from the top.
pub fn page(log: [Event], at: Moment, hidden: [Text]) -> List<(Text, Int)> {
  shown = tallies(log, at).filter(tally => tally.penalty < 100 and not hidden.has(tally.site))
  ordered = shown.sorted_by(tally => (tally.score(at), tally.since)).reversed()
  allowed = ordered.filter(tally => {
    ordered.filter(other => other.site == tally.site).first_items(3).has(tally)
  })

  allowed.first_items(30).map(tally => (tally.link, tally.score(at)))
}

// For each link on the page, how many better links were left out: those that are hidden, and the
// rest.
pub fn passed(log: [Event], at: Moment, hidden: [Text]) -> List<(Int, Int)> {
  shown = page(log, at, hidden).map(entry => entry.0)
  ordered = tallies(log, at)
    .filter(tally => tally.penalty < 100)
    .sorted_by(tally => (tally.score(at), tally.since))
    .reversed()
  shown.map(link => {
    place = ordered.find_where(tally => tally.link == link) else panic("it's on the page")
    left_out = ordered[..place].filter(tally => not shown.has(tally.link))
    hidden_count = left_out.count(tally => hidden.has(tally.site))
    (hidden_count, left_out.size - hidden_count)
  })
}

// What an explanation says about one link. `place` is its position, or else why it's left out.
pub data Account {
  place: Text,
  votes: Int,
  penalty: Int,
  had_second_chance: Bool,
  age_minutes: Int,
  score: Int,
}

// Returns none if the link hadn't been submitted by then.
pub fn account(log: [Event], at: Moment, hidden: [Text], link: Str) -> Account? {
  all = tallies(log, at)
  tally = try all.first_where(tally => tally.link == link)
  shown = page(log, at, hidden).map(entry => entry.0)
  place = if shown.find(tally.link) is some(index) {
    "{index + 1}"
  } else if tally.penalty == 100 {
    "buried"
  } else if hidden.has(tally.site) {
    "hidden_site"
  } else if all.count(other => other.site == tally.site and shown.has(other.link)) == 3 {
    "site_limit"
  } else {
    "page_full"
  }

  Account {
    place,
    votes: tally.voters.size,
    penalty: tally.penalty,
    had_second_chance: tally.had_second_chance,
    age_minutes: (at - tally.since) / 1m,
    score: tally.score(at),
  }
}
