// A slow model of the front page, written from the rules in README.md and NOTES.md. It replays a
// plain log of what was done, and calls none of the program's code.

pub type Action =
  | submit
  | vote
  | withdraw
  | penalize(Int)
  | second_chance
  | merge(Text)
  | undo_merge
  | correct_title(Text)

pub data Event { at: Moment, member: Text, link: Text, site: Text, action: Action }

data Tally {
  link: Text,
  site: Text,
  title: Text,
  since: Moment,
  voters: Set<Text> = Set(),
  penalty: Int = 0,
  had_second_chance: Bool = false,
  kept: Text,  // This is the link itself, unless it's a duplicate.
}

fn Tally.is_duplicate(self) -> Bool { @kept != @link }

// Each link with its own votes and age, in the order that they were submitted.
fn own_tallies(log: [Event], at: Moment) -> List<Tally> {
  var all = Map<Text, Tally>()
  for event in log.filter(event => event.at <= at) {
    if event.action is :submit and not all.has(event.link) {
      all[event.link] = Tally {
        link: event.link,
        site: event.site,
        title: event.link,  // A link is submitted with its id for a title.
        since: event.at,
        kept: event.link,
      }
    }

    kept = all.get(event.link)?.kept else continue
    earlier = all.values()
    group = earlier.filter(other => other.kept == kept)
    edit tally = all.get(event.link) else continue
    match event.action {
      :submit | :vote => _ = tally.voters.add(event.member)
      :withdraw => for other in group {
        edit grouped = all.get(other.link) else panic("it was just listed")
        grouped.voters.retain(voter => voter != event.member)
      }
      :penalize(percent) => if not tally.is_duplicate() { tally.penalty = percent }
      :second_chance => if not tally.is_duplicate()
          and not group.any(one => one.had_second_chance) {
        tally.since = event.at
        tally.had_second_chance = true
      }
      :merge(into) => if group.size == 1 and 1 <= earlier.count(other => other.kept == into) <= 50 {
        tally.kept = into
      }
      :undo_merge => tally.kept = event.link
      :correct_title(title) => tally.title = title
    }
  }

  all.values()
}

// The same, but a kept link has its group's votes and age.
fn tallies(log: [Event], at: Moment) -> List<Tally> {
  all = own_tallies(log, at)
  all.map(tally => {
    if tally.is_duplicate() { return tally }
    group = all.filter(other => other.kept == tally.link)
    chance = group.filter(other => other.had_second_chance).map(other => other.since).min()
    Tally {
      ..tally,
      voters: Set.of(group.flat_map(other => other.voters.keys())),
      since: chance else group[0].since,
      had_second_chance: chance is not none,
    }
  })
}

fn Tally.is_ranked(self) -> Bool { @penalty < 100 and not @is_duplicate() }

fn Tally.score(self, at: Moment) -> Int {
  span = 1440 + (at - @since).micros() / 60_000_000
  @voters.size * (10_000 * 1440 * 1440 / (span * span)) * (100 - @penalty) / 100
}

// Returns each link on the page with its score, from the top.
pub fn page(log: [Event], at: Moment, hidden: [Text]) -> List<(Text, Int)> {
  shown = tallies(log, at).filter(tally => tally.is_ranked() and not hidden.has(tally.site))
  ordered = shown.sorted_by(tally => (tally.score(at), tally.since)).reversed()
  allowed = ordered.filter(tally => {
    ordered.filter(other => other.site == tally.site).first_items(3).has(tally)
  })

  allowed.first_items(30).map(tally => (tally.link, tally.score(at)))
}

// For each link on the page, how many better links were left out: those that are hidden, and the
// rest.
pub fn passed(log: [Event], at: Moment, hidden: [Text]) -> List<(Int, Int)> {
  shown = page(log, at, hidden).map(entry => entry.0)
  ordered = tallies(log, at)
    .filter(tally => tally.is_ranked())
    .sorted_by(tally => (tally.score(at), tally.since))
    .reversed()
  shown.map(link => {
    place = ordered.find_where(tally => tally.link == link) else panic("it's on the page")
    left_out = ordered[..place].filter(tally => not shown.has(tally.link))
    hidden_count = left_out.count(tally => hidden.has(tally.site))
    (hidden_count, left_out.size - hidden_count)
  })
}

// What an explanation says about one link. `place` is its position, or else why it's left out.
pub data Account {
  place: Text,
  title: Text,
  votes: Int,
  penalty: Int,
  had_second_chance: Bool,
  age_minutes: Int,
  score: Int,
  merged_into: Text?,
  duplicates: List<Text>,
}

// Returns none if the link hadn't been submitted by then.
pub fn account(log: [Event], at: Moment, hidden: [Text], link: Str) -> Account? {
  all = tallies(log, at)
  tally = try all.first_where(tally => tally.link == link)
  shown = page(log, at, hidden).map(entry => entry.0)
  place = if shown.find(tally.link) is some(index) {
    "{index + 1}"
  } else if tally.is_duplicate() {
    "merged"
  } else if tally.penalty == 100 {
    "buried"
  } else if hidden.has(tally.site) {
    "hidden_site"
  } else if all.count(other => other.site == tally.site and shown.has(other.link)) == 3 {
    "site_limit"
  } else {
    "page_full"
  }

  Account {
    place,
    title: tally.title,
    votes: tally.voters.size,
    penalty: tally.penalty,
    had_second_chance: tally.had_second_chance,
    age_minutes: (at - tally.since) / 1m,
    score: tally.score(at),
    merged_into: if tally.is_duplicate() { tally.kept } else { none },
    duplicates: all.filter(one => one.is_duplicate() and one.kept == link).map(one => one.link),
  }
}
