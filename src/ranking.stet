// Chooses a front page from links that have been scored.
part ranking_proofs

pub const page_size = 30
pub const site_limit = 3

pub data Candidate {
  id: Text,
  site: Text,
  hiding_alias: Text? = none,  // Hiding this hides the link too. It has no part in the site limit.
  score: Size,
  aged_from: Moment,
  is_buried: Bool = false,
  merged_into: Text? = none,
}

pub fn Candidate.is_duplicate(self) -> Bool { @merged_into is not none }

// Which of a reader's hidden sites hides this link, if any.
pub fn Candidate.hidden_as(self, hidden: Set<Text>) -> Str? {
  if hidden.has(@site) { return @site }
  if @hiding_alias is some(alias) and hidden.has(alias) { alias } else { none }
}

pub fn Candidate.is_hidden(self, hidden: Set<Text>) -> Bool { @hidden_as(hidden) is not none }

// A link that has a place. What's counted with it depends on whether the page is finished.
pub data Placed<Counts> { link: Candidate, counts: Counts }

// The links that would be above an entry, but for the reader's hidden sites or the limit on a site.
pub data Passed { hidden: Int, crowded: Int }

// A place on a finished page.
pub type Entry = Placed<Passed>

// How many links have come so far with one score.
pub data Seen { hidden: Int = 0, unhidden: Int = 0 }

// A place that a later link may still take. It counts the newer links that tie with it.
pub type Contender = Placed<Seen>

pub type Absence = merged | buried | hidden_site | site_limit | page_full

// Why a link can't be added below `entries`, or none if it can.
pub fn absence(entries: [Entry], hidden: Set<Text>, link: Candidate) -> Absence? {
  if link.is_duplicate() { return :merged }
  if link.is_buried { return :buried }
  if link.is_hidden(hidden) { return :hidden_site }
  if entries.count(entry => entry.link.site == link.site) >= site_limit { return :site_limit }
  if entries.size >= page_size { return :page_full }
  none
}

pub spec fn ranks_no_lower(a: Candidate, b: Candidate) -> Bool {
  a.score > b.score or (a.score == b.score and a.aged_from >= b.aged_from)
}

// The link is on the page, or every place that it could take went to a better one.
pub spec fn is_placed_or_beaten<Counts>(link: Candidate, entries: [Placed<Counts>]) -> Bool {
  entries.any(entry => entry.link == link)
    or entries.count(entry => entry.link.site == link.site and ranks_no_lower(entry.link, link))
      >= 3
    or entries.count(entry => ranks_no_lower(entry.link, link)) >= 30
}

pub spec fn is_treated_fairly<Counts>(
  link: Candidate,
  entries: [Placed<Counts>],
  hidden: Set<Text>,
) -> Bool {
  link.is_duplicate()
    or link.is_buried
    or link.is_hidden(hidden)
    or is_placed_or_beaten(link, entries)
}

fn outranks(a: Candidate, b: Candidate) -> Bool { (a.score, a.aged_from) > (b.score, b.aged_from) }

// The highest score goes first, and the newer link wins a tie.
pub spec fn is_page(entries: [Contender]) -> Bool {
  entries.size <= 30
    and (every site: Text { entries.count(entry => entry.link.site == site) <= 3 })
    and every j in 0..entries.size {
      every i in 0..j { ranks_no_lower(entries[i].link, entries[j].link) }
    }
}

// The entry that `link` has to beat to get on the page, or none if there's room for it.
fn rival_of(entries: [Contender], link: Candidate) -> Int? {
  if entries.count(entry => entry.link.site == link.site) >= site_limit {
    return entries.find_last_where(entry => entry.link.site == link.site)
  }

  if entries.size >= page_size { entries.size - 1 } else { none }
}

// Puts the newcomer on the page if there's room, or else in the place of a rival that it beats.
fn offer_place(edit entries: List<Contender>, newcomer: Contender) {
  proved require is_page(entries)
  claim is_page(entries)
  claim every entry in entries { entry == newcomer or (old entries).has(entry) }
  claim every link: Candidate {
    entries.count(entry => entry.link == link)
      <= (old entries).count(entry => entry.link == link) + Int(link == newcomer.link)
  }

  claim every link: Candidate {
    if link == newcomer.link or is_placed_or_beaten(link, old entries) {
      is_placed_or_beaten(link, entries)
    }
  }

  if rival_of(entries, newcomer.link) is some(rival) {
    if not outranks(newcomer.link, entries[rival].link) {
      proof the_last_of_a_full_group_beats(entries, rival, newcomer.link, newcomer.link)
      return
    }

    prove every link: Candidate {
      if link == newcomer.link or is_placed_or_beaten(link, entries) {
        is_placed_or_beaten(link, entries.with_item_at(rival, newcomer))
      }
    } by {
      replacing_a_rival_is_fair(entries, rival, newcomer, link)
    }

    entries[rival] = newcomer
  } else {
    entries.push(newcomer)
  }

  prove every link: Candidate {
    if link == newcomer.link or is_placed_or_beaten(link, old entries) {
      is_placed_or_beaten(link, entries)
    }
  }

  entries.sort_by(entry => (-entry.link.score, -entry.link.aged_from.micros()))
}

// The best page for the links that it has been given. It only counts the others, so that a flood of
// them can't use up a request's memory.
pub type Ranking { pub readonly best: List<Contender> = [], seen_by_score: Map<Size, Seen> = Map() }
  claim is_page(@best)

pub fn Ranking.empty() -> Ranking { Ranking {} }

pub fn Ranking.is_full(self) -> Bool { @best.size == page_size }

// For the counts to be right, the links have to come newest first.
pub fn Ranking.with_link(take self, link: Candidate, hidden: Set<Text>) -> Ranking {
  claim every entry in result.best {
    (old @best).has(entry)
      or (entry.link == link and not link.is_buried and not link.is_hidden(hidden))
  }

  claim every one: Candidate {
    result.best.count(entry => entry.link == one)
      <= (old @best).count(entry => entry.link == one) + Int(one == link)
  }

  claim every one: Candidate {
    if one == link or is_treated_fairly(one, old @best, hidden) {
      is_treated_fairly(one, result.best, hidden)
    }
  }

  // The last of a full page only gets better, so a link below it will never have to be counted.
  if link.is_buried or (@is_full() and not outranks(link, @best[page_size - 1].link)) {
    return self
  }

  Ranking { best, seen_by_score } = take self
  var entries = best, by_score = seen_by_score
  edit seen = by_score.get_or_insert(link.score, Seen {})
  if link.is_hidden(hidden) {
    seen.hidden += 1
  } else {
    offer_place(edit entries, Contender { link, counts: seen })
    seen.unhidden += 1
  }

  Ranking { best: entries, seen_by_score: by_score }
}

pub fn Ranking.finish(self) -> List<Entry> {
  claim result.size == @best.size and every i, entry in result { entry.link == @best[i].link }

  var entries = List<Entry>()
  for index, contender in @best {
    // The links above it are the newer ones that tie with it, and all that score more.
    var above = contender.counts
    for score, seen in @seen_by_score {
      if score > contender.link.score {
        above.hidden += seen.hidden
        above.unhidden += seen.unhidden
      }
    }

    // Of those that aren't hidden, `index` are on the page, and the rest were crowded out.
    passed = Passed { hidden: above.hidden, crowded: above.unhidden - index }
    entries.push(Entry { link: contender.link, counts: passed })
  }

  entries
}
