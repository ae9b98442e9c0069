// Chooses a front page from links that have been scored.

pub const page_size = 30
pub const site_limit = 3

pub data Candidate { id: Text, site: Text, score: Size, aged_from: Moment, is_buried: Bool = false }

// The counts are of links that would be above this one, but for the reader's hidden sites and the
// limit on a site.
pub data Entry { link: Candidate, hidden_above: Int, crowded_above: Int }

pub type Absence = buried | hidden_site | site_limit | page_full

// Why a link can't be added below `entries`, or none if it can.
pub fn absence(entries: [Entry], hidden: Set<Text>, link: Candidate) -> Absence? {
  if link.is_buried { return :buried }
  if hidden.has(link.site) { return :hidden_site }
  if entries.count(entry => entry.link.site == link.site) >= site_limit { return :site_limit }
  if entries.size >= page_size { return :page_full }
  none
}

pub spec fn ranks_no_lower(a: Candidate, b: Candidate) -> Bool {
  a.score > b.score or (a.score == b.score and a.aged_from >= b.aged_from)
}

// The link is on the page, or may not be, or every place that it could take went to a better one.
pub spec fn is_treated_fairly(link: Candidate, entries: [Entry], hidden: Set<Text>) -> Bool {
  entries.any(entry => entry.link == link)
    or link.is_buried
    or hidden.has(link.site)
    or entries.count(entry => entry.link.site == link.site and ranks_no_lower(entry.link, link))
      >= 3
    or entries.count(entry => ranks_no_lower(entry.link, link)) >= 30
}

// The highest score goes first, and the newer link wins a tie.
pub fn rank(candidates: [Candidate], hidden: Set<Text>) -> List<Entry> {
  claim result.size <= 30
  claim every site: Text { result.count(entry => entry.link.site == site) <= 3 }
  claim every entry in result {
    candidates.has(entry.link) and not entry.link.is_buried and not hidden.has(entry.link.site)
  }

  // No link is repeated.
  claim every link: Candidate {
    result.count(entry => entry.link == link) <= candidates.count(other => other == link)
  }

  claim every i in 1..result.size { ranks_no_lower(result[i - 1].link, result[i].link) }
  claim every link in candidates { is_treated_fairly(link, result, hidden) }

  var entries = List<Entry>(), hidden_above = 0, crowded_above = 0
  ordered = candidates.sorted_by(link => (-link.score, -link.aged_from.micros()))
  for at, link in ordered {
    invariant every entry in entries {
      every i in at..ordered.size { ranks_no_lower(entry.link, ordered[i]) }
    }

    invariant every one: Candidate {
      entries.count(entry => entry.link == one) <= ordered[..at].count(other => other == one)
    }

    invariant every i in 0..at { is_treated_fairly(ordered[i], entries, hidden) }

    match absence(entries, hidden, link) {
      none => entries.push(Entry { link, hidden_above, crowded_above })
      some(:buried) => {}
      some(:hidden_site) => hidden_above += 1
      some(:site_limit) => crowded_above += 1
      some(:page_full) => break
    }
  }

  entries
}

// A link that's said to have found no room was beaten to every place that it could take.
pub proof fn no_room_means_beaten(entries: [Entry], hidden: Set<Text>, link: Candidate) {
  require entries.size <= 30, is_treated_fairly(link, entries, hidden)
  require every entry in entries { entry.link != link }
  claim if absence(entries, hidden, link) is some(:site_limit) {
    entries.count(entry => entry.link.site == link.site and entry.link.score >= link.score) >= 3
  }

  claim if absence(entries, hidden, link) is some(:page_full) {
    entries.count(entry => entry.link.score >= link.score) >= 30
  }
}
