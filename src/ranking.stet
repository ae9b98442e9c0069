// Chooses a front page from links that have been scored.

pub const page_size = 30
pub const site_limit = 3

pub data Candidate { id: Text, site: Text, score: Size, aged_from: Moment, is_buried: Bool = false }

// The counts are of links that would be above this one, but for the reader's hidden sites and the
// limit on a site.
pub data Entry { link: Candidate, hidden_above: Int, crowded_above: Int }

pub type Absence = buried | hidden_site | site_limit | page_full

// Why a link can't be added below `entries`, or none if it can.
pub fn absence(entries: [Entry], hidden: Set<Text>, link: Candidate) -> Absence? {
  if link.is_buried { return :buried }
  if hidden.has(link.site) { return :hidden_site }
  if entries.count(entry => entry.link.site == link.site) >= site_limit { return :site_limit }
  if entries.size >= page_size { return :page_full }
  none
}

// The highest score goes first, and the newer link wins a tie.
pub fn rank(candidates: [Candidate], hidden: Set<Text>) -> List<Entry> {
  var entries = List<Entry>(), hidden_above = 0, crowded_above = 0
  for link in candidates.sorted_by(link => (-link.score, -link.aged_from.micros())) {
    match absence(entries, hidden, link) {
      none => entries.push(Entry { link, hidden_above, crowded_above })
      some(:buried) => {}
      some(:hidden_site) => hidden_above += 1
      some(:site_limit) => crowded_above += 1
      some(:page_full) => break
    }
  }

  entries
}
