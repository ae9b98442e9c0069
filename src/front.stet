// The routes for the front page, as it is now or as it was at any earlier time.
import error
import format
import json { Json }
import server/http { IfSignedIn, Request }
import server/verbs { Verbs }
import ./access
import ./ledger { Ledger }
import ./links { LinkView }
import ./ranking { Absence, Entry }
import ./reasons
import ./score
import ./state { database, State }
import ./timekeeper

pub fn add_routes(edit router: http.Router<Text>) {
  router.read("GET /front", show_page)
  router.read("GET /front/:id", explain)
}

// Links that have faded score nothing and rank by age, below all newer ones. So they only have to
// be read when there aren't enough others to fill the page.
fn entries_at(ledger: Ledger, at: Moment, hidden: Set<Text>) -> List<Entry> {
  var reach = score.faded_age
  loop {
    entries = ranking.rank(ledger.candidates(since: at - reach, at), hidden)
    if entries.size == ranking.page_size or not ledger.has_links_before(at - reach) {
      return entries
    }

    reach = reach * 2
  }
}

fn hidden_for(state: State, reader: IfSignedIn<Text>) -> Set<Text> {
  if reader.caller is some(member) { access.sites_hidden_by(state, member.id) } else { Set() }
}

// A link on the page has a `position`, and any other has `left_out`.
data Placing is Json {
  position: Int? = none,
  left_out: Absence? = none,
  link: LinkView,
  reasons: List<Text>,
}

fn placing_on_page(ledger: Ledger, at: Moment, entries: [Entry], index: Int) -> Placing {
  link = links.view_at(ledger, entries[index].link.id, at)
  Placing {
    position: index + 1,
    link,
    reasons: reasons.for_score(link) + reasons.for_position(entries, index),
  }
}

data When is http.Query { at: Moment? = none }
data PageView is Json { at: Moment, entries: List<Placing> }

fn show_page(reader: IfSignedIn<Text>, request: Request, when: When) -> PageView {
  if when.at is some(at) { timekeeper.wait_until_final(at) }
  database.read(request, state => {
    at = when.at else state.ledger.now
    entries = entries_at(state.ledger, at, hidden_for(state, reader))
    var placings = List<Placing>()
    for index in 0..entries.size {
      placings.push(placing_on_page(state.ledger, at, entries, index))
    }

    PageView { at, entries: placings }
  })
}

data Explanation is Json { at: Moment, placing: format.Flat<Placing> }

fn explain(reader: IfSignedIn<Text>, request: Request, id: Str, when: When) -> Explanation {
  if when.at is some(at) { timekeeper.wait_until_final(at) }
  database.read(request, state => {
    at = when.at else state.ledger.now
    Explanation {
      at,
      placing: format.Flat(placing_of(state.ledger, id, at, hidden_for(state, reader))),
    }
  })
}

fn placing_of(ledger: Ledger, id: Str, at: Moment, hidden: Set<Text>) -> Placing {
  candidate = error.found(ledger.candidate(id, at))
  entries = entries_at(ledger, at, hidden)
  if entries.find_where(entry => entry.link.id == id) is some(index) {
    return placing_on_page(ledger, at, entries, index)
  }

  absence =
    ranking.absence(entries, hidden, candidate) else panic("a link is left out for a reason")
  link = links.view_at(ledger, id, at)
  Placing {
    left_out: absence,
    link,
    reasons: reasons.for_score(link) + [reasons.for_absence(absence, link)],
  }
}
