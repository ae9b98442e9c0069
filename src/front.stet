// The route for the front page, as it is now or as it was at any earlier time.
import json { Json }
import server/http { IfSignedIn, Request }
import server/verbs { Verbs }
import ./access
import ./ledger { Ledger }
import ./links { LinkView }
import ./ranking { Entry }
import ./score
import ./state { database, State }
import ./timekeeper

pub fn add_routes(edit router: http.Router<Text>) { router.read("GET /front", show_page) }

// Links that have faded score nothing and rank by age, below all newer ones. So they only have to
// be read when there aren't enough others to fill the page.
fn entries_at(ledger: Ledger, at: Moment, hidden: Set<Text>) -> List<Entry> {
  var reach = score.faded_age
  loop {
    entries = ranking.rank(ledger.candidates(since: at - reach, at), hidden)
    if entries.size == ranking.page_size or not ledger.has_links_before(at - reach) {
      return entries
    }

    reach = reach * 2
  }
}

fn hidden_for(state: State, reader: IfSignedIn<Text>) -> Set<Text> {
  if reader.caller is some(member) { access.sites_hidden_by(state, member.id) } else { Set() }
}

data EntryView is Json { position: Int, link: LinkView }
data PageView is Json { at: Moment, entries: List<EntryView> }

data When is http.Query { at: Moment? = none }

fn show_page(reader: IfSignedIn<Text>, request: Request, when: When) -> PageView {
  if when.at is some(at) { timekeeper.wait_until_final(at) }
  database.read(request, state => {
    at = when.at else state.ledger.now
    var views = List<EntryView>()
    for index, entry in entries_at(state.ledger, at, hidden_for(state, reader)) {
      views.push(EntryView {
        position: index + 1,
        link: links.view_at(state.ledger, entry.link.id, at),
      })
    }

    PageView { at, entries: views }
  })
}
