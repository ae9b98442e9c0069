// The routes that show the front page or explain one link's place, now or at any earlier time.
part front_ranking, front_proofs

import error
import format
import json { Json }
import server/http { IfSignedIn, Request }
import server/private_rows { Private }
import server/verbs { Verbs }
import ./access
import ./ledger { Ledger, is_before }
import ./links { LinkView }
import ./old_sites
import ./ranking { Absence, Candidate, Entry, Ranking }
import ./reasons
import ./score
import ./state { database, HiddenSites, State }
import ./timekeeper

pub fn add_routes(edit router: http.Router<Text>) {
  router.read("GET /front", show_page)
  router.read("GET /front/:id", explain)
}

fn hidden_for(state: State, reader: IfSignedIn<Text>) -> Set<Text> {
  if reader.caller is some(member) { access.sites_hidden_by(state, member.id) } else { Set() }
}

// A link on the page has a `position`, and any other has `left_out`.
data Placing is Json {
  position: Int? = none,
  left_out: Absence? = none,
  link: LinkView,
  reasons: List<Text>,
}

// This is the entry at `index`, with its link as it was at that time.
spec fn Placing.shows(self, ledger: Ledger, at: Moment, entries: [Entry], index: Int) -> Bool {
  0 <= index < entries.size
    and @position == index + 1
    and @left_out is none
    and @link.id == entries[index].link.id
    and @link.site == entries[index].link.site
    and @link.score == entries[index].link.score
    and @link.merged_into is none
    and @link.is_as_of(ledger, at)
    and @reasons == reasons.for_score(@link) + reasons.for_position(entries, index)
}

fn placing_on_page(ledger: Ledger, at: Moment, entries: [Entry], index: Int) -> Placing {
  proved require at <= ledger.now, 0 <= index < entries.size, ledger.had(entries[index].link, at)
  proved require not entries[index].link.is_duplicate()
  claim succeeds and result.shows(ledger, at, entries, index)

  link = links.view_at(ledger, entries[index].link.id, at)
  Placing {
    position: index + 1,
    link,
    reasons: reasons.for_score(link) + reasons.for_position(entries, index),
  }
}

data When is http.Query { at: Moment? = none }
data PageView is Json { at: Moment, entries: List<Placing> }

fn show_page(reader: IfSignedIn<Text>, request: Request, when: When) -> PageView {
  if when.at is some(at) { timekeeper.wait_until_final(at) }
  database.read(request, state => page_for(state, reader, when.at))
}

fn page_for(state: State, reader: IfSignedIn<Text>, asked: Moment?) -> PageView {
  claim succeeds and result.at == (asked else state.ledger.now)
  claim succeeds and {
    entries = entries_at(state.ledger, result.at, hidden_for(state, reader))
    result.entries.size == entries.size
      and every i, placing in result.entries { placing.shows(state.ledger, result.at, entries, i) }
  }

  at = state.ledger.final_time(asked)
  entries = entries_at(state.ledger, at, hidden_for(state, reader))
  var placings = List<Placing>()
  for index in 0..entries.size {
    invariant placings.size == index
    invariant every i, placing in placings { placing.shows(state.ledger, at, entries, i) }

    placings.push(placing_on_page(state.ledger, at, entries, index))
  }

  PageView { at, entries: placings }
}

data Explanation is Json { at: Moment, placing: format.Flat<Placing> }

fn explain(reader: IfSignedIn<Text>, request: Request, id: Str, when: When) -> Explanation {
  if when.at is some(at) { timekeeper.wait_until_final(at) }
  database.read(request, state => explanation_for(state, reader, id, when.at))
}

fn explanation_for(state: State, reader: IfSignedIn<Text>, id: Str, asked: Moment?) -> Explanation {
  at = state.ledger.final_time(asked)
  Explanation {
    at,
    placing: format.Flat(placing_of(state.ledger, id, at, hidden_for(state, reader))),
  }
}

fn placing_of(ledger: Ledger, id: Str, at: Moment, hidden: Set<Text>) -> Placing {
  proved require at <= ledger.now
  claim if succeeds { result.link.id == id and result.link.is_as_of(ledger, at) }
  claim if succeeds {
    result.position == entries_at(ledger, at, hidden)
      .find_where(entry => entry.link.id == id)
      .map(index => index + 1)
  }

  claim if succeeds { (result.left_out is none) != (result.position is none) }
  claim if succeeds {
    (result.left_out is some(:merged)) == (result.link.merged_into is not none)
  }

  claim if succeeds and ledger.is_valid() and result.left_out is some(absence) {
    is_true_of(absence, result.link, entries_at(ledger, at, hidden), hidden)
  }

  claim if fails {
    every link: Candidate { not (link.id == id and ledger.had(link, at)) }
  }

  candidate = error.found(ledger.candidate(id, at))
  entries = entries_at(ledger, at, hidden)
  if entries.find_where(entry => entry.link.id == id) is some(index) {
    return placing_on_page(ledger, at, entries, index)
  }

  absence =
    ranking.absence(entries, hidden, candidate) else panic("a link is left out for a reason")
  link = links.view_at(ledger, id, at)
  prove link.site == candidate.site and link.score == candidate.score
  prove if ledger.is_valid() { is_true_of(absence, link, entries, hidden) } by {
    ranking.no_room_means_beaten(entries, hidden, candidate)
  }

  Placing {
    left_out: absence,
    link,
    reasons: reasons.for_score(link)
      + [reasons.for_absence(absence, link, candidate.hidden_as(hidden))],
  }
}

spec fn is_from_any(link: LinkView, sites: Set<Text>) -> Bool {
  sites.has(link.site)
    or (old_sites.hiding_alias(link.url, link.site) is some(alias) and sites.has(alias))
}

spec fn is_true_of(absence: Absence, link: LinkView, entries: [Entry], hidden: Set<Text>) -> Bool {
  match absence {
    :merged => link.merged_into is not none
    :buried => link.penalty?.percent == 100
    :hidden_site => is_from_any(link, hidden)
    :site_limit =>
      entries.count(entry => entry.link.site == link.site and entry.link.score >= link.score) >= 3
    :page_full => entries.count(entry => entry.link.score >= link.score) >= 30
  }
}
