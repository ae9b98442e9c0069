// The routes for the front page, as it is now or as it was at any earlier time.
part front_proofs

import error
import format
import json { Json }
import server/http { IfSignedIn, Request }
import server/private_rows { Private }
import server/verbs { Verbs }
import ./access
import ./address
import ./ledger { Ledger, is_before }
import ./links { LinkView }
import ./ranking { Absence, Candidate, Entry, Ranking }
import ./reasons
import ./score
import ./state { database, HiddenSites, State }
import ./timekeeper

pub fn add_routes(edit router: http.Router<Text>) {
  router.read("GET /front", show_page)
  router.read("GET /front/:id", explain)
}

// Ranks the links one at a time, newest first.
fn entries_at(ledger: Ledger, at: Moment, hidden: Set<Text>) -> List<Entry> {
  proved require at <= ledger.now  // The page for a later time could still change.
  claim result.size <= 30
  claim every site: Text { result.count(entry => entry.link.site == site) <= 3 }
  claim every entry in result {
    ledger.had(entry.link, at) and not entry.link.is_buried and not entry.link.is_hidden(hidden)
  }

  claim every entry in result { not entry.link.is_duplicate() }
  claim every one in result { result.count(entry => entry.link.id == one.link.id) == 1 }
  claim every i in 1..result.size { ranking.ranks_no_lower(result[i - 1].link, result[i].link) }

  // This is about every link that there was, and not just those that were read.
  claim if ledger.is_valid() {
    every link: Candidate {
      if ledger.had(link, at) { ranking.is_treated_fairly(link, result, hidden) }
    }
  }

  // The page depends on the ledger only through the links that were read from it.
  claim is_found_from(ledger, at, hidden, none, Ranking.empty(), result)

  var so_far = Ranking.empty(), reached: Moment? = none
  while next_to_rank(ledger, at, reached, so_far) is some(link) {
    invariant every page: List<Entry> {
      if is_found_from(ledger, at, hidden, reached, so_far, page) {
        is_found_from(ledger, at, hidden, none, Ranking.empty(), page)
      }
    }

    invariant every entry in so_far.best {
      ledger.had(entry.link, at)
        and not entry.link.is_duplicate()
        and not entry.link.is_buried
        and not entry.link.is_hidden(hidden)
        and not is_before(entry.link.aged_from, reached)
    }

    invariant every one: Candidate { so_far.best.count(entry => entry.link == one) <= 1 }
    invariant if ledger.is_valid() {
      every one: Candidate {
        if ledger.had(one, at) and not is_before(one.aged_from, reached) {
          ranking.is_treated_fairly(one, so_far.best, hidden)
        }
      }
    }

    reached = link.aged_from
    so_far = so_far.with_link(link, hidden)
  }

  entries = so_far.finish()
  prove every site: Text { entries.count(entry => entry.link.site == site) <= 3 } by {
    ranking.same_links_count_alike(entries, so_far.best, link => link.site == site)
  }

  prove every one in entries { entries.count(entry => entry.link.id == one.link.id) == 1 } by {
    ranking.same_links_count_alike(entries, so_far.best, link => link == one.link)
    prove every entry in entries { (entry.link.id == one.link.id) == (entry.link == one.link) }
    count_same(entries, entry => entry.link.id == one.link.id, entry => entry.link == one.link)
  }

  prove every link: Candidate {
    if ledger.is_valid() and ledger.had(link, at) {
      ranking.is_treated_fairly(link, entries, hidden)
    }
  } by {
    ranking.same_links_count_alike(entries, so_far.best, other => other == link)
    ranking.same_links_count_alike(
      entries,
      so_far.best,
      other => ranking.ranks_no_lower(other, link),
    )
    ranking.same_links_count_alike(
      entries,
      so_far.best,
      other => other.site == link.site and ranking.ranks_no_lower(other, link),
    )
    prove if is_before(link.aged_from, reached) { so_far.best.size == 30 and link.score == 0 }
    prove if is_before(link.aged_from, reached) {
      every entry in so_far.best { ranking.ranks_no_lower(entry.link, link) }
    }
  }

  entries
}

// Links that have faded score nothing and rank by age, below all newer ones. So they only have to
// be read when there aren't enough others to fill the page.
fn next_to_rank(ledger: Ledger, at: Moment, reached: Moment?, so_far: Ranking) -> Candidate? {
  link = try ledger.newest_candidate(at, before: reached)
  if so_far.is_full() and at - link.aged_from >= score.faded_age { none } else { link }
}

fn hidden_for(state: State, reader: IfSignedIn<Text>) -> Set<Text> {
  if reader.caller is some(member) { access.sites_hidden_by(state, member.id) } else { Set() }
}

// A link on the page has a `position`, and any other has `left_out`.
data Placing is Json {
  position: Int? = none,
  left_out: Absence? = none,
  link: LinkView,
  reasons: List<Text>,
}

// This is the entry at `index`, with its link as it was at that time.
spec fn Placing.shows(self, ledger: Ledger, at: Moment, entries: [Entry], index: Int) -> Bool {
  0 <= index < entries.size
    and @position == index + 1
    and @left_out is none
    and @link.id == entries[index].link.id
    and @link.site == entries[index].link.site
    and @link.score == entries[index].link.score
    and @link.merged_into is none
    and @link.is_as_of(ledger, at)
    and @reasons == reasons.for_score(@link) + reasons.for_position(entries, index)
}

fn placing_on_page(ledger: Ledger, at: Moment, entries: [Entry], index: Int) -> Placing {
  proved require at <= ledger.now, 0 <= index < entries.size, ledger.had(entries[index].link, at)
  proved require not entries[index].link.is_duplicate()
  claim succeeds and result.shows(ledger, at, entries, index)

  link = links.view_at(ledger, entries[index].link.id, at)
  Placing {
    position: index + 1,
    link,
    reasons: reasons.for_score(link) + reasons.for_position(entries, index),
  }
}

data When is http.Query { at: Moment? = none }
data PageView is Json { at: Moment, entries: List<Placing> }

fn show_page(reader: IfSignedIn<Text>, request: Request, when: When) -> PageView {
  if when.at is some(at) { timekeeper.wait_until_final(at) }
  database.read(request, state => page_for(state, reader, when.at))
}

fn page_for(state: State, reader: IfSignedIn<Text>, asked: Moment?) -> PageView {
  claim succeeds and result.at == (asked else state.ledger.now)
  claim succeeds and {
    entries = entries_at(state.ledger, result.at, hidden_for(state, reader))
    result.entries.size == entries.size
      and every i, placing in result.entries { placing.shows(state.ledger, result.at, entries, i) }
  }

  at = state.ledger.final_time(asked)
  entries = entries_at(state.ledger, at, hidden_for(state, reader))
  var placings = List<Placing>()
  for index in 0..entries.size {
    invariant placings.size == index
    invariant every i, placing in placings { placing.shows(state.ledger, at, entries, i) }

    placings.push(placing_on_page(state.ledger, at, entries, index))
  }

  PageView { at, entries: placings }
}

data Explanation is Json { at: Moment, placing: format.Flat<Placing> }

fn explain(reader: IfSignedIn<Text>, request: Request, id: Str, when: When) -> Explanation {
  if when.at is some(at) { timekeeper.wait_until_final(at) }
  database.read(request, state => explanation_for(state, reader, id, when.at))
}

fn explanation_for(state: State, reader: IfSignedIn<Text>, id: Str, asked: Moment?) -> Explanation {
  at = state.ledger.final_time(asked)
  Explanation {
    at,
    placing: format.Flat(placing_of(state.ledger, id, at, hidden_for(state, reader))),
  }
}

fn placing_of(ledger: Ledger, id: Str, at: Moment, hidden: Set<Text>) -> Placing {
  proved require at <= ledger.now
  claim if succeeds { result.link.id == id and result.link.is_as_of(ledger, at) }
  claim if succeeds {
    result.position == entries_at(ledger, at, hidden)
      .find_where(entry => entry.link.id == id)
      .map(index => index + 1)
  }

  claim if succeeds { (result.left_out is none) != (result.position is none) }
  claim if succeeds {
    (result.left_out is some(:merged)) == (result.link.merged_into is not none)
  }

  claim if succeeds and ledger.is_valid() and result.left_out is some(absence) {
    is_true_of(absence, result.link, entries_at(ledger, at, hidden), hidden)
  }

  claim if fails {
    every link: Candidate { not (link.id == id and ledger.had(link, at)) }
  }

  candidate = error.found(ledger.candidate(id, at))
  entries = entries_at(ledger, at, hidden)
  if entries.find_where(entry => entry.link.id == id) is some(index) {
    return placing_on_page(ledger, at, entries, index)
  }

  absence =
    ranking.absence(entries, hidden, candidate) else panic("a link is left out for a reason")
  link = links.view_at(ledger, id, at)
  prove link.site == candidate.site and link.score == candidate.score
  prove if ledger.is_valid() { is_true_of(absence, link, entries, hidden) } by {
    ranking.no_room_means_beaten(entries, hidden, candidate)
  }

  Placing {
    left_out: absence,
    link,
    reasons: reasons.for_score(link)
      + [reasons.for_absence(absence, link, candidate.hidden_as(hidden))],
  }
}

spec fn is_from_any(link: LinkView, sites: Set<Text>) -> Bool {
  sites.has(link.site)
    or (address.other_site(link.url, link.site) is some(other) and sites.has(other))
}

spec fn is_true_of(absence: Absence, link: LinkView, entries: [Entry], hidden: Set<Text>) -> Bool {
  match absence {
    :merged => link.merged_into is not none
    :buried => link.penalty?.percent == 100
    :hidden_site => is_from_any(link, hidden)
    :site_limit =>
      entries.count(entry => entry.link.site == link.site and entry.link.score >= link.score) >= 3
    :page_full => entries.count(entry => entry.link.score >= link.score) >= 30
  }
}
