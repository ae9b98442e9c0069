// Proves what a reader can rely on across requests: that a past page never changes, and that hidden
// sites are obeyed and kept private. Nothing here runs.
part of front

spec fn time_left(reached: Moment?) -> Int {
  if reached is some(time) { (1 << 60) + time.micros() } else { 1 << 61 }
}

// `entries_at` ends with this page, once it has ranked the links back to `reached`.
spec fn is_found_from(
  ledger: Ledger,
  at: Moment,
  hidden: Set<Text>,
  reached: Moment?,
  so_far: Ranking,
  page: [Entry],
) -> Bool {
  decreases time_left(reached)

  if not (next_to_rank(ledger, at, reached, so_far) returns _) { return false }
  if next_to_rank(ledger, at, reached, so_far) is some(link) {
    is_before(link.aged_from, reached)
      and (so_far.with_link(link, hidden) returns _)
      and is_found_from(ledger, at, hidden, link.aged_from, so_far.with_link(link, hidden), page)
  } else {
    (so_far.finish() returns _) and page == so_far.finish()
  }
}

proof fn finds_one_page(
  before: Ledger,
  after: Ledger,
  at: Moment,
  hidden: Set<Text>,
  reached: Moment?,
  so_far: Ranking,
  first: [Entry],
  second: [Entry],
) {
  require before.is_valid(), after.is_valid(), after.continues(before), at <= before.now
  require is_found_from(before, at, hidden, reached, so_far, first),
    is_found_from(after, at, hidden, reached, so_far, second)
  claim first == second
  decreases time_left(reached)

  ledger.later_changes_leave_the_candidates_alone(before, after, at, reached)
  if next_to_rank(before, at, reached, so_far) is some(link) {
    next = so_far.with_link(link, hidden)
    finds_one_page(before, after, at, hidden, link.aged_from, next, first, second)
  }
}

pub proof fn later_changes_leave_the_entries_alone(
  before: Ledger,
  after: Ledger,
  at: Moment,
  hidden: Set<Text>,
) {
  require before.is_valid(), after.is_valid(), after.continues(before), at <= before.now
  require entries_at(before, at, hidden) returns _, entries_at(after, at, hidden) returns _
  claim entries_at(after, at, hidden) == entries_at(before, at, hidden)

  finds_one_page(
    before,
    after,
    at,
    hidden,
    none,
    Ranking.empty(),
    entries_at(before, at, hidden),
    entries_at(after, at, hidden),
  )
}

type Outcome<T> = replied(T) | refused(error.Error)

fn outcome<T>(reply: fn() -> T fails error.Error) -> Outcome<T> {
  :replied(reply() catch refusal { return :refused(refusal) })
}

// `after` is a later state than `before`, in which this reader hides the same sites.
spec fn is_later(before: State, after: State, reader: IfSignedIn<Text>) -> Bool {
  before.ledger.is_valid()
    and after.ledger.is_valid()
    and after.ledger.continues(before.ledger)
    and identical(hidden_for(after, reader), hidden_for(before, reader))
}

// Asking later for a page's time gives the same page, with the same numbers and reasons.
pub fn a_past_page_never_changes(
  before: State,
  after: State,
  reader: IfSignedIn<Text>,
  asked: Moment?,
) -> ProofOnly<Bool> {
  proved require is_later(before, after, reader)
  claim succeeds and result

  first = page_for(before, reader, asked)
  again = page_for(after, reader, first.at)
  spec hidden = hidden_for(before, reader)
  proof later_changes_leave_the_entries_alone(before.ledger, after.ledger, first.at, hidden)
  prove every i in 0..first.entries.size { again.entries[i] == first.entries[i] } by {
    links.later_changes_leave_a_view_alone(
      before.ledger,
      after.ledger,
      first.at,
      first.entries[i].link,
      again.entries[i].link,
    )
  }

  proof_only(again == first)
}

// The same for an explanation, or the refusal of a link that hadn't been submitted yet.
pub fn a_past_explanation_never_changes(
  before: State,
  after: State,
  reader: IfSignedIn<Text>,
  id: Str,
  asked: Moment?,
) -> ProofOnly<Bool> fails nothing {
  proved require is_later(before, after, reader)
  claim result

  at = before.ledger.final_time(asked)
  first = outcome(() => explanation_for(before, reader, id, asked))
  again = outcome(() => explanation_for(after, reader, id, at))
  spec hidden = hidden_for(before, reader)
  prove if first is :replied(_) and again is :replied(_) {
    entries_at(before.ledger, at, hidden) == entries_at(after.ledger, at, hidden)
  } by {
    later_changes_leave_the_entries_alone(before.ledger, after.ledger, at, hidden)
  }

  prove every link: Candidate { after.ledger.had(link, at) == before.ledger.had(link, at) }
  prove (first is :replied(_)) == (again is :replied(_))
  prove if first is :replied(_) and again is :replied(_) {
    before.ledger.candidate(id, at) == after.ledger.candidate(id, at)
  }

  // The reasons are made from the link's view, so that has to be the same first.
  prove if first is :replied(one) and again is :replied(other) {
    other.placing.value.link == one.placing.value.link
  }

  proof_only(identical(again, first))
}

pub fn a_hidden_site_is_never_shown(
  edit state: State,
  reader: IfSignedIn<Text>,
  asked: Moment?,
  sites: Set<Text>,
  index: Int,
) -> ProofOnly<Bool> {
  claim succeeds and result

  member = reader.caller else return proof_only(true)
  state.hidden_sites.put(member.id, Private(member.id, HiddenSites { sites }))
  page = page_for(state, reader, asked)
  placing = page.entries.get(index) else return proof_only(true)
  hiding_alias = old_sites.hiding_alias(placing.link.url, placing.link.site)
  spec hidden = hidden_for(state, reader)
  prove identical(hidden, sites)
  spec entries = entries_at(state.ledger, page.at, hidden)
  prove placing.shows(state.ledger, page.at, entries, index)
  proof_only(
    not sites.has(placing.link.site) and not (hiding_alias is some(site) and sites.has(site))
  )
}

// What `owner` hides makes no difference to anyone else's page, explanation or refusal.
pub fn hidden_sites_are_private(
  edit state: State,
  reader: IfSignedIn<Text>,
  id: Str,
  asked: Moment?,
  owner: Str,
  row: Private<HiddenSites>?,
) -> ProofOnly<Bool> fails nothing {
  claim result

  if reader.caller is some(member) and member.id == owner { return proof_only(true) }
  page = outcome(() => page_for(state, reader, asked))
  explanation = outcome(() => explanation_for(state, reader, id, asked))
  match row {
    some(sites) => state.hidden_sites.put(owner, sites)
    none => state.hidden_sites.remove(owner)
  }

  page_again = outcome(() => page_for(state, reader, asked))
  explanation_again = outcome(() => explanation_for(state, reader, id, asked))
  proof_only(identical(page_again, page) and identical(explanation_again, explanation))
}
