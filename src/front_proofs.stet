// Proves that a past front page never changes. Nothing here runs.
part of front

// `entries_at` ends with this page, once it has got to this reach.
spec fn is_found_from(
  ledger: Ledger,
  at: Moment,
  hidden: Set<Text>,
  reach: Duration,
  page: [Entry],
) -> Bool {
  decreases (1 << 61) - reach.micros()

  if reach <= 0s or not (ledger.candidates(at - reach, at) returns _) { return false }
  candidates = ledger.candidates(at - reach, at)
  if not (ranking.rank(candidates, hidden) returns _) { return false }
  entries = ranking.rank(candidates, hidden)
  if entries.size == ranking.page_size or not ledger.has_start_before(at - reach) {
    page == entries
  } else {
    is_found_from(ledger, at, hidden, reach * 2, page)
  }
}

proof fn finds_one_page(
  before: Ledger,
  after: Ledger,
  at: Moment,
  hidden: Set<Text>,
  reach: Duration,
  first: [Entry],
  second: [Entry],
) {
  require before.is_valid(), after.is_valid(), after.continues(before), at <= before.now
  require is_found_from(before, at, hidden, reach, first),
    is_found_from(after, at, hidden, reach, second)
  claim first == second
  decreases (1 << 61) - reach.micros()

  ledger.later_changes_leave_the_candidates_alone(before, after, at - reach, at)
  if before.has_start_before(at - reach)
      and is_found_from(before, at, hidden, reach * 2, first)
      and is_found_from(after, at, hidden, reach * 2, second) {
    finds_one_page(before, after, at, hidden, reach * 2, first, second)
  }
}

pub proof fn later_changes_leave_the_entries_alone(
  before: Ledger,
  after: Ledger,
  at: Moment,
  hidden: Set<Text>,
) {
  require before.is_valid(), after.is_valid(), after.continues(before), at <= before.now
  require entries_at(before, at, hidden) returns _, entries_at(after, at, hidden) returns _
  claim entries_at(after, at, hidden) == entries_at(before, at, hidden)

  finds_one_page(
    before,
    after,
    at,
    hidden,
    score.faded_age,
    entries_at(before, at, hidden),
    entries_at(after, at, hidden),
  )
}
