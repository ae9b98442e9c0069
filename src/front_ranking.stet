// Reads the ledger's links as they were at some time, and ranks them into a page's entries.
part of front

// Ranks the links one at a time, newest first.
fn entries_at(ledger: Ledger, at: Moment, hidden: Set<Text>) -> List<Entry> {
  proved require at <= ledger.now  // The page for a later time could still change.
  claim result.size <= 30
  claim every site: Text { result.count(entry => entry.link.site == site) <= 3 }
  claim every entry in result {
    ledger.had(entry.link, at) and not entry.link.is_buried and not entry.link.is_hidden(hidden)
  }

  claim every entry in result { not entry.link.is_duplicate() }
  claim every one in result { result.count(entry => entry.link.id == one.link.id) == 1 }
  claim every i in 1..result.size { ranking.ranks_no_lower(result[i - 1].link, result[i].link) }

  // This is about every link that there was, and not just those that were read.
  claim if ledger.is_valid() {
    every link: Candidate {
      if ledger.had(link, at) { ranking.is_treated_fairly(link, result, hidden) }
    }
  }

  // The page depends on the ledger only through the links that were read from it.
  claim is_found_from(ledger, at, hidden, none, Ranking.empty(), result)

  var so_far = Ranking.empty(), reached: Moment? = none
  while next_to_rank(ledger, at, reached, so_far) is some(link) {
    invariant every page: List<Entry> {
      if is_found_from(ledger, at, hidden, reached, so_far, page) {
        is_found_from(ledger, at, hidden, none, Ranking.empty(), page)
      }
    }

    invariant every entry in so_far.best {
      ledger.had(entry.link, at)
        and not entry.link.is_duplicate()
        and not entry.link.is_buried
        and not entry.link.is_hidden(hidden)
        and not is_before(entry.link.aged_from, reached)
    }

    invariant every one: Candidate { so_far.best.count(entry => entry.link == one) <= 1 }
    invariant if ledger.is_valid() {
      every one: Candidate {
        if ledger.had(one, at) and not is_before(one.aged_from, reached) {
          ranking.is_treated_fairly(one, so_far.best, hidden)
        }
      }
    }

    reached = link.aged_from
    so_far = so_far.with_link(link, hidden)
  }

  entries = so_far.finish()
  prove every site: Text { entries.count(entry => entry.link.site == site) <= 3 } by {
    ranking.same_links_count_alike(entries, so_far.best, link => link.site == site)
  }

  prove every one in entries { entries.count(entry => entry.link.id == one.link.id) == 1 } by {
    ranking.same_links_count_alike(entries, so_far.best, link => link == one.link)
    prove every entry in entries { (entry.link.id == one.link.id) == (entry.link == one.link) }
    count_same(entries, entry => entry.link.id == one.link.id, entry => entry.link == one.link)
  }

  prove every link: Candidate {
    if ledger.is_valid() and ledger.had(link, at) {
      ranking.is_treated_fairly(link, entries, hidden)
    }
  } by {
    ranking.same_links_count_alike(entries, so_far.best, other => other == link)
    ranking.same_links_count_alike(
      entries,
      so_far.best,
      other => ranking.ranks_no_lower(other, link),
    )
    ranking.same_links_count_alike(
      entries,
      so_far.best,
      other => other.site == link.site and ranking.ranks_no_lower(other, link),
    )
    prove if is_before(link.aged_from, reached) { so_far.best.size == 30 and link.score == 0 }
    prove if is_before(link.aged_from, reached) {
      every entry in so_far.best { ranking.ranks_no_lower(entry.link, link) }
    }
  }

  entries
}

// Links that have faded score nothing and rank by age, below all newer ones. So they only have to
// be read when there aren't enough others to fill the page.
fn next_to_rank(ledger: Ledger, at: Moment, reached: Moment?, so_far: Ranking) -> Candidate? {
  link = try ledger.newest_candidate(at, before: reached)
  if so_far.is_full() and at - link.aged_from >= score.faded_age { none } else { link }
}
