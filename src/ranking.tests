fn candidate(number: Int, site: Str, score: Size) -> Candidate {
  Candidate { id: "{number}", site, score, aged_from: Moment.epoch() + 1s * number }
}

fn ids(entries: [Entry]) -> Text { entries.map(entry => entry.link.id).join(" ") }

fn rank(candidates: [Candidate], hidden: Set<Text>) -> List<Entry> {
  var ranking = Ranking.empty()
  for link in reverse candidates { ranking = ranking.with_link(link, hidden) }
  ranking.finish()
}

expect rank([], Set()).is_empty()

test "the highest score is first, and the newer link wins a tie" {
  expect ids(rank([candidate(1, "a", 5), candidate(2, "b", 9), candidate(3, "c", 5)], Set()))
    == "2 3 1"
}

test "a site's best three links are shown, and others move up" {
  entries = rank(List.filled_by(5, i => candidate(i, "a", 10 + i)) + [candidate(5, "b", 1)], Set())
  expect ids(entries) == "4 3 2 5"
  expect entries.map(entry => entry.counts.crowded) == [0, 0, 0, 2]
}

test "a page has the best 30 links" {
  entries = rank(List.filled_by(31, i => candidate(i, "site {i}", i)), Set())
  expect entries.size == 30 and entries[0].link.id == "30" and entries[29].link.id == "1"
}
