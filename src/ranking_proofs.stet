// Lemmas about who gets a place on a page. Nothing here runs.
part of ranking

// A rival is the last of a full site or a full page, so all of those beat whatever it beats.
proof fn the_last_of_a_full_group_beats(
  entries: [Contender],
  rival: Int,
  newcomer: Candidate,
  link: Candidate,
) {
  require is_page(entries), rival_of(entries, newcomer) == some(rival)
  require ranks_no_lower(entries[rival].link, link)
  claim if entries.count(entry => entry.link.site == newcomer.site) >= 3 {
    entries.count(entry => entry.link.site == newcomer.site and ranks_no_lower(entry.link, link))
      >= 3
  } else {
    entries.count(entry => ranks_no_lower(entry.link, link)) >= 30
  }
}

proof fn replacing_a_rival_is_fair(
  entries: [Contender],
  rival: Int,
  newcomer: Contender,
  link: Candidate,
) {
  require is_page(entries), rival_of(entries, newcomer.link) == some(rival)
  require ranks_no_lower(newcomer.link, entries[rival].link)
  require link == newcomer.link or is_placed_or_beaten(link, entries)
  claim is_placed_or_beaten(link, entries.with_item_at(rival, newcomer))

  // A link that the rival had beaten, or the rival itself, is still beaten by the rival's group.
  if ranks_no_lower(entries[rival].link, link) {
    the_last_of_a_full_group_beats(entries, rival, newcomer.link, link)
  }
}

// The counts on a page's entries make no difference to how many of its links pass a test.
pub proof fn same_links_count_alike(a: [Entry], b: [Contender], passes: fn(Candidate) -> Bool) {
  require a.size == b.size, every i, entry in a { entry.link == b[i].link }
  claim a.count(entry => passes(entry.link)) == b.count(entry => passes(entry.link))
}

// A link that's said to have found no room was beaten to every place that it could take.
pub proof fn no_room_means_beaten(entries: [Entry], hidden: Set<Text>, link: Candidate) {
  require entries.size <= 30, is_treated_fairly(link, entries, hidden)
  require every entry in entries { entry.link != link }
  claim if absence(entries, hidden, link) is some(:site_limit) {
    entries.count(entry => entry.link.site == link.site and entry.link.score >= link.score) >= 3
  }

  claim if absence(entries, hidden, link) is some(:page_full) {
    entries.count(entry => entry.link.score >= link.score) >= 30
  }
}
