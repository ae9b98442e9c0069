// The rules that every change to the ledger has to pass. One with a `proved require` is also proved
// of every route, and the others are only checked as each change is made.
part of ledger

pub fn Ledger.check_rules(self, before: Ledger, edit tx: Tx) {
  // A new table won't compile until it's listed here.
  Ledger { now: _, links: _, votes: _, history: _ } = self

  @check_past(before, edit tx)
  @check_votes(before, edit tx)
  @check_moderation(before, edit tx)
  @check_merges(before, edit tx)
  @check_titles(before, edit tx)
  @check_groups(before, edit tx)

  // The proofs about pages start from these two.
  if not tx.skips_proof {
    proved require @continues(before)
    prove if before.is_valid() { @has_valid_starts() }
    prove if before.is_valid() { @keeps_ages_lent(before) }
    proof groups_stay_valid(before, self)
    proved require if before.is_valid() { @is_valid() }
  }
}

// How a link stood in this ledger, for comparing with a row that a change records at `at`. A link
// that's new in that change is compared with one that nobody has voted for or moderated.
fn Ledger.standing_or_blank(self, id: Str, at: Moment) -> Standing {
  @standing_at(id, @now) else Standing { votes: 0, aged_from: at }
}

fn Ledger.has_same_votes(self, before: Ledger) -> Bool {
  @votes.all_changes(before.votes, (_, _, _) => false)
}

fn Ledger.check_past(self, before: Ledger, edit tx: Tx) {
  kept_clock = tx.keeps_rule("the clock never goes back", @now >= before.now)
  proved require kept_clock

  same_links = @links.all_old_rows(before.links, _ => false)
  kept_links = tx.keeps_rule("a link is never edited or removed", same_links)
  proved require kept_links

  past_is_final = @history.all_changes(before.history, ((_, at), earlier, _) => {
    earlier is none and before.now < at <= @now
  })

  kept_past_is_final =
    tx.keeps_rule("the history is only added to, and never in the past", past_is_final)
  proved require kept_past_is_final
}

fn Ledger.check_votes(self, before: Ledger, edit tx: Tx) {
  own_votes = @votes.all_changes(before.votes, ((_, member), _, _) => member == tx.user_id)
  kept_own_votes = tx.keeps_rule("a member can change only their own votes", own_votes)
  proved require kept_own_votes

  // A link has at most one row in `votes` for each member, so these are counts of members.
  votes_add_up = @votes.all_changes(before.votes, ((id, _), _, _) => {
    @history.get((id, @now))?.votes == @votes.count_under(id)
  })
    and @history.all_changes(before.history, ((id, _), _, standing) => {
      standing?.votes == @votes.count_under(id)
    })

  kept_votes_add_up =
    tx.keeps_rule("a link's votes are the number of members who vote for it", votes_add_up)
  proved require kept_votes_add_up
}

fn Ledger.check_moderation(self, before: Ledger, edit tx: Tx) {
  only_moderators = access.is_moderator(tx)
    or @history.all_changes(before.history, ((id, at), _, row) => {
      earlier = before.standing_or_blank(id, at)
      row is some(standing) and without_votes(standing) == without_votes(earlier)
    })

  kept_only_moderators =
    tx.keeps_rule("only a moderator can change more of a link than its votes", only_moderators)
  proved require kept_only_moderators

  // This binds moderators too, whom the last rule lets off.
  one_second_chance = @history.all_changes(before.history, ((id, at), _, row) => {
    row is some(standing) and keeps_its_age(before.standing_or_blank(id, at), standing, at)
  })

  kept_one_second_chance =
    tx.keeps_rule("a link's age starts again only at its one second chance", one_second_chance)
  proved require kept_one_second_chance
}

fn without_votes(standing: Standing) -> Standing {
  Standing { ..standing, votes: 0, group: standing.group.map(group => Group { ..group, votes: 0 }) }
}

fn keeps_its_age(earlier: Standing, standing: Standing, at: Moment) -> Bool {
  if standing.second_chance == earlier.second_chance {
    standing.aged_from == earlier.aged_from
  } else {
    earlier.second_chance is none and standing.second_chance?.at == at and standing.aged_from == at
  }
}

fn Ledger.check_merges(self, before: Ledger, edit tx: Tx) {
  votes_stay_put = @has_same_votes(before)
    or @history.all_changes(before.history, ((id, _), _, standing) => {
      standing?.merged_into == before.standing_at(id, before.now)?.merged_into
    })

  kept_votes_stay_put = tx.keeps_rule("neither a merge nor an undo changes a vote", votes_stay_put)
  proved require kept_votes_stay_put
}

fn Ledger.check_titles(self, before: Ledger, edit tx: Tx) {
  keeps_titles = @history.all_changes(before.history, ((id, _), _, standing) => {
    standing?.corrected_title == before.standing_at(id, before.now)?.corrected_title
  })

  only_titles = @has_same_votes(before)
    and @history.all_changes(before.history, ((id, _), _, row) => {
      earlier = before.standing_at(id, before.now) else return false
      row is some(standing) and keeps_all_but_its_title(earlier, standing)
    })

  kept_only_titles =
    tx.keeps_rule("correcting a title changes nothing else", keeps_titles or only_titles)
  proved require kept_only_titles
}

// This leaves out the count of its own votes, which `votes_add_up` ties to the votes themselves.
fn keeps_all_but_its_title(earlier: Standing, standing: Standing) -> Bool {
  earlier == Standing { ..standing, corrected_title: earlier.corrected_title, votes: earlier.votes }
}

fn Ledger.check_groups(self, before: Ledger, edit tx: Tx) {
  groups_agree = @history.all_changes(before.history, ((id, at), _, row) => {
    earlier = before.standing_or_blank(id, at)
    at == @now and row is some(standing) and @agrees_with_its_group(id, earlier, standing)
  })

  tx.guard_rule("a kept link and its duplicates name each other", groups_agree)

  groups_add_up = @history.all_changes(before.history, ((id, _), _, row) => {
    row is some(standing) and standing.group == @group_of(id, standing.duplicates())
  })

  tx.guard_rule("a kept link has its group's votes and age", groups_add_up)
}

// Whether a link's new standing fits the rest of its group, and of one that it has just left. A
// change to a duplicate has to record its kept link too.
fn Ledger.agrees_with_its_group(self, id: Str, earlier: Standing, standing: Standing) -> Bool {
  if earlier.merged_into is some(merge) and not @history.has((merge.id, @now)) { return false }
  if standing.merged_into is some(merge) {
    kept = @history.get((merge.id, @now)) else return false
    if standing.group is not none or not kept.duplicates().has(id) { return false }
  }

  if standing.group?.age is some(age) and not @is_merged_into(age.duplicate, id) { return false }
  duplicates = standing.duplicates()
  (earlier.duplicates() + duplicates).all(
    other => duplicates.has(other) == @is_merged_into(other, id)
  )
}
