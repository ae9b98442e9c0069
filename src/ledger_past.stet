// What the ledger says about the past, as terms for claims, and the proof that it stays fixed.
part of ledger

// No row of this link's history is later than `time`, up to `at`.
spec fn Ledger.is_latest(self, id: Str, time: Moment, at: Moment) -> Bool {
  time <= at and every later: Moment {
    if time < later <= at { @history.row((id, later)) is none }
  }
}

// The link had this standing at that time.
pub spec fn Ledger.stood(self, id: Str, at: Moment, standing: Standing) -> Bool {
  any time: Moment {
    @is_latest(id, time, at) and @history.row((id, time)) == some(standing)
  }
}

spec fn Ledger.has_title(self, id: Str, title: Str) -> Bool {
  @links.row(id) is some(link) and any standing: Standing {
    @stood(id, @now, standing) and title == (standing.corrected_title else link.title)
  }
}

// There was such a link at that time, with these sites, score, age, penalty and kept link.
pub spec fn Ledger.had(self, link: Candidate, at: Moment) -> Bool {
  @links.row(link.id) is some(saved)
    and saved.address.site == link.site
    and saved.hiding_alias() == link.hiding_alias
    and any time: Moment {
      @is_latest(link.id, time, at)
        and @history.row((link.id, time)) is some(standing)
        and link.score == score.by_formula(standing.pooled(), at)
        and link.aged_from == standing.pooled().aged_from
        and link.is_buried == (standing.penalty?.percent == 100)
        and link.merged_into == standing.merged_into?.id
    }
}

pub spec fn is_before(time: Moment, end: Moment?) -> Bool {
  if end is some(limit) { time < limit } else { true }
}

// The index `starts` has this row.
spec fn Ledger.starts_at(self, id: Str, time: Moment) -> Bool {
  @history.row((id, time)) is some(standing) and standing.aged_from == time
}

// Every link can be found by when its age started. `check_rules` has every change keep this true.
pub spec fn Ledger.is_valid(self) -> Bool {
  @has_valid_starts() and every at: Moment { @has_valid_groups(at) }
}

// An age that a link had borrowed at that time was the age of one of its duplicates.
spec fn Ledger.has_valid_groups(self, at: Moment) -> Bool {
  every id: Text {
    every time: Moment {
      if @is_latest(id, time, at) and @history.row((id, time))?.group?.age is some(age) {
        @lends(age, id, at)
      }
    }
  }
}

spec fn Ledger.lends(self, age: BorrowedAge, kept_id: Str, at: Moment) -> Bool {
  any time: Moment {
    @is_latest(age.duplicate, time, at)
      and @history.row((age.duplicate, time)) is some(lender)
      and lender.merged_into?.id == kept_id
      and lender.aged_from == age.aged_from
  }
}

// Each row of the history is about a link that exists, and that has a row at which its own age
// started. No two links start at the same time.
spec fn Ledger.has_valid_starts(self) -> Bool {
  every id: Text {
    every time: Moment {
      if @history.row((id, time)) is some(standing) {
        @links.row(id) is not none
          and standing.aged_from <= time <= @now
          and @starts_at(id, standing.aged_from)
          and every other: Text {
            other == id or not (@starts_at(id, time) and @starts_at(other, time))
          }
      }
    }
  }
}

pub proof fn a_new_ledger_is_valid() { claim Ledger.empty().is_valid() }

// This ledger has all of `before`'s links, and the same history up to the time that `before` had
// reached. `check_rules` has that hold across every change.
pub spec fn Ledger.continues(self, before: Ledger) -> Bool {
  @now >= before.now
    and (every id: Text {
      if before.links.row(id) is some(link) { @links.row(id) == some(link) }
    })
    and every id: Text {
      every time: Moment {
        if time <= before.now { @history.row((id, time)) == before.history.row((id, time)) }
      }
    }
}

pub proof fn any_number_of_changes_continue_a_ledger(first: Ledger, second: Ledger, third: Ledger) {
  require second.continues(first), third.continues(second)
  claim third.continues(first)
}

// All that has changed is that some of this member's votes are gone, and the counts with them.
spec fn Ledger.only_withdrew(self, before: Ledger, member: Str) -> Bool {
  @now >= before.now
    and identical(@links, before.links)
    and @votes.has_same_origin(before.votes)
    and @history.has_same_origin(before.history)
    and (every id: Text {
      every voter: Text {
        @votes.row((id, voter)) == before.votes.row((id, voter))
          or (voter == member
            and @votes.row((id, voter)) is none
            and @history.row((id, @now))?.votes == @votes.count_in(:under(id)))
      }
    })
    and every id: Text {
      every time: Moment {
        @history.row((id, time)) == before.history.row((id, time))
          or (before.now < time
            and time == @now
            and before.history.row((id, time)) is none
            and @history.row((id, time)) is some(standing)
            and standing.votes == @votes.count_in(:under(id))
            and any earlier: Standing {
              before.stood(id, before.now, earlier)
                and without_votes(standing) == without_votes(earlier)
            })
      }
    }
}

spec fn Ledger.lost_one_vote(
  self,
  before: Ledger,
  id: Str,
  member: Str,
  earlier: Standing,
) -> Bool {
  @now == before.now
    and identical(@links, before.links)
    and @votes.differs_only_at(before.votes, (id, member))
    and @votes.row((id, member)) is none
    and (every other: Text {
      other == id or @votes.count_in(:under(other)) == before.votes.count_in(:under(other))
    })
    and @history.differs_only_at(before.history, (id, @now))
    and before.history.row((id, @now)) is none
    and @history.row((id, @now)) is some(standing)
    and standing.votes == @votes.count_in(:under(id))
    and without_votes(standing) == without_votes(earlier)
}

proof fn one_more_withdrawal(
  before: Ledger,
  so_far: Ledger,
  after: Ledger,
  id: Str,
  member: Str,
  earlier: Standing,
) {
  require so_far.only_withdrew(before, member), so_far.now > before.now
  require before.stood(id, before.now, earlier), after.lost_one_vote(so_far, id, member, earlier)
  claim after.only_withdrew(before, member)
}

// A change borrows an age only from a duplicate, and a duplicate that leaves takes its age with it.
spec fn Ledger.keeps_ages_lent(self, before: Ledger) -> Bool {
  every id: Text {
    every time: Moment {
      if time > before.now and @history.row((id, time)) is some(standing) {
        time == @now
          and (if standing.group?.age is some(age) {
            @lends(age, id, @now) or any earlier: Standing {
              before.stood(id, before.now, earlier) and earlier.group?.age == some(age)
            }
          })
          and every then: Moment {
            if before.is_latest(id, then, before.now)
                and before.history.row((id, then)) is some(earlier)
                and earlier.merged_into is some(merge)
                and (standing.merged_into != earlier.merged_into
                  or standing.aged_from != earlier.aged_from) {
              @history.row((merge.id, @now)) is some(kept) and kept.group?.age?.duplicate != id
            }
          }
      }
    }
  }
}

proof fn groups_stay_valid(before: Ledger, after: Ledger) {
  claim if before.is_valid() and after.continues(before) and after.keeps_ages_lent(before) {
    every at: Moment { after.has_valid_groups(at) }
  }

  if before.is_valid() and after.continues(before) and after.keeps_ages_lent(before) {
    prove every at: Moment {
      every id: Text {
        every time: Moment {
          if after.is_latest(id, time, at)
              and after.history.row((id, time))?.group?.age is some(age) {
            after.lends(age, id, at)
          }
        }
      }
    } by {
      if after.history.row((id, time))?.group?.age is some(lent) {
        an_age_is_still_lent(before, after, at, id, time, lent)
      }
    }
  }
}

proof fn an_age_is_still_lent(
  before: Ledger,
  after: Ledger,
  at: Moment,
  id: Text,
  time: Moment,
  age: BorrowedAge,
) {
  require before.is_valid(), after.continues(before), after.keeps_ages_lent(before)
  require after.is_latest(id, time, at), after.history.row((id, time))?.group?.age == some(age)
  claim after.lends(age, id, at)

  if time <= before.now {
    prove before.is_latest(id, time, at)
    prove before.has_valid_groups(at)
  } else if not after.lends(age, id, after.now) {
    prove before.lends(age, id, before.now)
  }
}

pub proof fn later_changes_leave_a_standing_alone(
  before: Ledger,
  after: Ledger,
  id: Str,
  at: Moment,
) {
  require every time: Moment {
    if time <= at {
      after.history.row((id, time)) == before.history.row((id, time))
    }
  }

  claim after.standing_at(id, at) == before.standing_at(id, at)
}

pub proof fn later_changes_leave_the_candidates_alone(
  before: Ledger,
  after: Ledger,
  at: Moment,
  end: Moment?,
) {
  require before.is_valid(), after.is_valid(), after.continues(before), at <= before.now
  require before.newest_candidate(at, end) returns _, after.newest_candidate(at, end) returns _
  claim after.newest_candidate(at, end) == before.newest_candidate(at, end)

  prove every link: Candidate { after.had(link, at) == before.had(link, at) }
}
