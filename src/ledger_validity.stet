// What makes a ledger valid: each link can be found by when its age started, even an age that a
// duplicate has lent it. This has the terms and lemmas for proving that. Nothing here runs.
part of ledger

// The index `starts` has this row.
spec fn Ledger.starts_at(self, id: Str, time: Moment) -> Bool {
  @history.row((id, time)) is some(standing) and standing.aged_from == time
}

// Every link can be found by when its age started. `check_rules` has every change keep this true.
pub spec fn Ledger.is_valid(self) -> Bool {
  @has_valid_starts() and every at: Moment { @has_valid_groups(at) }
}

// An age that a link had borrowed at that time was the age of one of its duplicates.
spec fn Ledger.has_valid_groups(self, at: Moment) -> Bool {
  every id: Text {
    every time: Moment {
      if @is_latest(id, time, at) and @history.row((id, time))?.group?.age is some(age) {
        @lends(age, id, at)
      }
    }
  }
}

spec fn Ledger.lends(self, age: BorrowedAge, kept_id: Str, at: Moment) -> Bool {
  any time: Moment {
    @is_latest(age.duplicate, time, at)
      and @history.row((age.duplicate, time)) is some(lender)
      and lender.merged_into?.id == kept_id
      and lender.aged_from == age.aged_from
  }
}

// Each row of the history is about a link that exists, and that has a row at which its own age
// started. No two links start at the same time.
spec fn Ledger.has_valid_starts(self) -> Bool {
  every id: Text {
    every time: Moment {
      if @history.row((id, time)) is some(standing) {
        @links.row(id) is not none
          and standing.aged_from <= time <= @now
          and @starts_at(id, standing.aged_from)
          and every other: Text {
            other == id or not (@starts_at(id, time) and @starts_at(other, time))
          }
      }
    }
  }
}

pub proof fn a_new_ledger_is_valid() { claim Ledger.empty().is_valid() }

// A change borrows an age only from a duplicate, and a duplicate that leaves takes its age with it.
spec fn Ledger.keeps_ages_lent(self, before: Ledger) -> Bool {
  every id: Text {
    every time: Moment {
      if time > before.now and @history.row((id, time)) is some(standing) {
        time == @now
          and (if standing.group?.age is some(age) {
            @lends(age, id, @now) or any earlier: Standing {
              before.stood(id, before.now, earlier) and earlier.group?.age == some(age)
            }
          })
          and every then: Moment {
            if before.is_latest(id, then, before.now)
                and before.history.row((id, then)) is some(earlier)
                and earlier.merged_into is some(merge)
                and (standing.merged_into != earlier.merged_into
                  or standing.aged_from != earlier.aged_from) {
              @history.row((merge.id, @now)) is some(kept) and kept.group?.age?.duplicate != id
            }
          }
      }
    }
  }
}

proof fn groups_stay_valid(before: Ledger, after: Ledger) {
  claim if before.is_valid() and after.continues(before) and after.keeps_ages_lent(before) {
    every at: Moment { after.has_valid_groups(at) }
  }

  if before.is_valid() and after.continues(before) and after.keeps_ages_lent(before) {
    prove every at: Moment {
      every id: Text {
        every time: Moment {
          if after.is_latest(id, time, at)
              and after.history.row((id, time))?.group?.age is some(age) {
            after.lends(age, id, at)
          }
        }
      }
    } by {
      if after.history.row((id, time))?.group?.age is some(lent) {
        an_age_is_still_lent(before, after, at, id, time, lent)
      }
    }
  }
}

proof fn an_age_is_still_lent(
  before: Ledger,
  after: Ledger,
  at: Moment,
  id: Text,
  time: Moment,
  age: BorrowedAge,
) {
  require before.is_valid(), after.continues(before), after.keeps_ages_lent(before)
  require after.is_latest(id, time, at), after.history.row((id, time))?.group?.age == some(age)
  claim after.lends(age, id, at)

  if time <= before.now {
    prove before.is_latest(id, time, at)
    prove before.has_valid_groups(at)
  } else if not after.lends(age, id, after.now) {
    prove before.lends(age, id, before.now)
  }
}
