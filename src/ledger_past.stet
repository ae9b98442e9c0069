// What the ledger says about the past, as terms for claims, and the proof that it stays fixed.
part of ledger

// No row of this link's history is later than `time`, up to `at`.
spec fn Ledger.is_latest(self, id: Str, time: Moment, at: Moment) -> Bool {
  time <= at and every later: Moment {
    if time < later <= at { @history.row((id, later)) is none }
  }
}

// The link had this standing at that time.
pub spec fn Ledger.stood(self, id: Str, at: Moment, standing: Standing) -> Bool {
  any time: Moment {
    @is_latest(id, time, at) and @history.row((id, time)) == some(standing)
  }
}

// There was such a link at that time, with these sites, score, age, penalty and kept link.
pub spec fn Ledger.had(self, link: Candidate, at: Moment) -> Bool {
  @links.row(link.id) is some(saved)
    and saved.address.site == link.site
    and saved.hiding_alias() == link.hiding_alias
    and any time: Moment {
      @is_latest(link.id, time, at)
        and @history.row((link.id, time)) is some(standing)
        and link.score == score.by_formula(standing.pooled(), at)
        and link.aged_from == standing.pooled().aged_from
        and link.is_buried == (standing.penalty?.percent == 100)
        and link.merged_into == standing.merged_into?.id
    }
}

pub spec fn is_before(time: Moment, end: Moment?) -> Bool {
  if end is some(limit) { time < limit } else { true }
}

// This ledger has all of `before`'s links, and the same history up to the time that `before` had
// reached. `check_rules` has that hold across every change.
pub spec fn Ledger.continues(self, before: Ledger) -> Bool {
  @now >= before.now
    and (every id: Text {
      if before.links.row(id) is some(link) { @links.row(id) == some(link) }
    })
    and every id: Text {
      every time: Moment {
        if time <= before.now { @history.row((id, time)) == before.history.row((id, time)) }
      }
    }
}

pub proof fn any_number_of_changes_continue_a_ledger(first: Ledger, second: Ledger, third: Ledger) {
  require second.continues(first), third.continues(second)
  claim third.continues(first)
}

pub proof fn later_changes_leave_a_standing_alone(
  before: Ledger,
  after: Ledger,
  id: Str,
  at: Moment,
) {
  require every time: Moment {
    if time <= at {
      after.history.row((id, time)) == before.history.row((id, time))
    }
  }

  claim after.standing_at(id, at) == before.standing_at(id, at)
}

pub proof fn later_changes_leave_the_candidates_alone(
  before: Ledger,
  after: Ledger,
  at: Moment,
  end: Moment?,
) {
  require before.is_valid(), after.is_valid(), after.continues(before), at <= before.now
  require before.newest_candidate(at, end) returns _, after.newest_candidate(at, end) returns _
  claim after.newest_candidate(at, end) == before.newest_candidate(at, end)

  prove every link: Candidate { after.had(link, at) == before.had(link, at) }
}
