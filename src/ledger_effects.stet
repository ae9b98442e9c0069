// Terms for the claims about what a correction, a merge, an undo or a withdrawal changes, and what
// it leaves alone. Nothing here runs.
part of ledger

spec fn Ledger.has_title(self, id: Str, title: Str) -> Bool {
  @links.row(id) is some(link) and any standing: Standing {
    @stood(id, @now, standing) and title == (standing.corrected_title else link.title)
  }
}

// Every link that was recorded again kept its own title, age, penalty and second chance.
pub spec fn Ledger.only_regrouped(self, before: Ledger) -> Bool {
  every id: Text {
    every time: Moment {
      @history.row((id, time)) == before.history.row((id, time))
        or (@history.row((id, time)) is some(standing) and any earlier: Standing {
          before.stood(id, before.now, earlier)
            and standing.corrected_title == earlier.corrected_title
            and standing.aged_from == earlier.aged_from
            and standing.penalty == earlier.penalty
            and standing.second_chance == earlier.second_chance
        })
    }
  }
}

// All that has changed is that some of this member's votes are gone, and the counts with them.
spec fn Ledger.only_withdrew(self, before: Ledger, member: Str) -> Bool {
  @now >= before.now
    and identical(@links, before.links)
    and @votes.has_same_origin(before.votes)
    and @history.has_same_origin(before.history)
    and (every id: Text {
      every voter: Text {
        @votes.row((id, voter)) == before.votes.row((id, voter))
          or (voter == member
            and @votes.row((id, voter)) is none
            and @history.row((id, @now))?.votes == @votes.count_in(:under(id)))
      }
    })
    and every id: Text {
      every time: Moment {
        @history.row((id, time)) == before.history.row((id, time))
          or (before.now < time
            and time == @now
            and before.history.row((id, time)) is none
            and @history.row((id, time)) is some(standing)
            and standing.votes == @votes.count_in(:under(id))
            and any earlier: Standing {
              before.stood(id, before.now, earlier)
                and without_votes(standing) == without_votes(earlier)
            })
      }
    }
}

spec fn Ledger.lost_one_vote(
  self,
  before: Ledger,
  id: Str,
  member: Str,
  earlier: Standing,
) -> Bool {
  @now == before.now
    and identical(@links, before.links)
    and @votes.differs_only_at(before.votes, (id, member))
    and @votes.row((id, member)) is none
    and (every other: Text {
      other == id or @votes.count_in(:under(other)) == before.votes.count_in(:under(other))
    })
    and @history.differs_only_at(before.history, (id, @now))
    and before.history.row((id, @now)) is none
    and @history.row((id, @now)) is some(standing)
    and standing.votes == @votes.count_in(:under(id))
    and without_votes(standing) == without_votes(earlier)
}

proof fn one_more_withdrawal(
  before: Ledger,
  so_far: Ledger,
  after: Ledger,
  id: Str,
  member: Str,
  earlier: Standing,
) {
  require so_far.only_withdrew(before, member), so_far.now > before.now
  require before.stood(id, before.now, earlier), after.lost_one_vote(so_far, id, member, earlier)
  claim after.only_withdrew(before, member)
}
