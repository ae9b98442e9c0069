// Merging links into groups, and undoing that. Every link of a group keeps its own votes, age and
// moderation, so an undo has nothing to restore.
part of ledger

const max_duplicates = 50

fn refuse_duplicate(standing: Standing) {
  if standing.merged_into is not none {
    fail error.conflict("the link is a duplicate of another", code: "merged")
  }
}

// Makes link `id` a duplicate of link `into`. Does nothing if it already is.
pub fn Ledger.merge(edit self, tx: Tx, id: Str, into: Str, reason: Str, moderator_name: Str) {
  claim identical(@votes, old @votes)
  claim if fails { identical(self, old self) }
  claim if succeeds { @is_merged_into(id, into) }
  claim if (old self).is_merged_into(id, into) { identical(self, old self) }
  claim @only_regrouped(old self)
  claim if (old self).has_valid_starts() { @keeps_ages_lent(old self) }

  (standing, kept) = (@standing(id), @standing(into))
  if id == into {
    fail error.with_field(error.bad_request("must be another link"), "into")
  }

  if standing.merged_into?.id == into { return }

  refuse_duplicate(standing)
  refuse_duplicate(kept)
  if standing.group is not none {
    fail error.conflict("the link has duplicates of its own", code: "has_duplicates")
  }

  var duplicates = kept.duplicates()
  if duplicates.size >= max_duplicates {
    fail error.conflict("a link can have at most 50 duplicates", code: "too_many_duplicates")
  }

  duplicates.push(id)
  duplicates.sort_by(other => @link(other)?.submitted_at else panic("a link is never removed"))
  merged_into = Merge { id: into, by: moderator_name, reason, at: @next_time(tx) }
  @count_and_record(tx, id, Standing { ..standing, merged_into })
  group = @group_of(into, duplicates)
  spec borrowed = group?.age
  @count_and_record_too(into, Standing { ..kept, group })

  // The kept link's new row leaves the duplicate's as it was.
  prove if borrowed is some(age) { @lends(age, into, @now) }
}

// Does nothing if the link isn't a duplicate.
pub fn Ledger.undo_merge(edit self, tx: Tx, id: Str) {
  claim identical(@votes, old @votes)
  claim fails == ((old self).standing_at(id, old @now) is none)
  claim @standing_at(id, @now)?.merged_into is none
  claim @only_regrouped(old self)
  claim if (old self).has_valid_starts() { @keeps_ages_lent(old self) }

  standing = @standing(id)
  merge = standing.merged_into else return
  kept = @known_standing(merge.id)
  @count_and_record(tx, id, Standing { ..standing, merged_into: none })
  group = @group_of(merge.id, kept.duplicates().filter(other => other != id))
  spec borrowed = group?.age
  @count_and_record_too(merge.id, Standing { ..kept, group })

  // As in a merge, the kept link's new row leaves its lender's as it was.
  prove if borrowed is some(age) { age.duplicate != id and @lends(age, merge.id, @now) }
}

// The link that stands for this one, which is itself unless it's a duplicate.
pub fn Ledger.kept_id(self, id: Str) -> Text { @standing(id).merged_into?.id else id }

fn Ledger.group_of(self, kept_id: Str, duplicates: [Text]) -> Group? {
  if duplicates.is_empty() { return none }
  Group {
    duplicates,
    votes: @group_voters(kept_id, duplicates).size,
    age: @borrowed_age(kept_id, duplicates),
  }
}

// A group ages from its earliest second chance, or if it has had none, its earliest submission.
fn Ledger.borrowed_age(self, kept_id: Str, duplicates: [Text]) -> BorrowedAge? {
  claim if result is some(age) {
    duplicates.has(age.duplicate) and age.duplicate != kept_id and @lends(age, kept_id, @now)
  }

  claim if result is some(age) {
    age.second_chance == @known_standing(age.duplicate).second_chance
  }

  claim {
    chosen = @known_standing(result?.duplicate else kept_id)
    sets_age_before(chosen, @known_standing(kept_id))
      and every id in duplicates { sets_age_before(chosen, @known_standing(id)) }
  }

  duplicate = try duplicates.min_by(id => age_order(@known_standing(id)))
  standing = @known_standing(duplicate)
  if standing.merged_into?.id != kept_id { panic("a duplicate names its kept link") }
  if age_order(@known_standing(kept_id)) <= age_order(standing) { return none }
  BorrowedAge { duplicate, aged_from: standing.aged_from, second_chance: standing.second_chance }
}

spec fn sets_age_before(chosen: Standing, other: Standing) -> Bool {
  if other.second_chance is none {
    chosen.second_chance is not none or chosen.aged_from <= other.aged_from
  } else {
    chosen.second_chance is not none and chosen.aged_from <= other.aged_from
  }
}

fn age_order(standing: Standing) -> (Bool, Moment) {
  (standing.second_chance is none, standing.aged_from)
}

// Brings the votes of a kept link's group up to date.
fn Ledger.with_group_recounted(self, id: Str, take standing: Standing) -> Standing {
  group = standing.group else return standing
  Standing { ..standing, group: Group { ..group, votes: @group_voters(id, group.duplicates).size } }
}

fn Ledger.group_voters(self, kept_id: Str, duplicates: [Text]) -> Set<Text> {
  claim every member: Text {
    result.has(member)
      == (@votes.row((kept_id, member)) is not none
        or any id in duplicates { @votes.row((id, member)) is not none })
  }

  var voters = Set.of(@voters_for(kept_id))
  for id in duplicates { voters.extend(@voters_for(id)) }

  voters
}

fn Ledger.voters_for(self, id: Str) -> List<Text> {
  claim every member: Text { result.has(member) == (@votes.row((id, member)) is not none) }

  @votes.all().under(id).keys().map(((_, member)) => member)
}

fn Ledger.is_merged_into(self, id: Str, kept_id: Str) -> Bool {
  @standing_at(id, @now)?.merged_into?.id == kept_id
}
