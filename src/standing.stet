// A link's standing, which is all that can change about it: its votes, age, moderation, group and
// title. The ledger saves one for each change.
import json { Json }

// This is more votes than could be stored, and few enough that a score can't overflow.
pub type Votes = Int where 0 <= it <= 1 << 40

pub type PenaltyPercent = Int where 1 <= it <= 100

// `by` is the moderator's name. The whole of a penalty is public.
pub data Penalty is Json { percent: PenaltyPercent, reason: Text, by: Text }

// A second chance starts a link's age again. `by` is the moderator's name.
pub data SecondChance is Json { at: Moment, by: Text }

// Makes a link a duplicate of the kept link `id`. `by` is the moderator's name.
pub data Merge is Json { id: Text, by: Text, reason: Text, at: Moment }

// A duplicate's age, which its kept link goes by.
pub data BorrowedAge { duplicate: Text, aged_from: Moment, second_chance: SecondChance? }

// What a kept link has from its duplicates.
pub data Group {
  duplicates: List<Text>,  // in the order that they were submitted
  votes: Votes,            // the members who vote for the kept link or any of those
  age: BorrowedAge?,       // none if the kept link goes by its own
}

// Apart from `group`, it's all the link's own.
pub data Standing {
  votes: Votes,
  aged_from: Moment,
  penalty: Penalty? = none,
  second_chance: SecondChance? = none,
  merged_into: Merge? = none,
  group: Group? = none,  // Only a kept link has one.
  corrected_title: Text? = none,
}

pub fn Standing.duplicates(self) -> List<Text> { @group?.duplicates else [] }

// The standing that a link is shown and ranked by. A kept link has its group's votes and age.
pub fn Standing.pooled(take self) -> Standing {
  group = @group else return self
  age = group.age else return Standing { ..self, votes: group.votes }
  Standing {
    ..self,
    votes: group.votes,
    aged_from: age.aged_from,
    second_chance: age.second_chance,
  }
}

// A buried link stays off the front page, even when there's room for one that scores nothing.
pub fn Standing.is_buried(self) -> Bool { @penalty?.percent == 100 }

pub fn Standing.age_minutes(self, at: Moment) -> Size {
  require at >= @aged_from

  (at - @aged_from).seconds() / 60
}

pub spec fn Standing.minutes_old(self, at: Moment) -> Int {
  max((at - @aged_from).micros(), 0) / 60_000_000
}
