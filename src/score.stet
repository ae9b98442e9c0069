// A link's score, which is its votes times its freshness, less any penalty.
//
// Past pages are worked out again each time that they're asked for, so changing a number here
// changes them too. A new formula has to apply only from the time that it's released.

import json { Json }

// This is more votes than could be stored, and few enough that a score can't overflow.
pub type Votes = Int where 0 <= it <= 1 << 40

pub type PenaltyPercent = Int where 1 <= it <= 100

// `by` is the moderator's name. The whole of a penalty is public.
pub data Penalty is Json { percent: PenaltyPercent, reason: Text, by: Text }

// A second chance starts a link's age again. `by` is the moderator's name.
pub data SecondChance is Json { at: Moment, by: Text }

// Makes a link a duplicate of the kept link `id`. `by` is the moderator's name.
pub data Merge is Json { id: Text, by: Text, reason: Text, at: Moment }

// A duplicate's age, which its kept link goes by.
pub data BorrowedAge { duplicate: Text, aged_from: Moment, second_chance: SecondChance? }

// What a kept link has from its duplicates.
pub data Group {
  duplicates: List<Text>,  // in the order that they were submitted
  votes: Votes,            // the members who vote for the kept link or any of those
  age: BorrowedAge?,       // none if the kept link goes by its own
}

// All that can change about a link. Apart from `group`, it's all the link's own.
pub data Standing {
  votes: Votes,
  aged_from: Moment,
  penalty: Penalty? = none,
  second_chance: SecondChance? = none,
  merged_into: Merge? = none,
  group: Group? = none,  // Only a kept link has one.
  corrected_title: Text? = none,
}

pub fn Standing.duplicates(self) -> List<Text> { @group?.duplicates else [] }

// The standing that a link is shown and ranked by. A kept link has its group's votes and age.
pub fn Standing.pooled(take self) -> Standing {
  group = @group else return self
  age = group.age else return Standing { ..self, votes: group.votes }
  Standing {
    ..self,
    votes: group.votes,
    aged_from: age.aged_from,
    second_chance: age.second_chance,
  }
}

// A buried link stays off the front page, even when there's room for one that scores nothing.
pub fn Standing.is_buried(self) -> Bool { @penalty?.percent == 100 }

const full_freshness = 10_000
const minutes_in_day = 1440

// From this age on, every score is 0.
pub const faded_age = 24h * 100

// What one vote is worth at this age: 10,000 / (1 + days)², rounded down. That's half after 10
// hours, a quarter after a day, and nothing after 99 days.
pub fn freshness(age_minutes: Size) -> Int {
  claim 0 <= result <= 10_000
  claim result == freshness_by_formula(age_minutes)

  span = minutes_in_day + age_minutes
  full_freshness * minutes_in_day * minutes_in_day / span / span  // The square could overflow.
}

pub fn Standing.age_minutes(self, at: Moment) -> Size {
  require at >= @aged_from

  (at - @aged_from).seconds() / 60
}

pub fn Standing.score(self, at: Moment) -> Size {
  require at >= @aged_from
  claim 0 <= result <= @votes * 10_000
  claim result == @score_by_formula(at)

  @votes * freshness(@age_minutes(at)) * (100 - (@penalty?.percent else 0)) / 100
}

// The formula in README.md. Past pages depend on every number in it.
pub spec fn Standing.score_by_formula(self, at: Moment) -> Int {
  @votes * freshness_by_formula(@minutes_old(at)) * (100 - (@penalty?.percent else 0)) / 100
}

pub spec fn Standing.minutes_old(self, at: Moment) -> Int {
  max((at - @aged_from).micros(), 0) / 60_000_000
}

pub spec fn freshness_by_formula(minutes: Int) -> Int {
  require minutes >= 0

  10_000 * 1440 * 1440 / ((1440 + minutes) * (1440 + minutes))
}

pub proof fn age_never_raises_a_score(standing: Standing, earlier: Moment, later: Moment) {
  require standing.aged_from <= earlier <= later
  claim standing.score(later) <= standing.score(earlier)

  (younger, older) = (standing.age_minutes(earlier), standing.age_minutes(later))
  freshness_only_falls(younger, older)
  percent_off = standing.penalty?.percent else 0
  product_grows(standing.votes, standing.votes, freshness(older), freshness(younger), percent_off)
}

proof fn product_grows(few: Int, many: Int, low: Int, high: Int, percent_off: Int) {
  require 0 <= few <= many, 0 <= low <= high, 0 <= percent_off <= 100
  claim few * low * (100 - percent_off) / 100 <= many * high * (100 - percent_off) / 100
}

proof fn freshness_only_falls(younger: Size, older: Size) {
  require younger <= older
  claim freshness(older) <= freshness(younger)

  top = full_freshness * minutes_in_day * minutes_in_day
  (short, long) = (minutes_in_day + younger, minutes_in_day + older)
  quotient_falls(top, top, short, long)
}

proof fn quotient_falls(large: Int, small: Int, short: Int, long: Int) {
  require 0 <= small <= large, 0 < short <= long
  claim small / long <= large / short
}

pub proof fn a_faded_link_scores_nothing(standing: Standing, at: Moment) {
  require at - standing.aged_from >= faded_age
  claim standing.score(at) == 0
}

pub proof fn a_vote_never_lowers_a_score(standing: Standing, votes: Votes, at: Moment) {
  require standing.aged_from <= at, votes >= standing.votes
  claim Standing { ..standing, votes }.score(at) >= standing.score(at)
}
