// A link's score, which is its votes times its freshness, less any penalty.
//
// Past pages are worked out again each time that they're asked for, so changing a number here
// changes them too. A new formula has to apply only from the time that it's released.

import ./standing { Standing, Votes }

const full_freshness = 10_000
const minutes_in_day = 1440

// From this age on, every score is 0.
pub const faded_age = 24h * 100

// What one vote is worth at this age: 10,000 / (1 + days)², rounded down. That's half after 10
// hours, a quarter after a day, and nothing after 99 days.
pub fn freshness(age_minutes: Size) -> Int {
  claim 0 <= result <= 10_000
  claim result == freshness_by_formula(age_minutes)

  span = minutes_in_day + age_minutes
  full_freshness * minutes_in_day * minutes_in_day / span / span  // The square could overflow.
}

pub fn of(standing: Standing, at: Moment) -> Size {
  require at >= standing.aged_from
  claim 0 <= result <= standing.votes * 10_000
  claim result == by_formula(standing, at)

  percent_off = standing.penalty?.percent else 0
  standing.votes * freshness(standing.age_minutes(at)) * (100 - percent_off) / 100
}

// The formula in README.md. Past pages depend on every number in it.
pub spec fn by_formula(standing: Standing, at: Moment) -> Int {
  percent_off = standing.penalty?.percent else 0
  standing.votes * freshness_by_formula(standing.minutes_old(at)) * (100 - percent_off) / 100
}

pub spec fn freshness_by_formula(minutes: Int) -> Int {
  require minutes >= 0

  10_000 * 1440 * 1440 / ((1440 + minutes) * (1440 + minutes))
}

pub proof fn age_never_raises_a_score(standing: Standing, earlier: Moment, later: Moment) {
  require standing.aged_from <= earlier <= later
  claim of(standing, later) <= of(standing, earlier)

  (younger, older) = (standing.age_minutes(earlier), standing.age_minutes(later))
  freshness_only_falls(younger, older)
  percent_off = standing.penalty?.percent else 0
  product_grows(standing.votes, standing.votes, freshness(older), freshness(younger), percent_off)
}

proof fn product_grows(few: Int, many: Int, low: Int, high: Int, percent_off: Int) {
  require 0 <= few <= many, 0 <= low <= high, 0 <= percent_off <= 100
  claim few * low * (100 - percent_off) / 100 <= many * high * (100 - percent_off) / 100
}

proof fn freshness_only_falls(younger: Size, older: Size) {
  require younger <= older
  claim freshness(older) <= freshness(younger)

  top = full_freshness * minutes_in_day * minutes_in_day
  (short, long) = (minutes_in_day + younger, minutes_in_day + older)
  quotient_falls(top, top, short, long)
}

proof fn quotient_falls(large: Int, small: Int, short: Int, long: Int) {
  require 0 <= small <= large, 0 < short <= long
  claim small / long <= large / short
}

pub proof fn a_faded_link_scores_nothing(standing: Standing, at: Moment) {
  require at - standing.aged_from >= faded_age
  claim of(standing, at) == 0
}

pub proof fn a_vote_never_lowers_a_score(standing: Standing, votes: Votes, at: Moment) {
  require standing.aged_from <= at, votes >= standing.votes
  claim of(Standing { ..standing, votes }, at) >= of(standing, at)
}
