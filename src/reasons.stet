// Says in words why a link is where it is.
import ./links { LinkView }
import ./ranking { Absence, Entry, page_size, site_limit }

pub fn for_score(link: LinkView) -> List<Text> {
  age = age_in_words(link.age_minutes)
  start = match (link.age_source, link.second_chance) {
    (none, none) => "It was submitted {age} ago"
    (none, some(chance)) => "{chance.by} gave it a second chance {age} ago"
    (some(id), none) => "Its age comes from its duplicate {id}, which was submitted {age} ago"
    (some(id), some(chance)) =>
      "Its age comes from its duplicate {id}, which {chance.by} gave a second chance {age} ago"
  }

  var reasons: List<Text> = [
    "It has {link.votes.with_noun("vote", "votes")}.",
    "{start}, so each vote is worth {link.freshness}.",
  ]

  if link.duplicates is some(ids) {
    merged = ids.size.with_noun("duplicate", "duplicates")
    reasons.push("Its votes include those for {merged}, and each member counts once.")
  }

  if link.penalty is some(penalty) {
    reasons.push("{penalty.by} took {penalty.percent}% off its score: {penalty.reason}")
  }

  reasons
}

fn age_in_words(minutes: Int) -> Text {
  if minutes < 120 { return minutes.with_noun("minute", "minutes") }
  if minutes < 48 * 60 { "{minutes / 60} hours" } else { "{minutes / (24 * 60)} days" }
}

expect [1, 119, 120, 2879, 2880].map(age_in_words)
  == ["1 minute", "119 minutes", "2 hours", "47 hours", "2 days"]

pub fn for_position(entries: [Entry], index: Int) -> List<Text> {
  Entry { link, counts: passed } = entries[index]
  comparison = match entries.get(index - 1) {
    none => "is the best of the links that can be shown"
    some(above) if above.link.score == link.score => "ties with the link above, which is newer"
    some(above) => "is less than the {above.link.score} of the link above"
  }

  var reasons: List<Text> = ["Its score of {link.score} {comparison}."]
  if passed.hidden > 0 {
    reasons.push(
      "It moved up past {passed.hidden.with_noun("link", "links")} from sites that you hide."
    )
  }

  if passed.crowded > 0 {
    crowded = passed.crowded.with_noun("link", "links")
    reasons.push(
      "It moved up past {crowded} from sites that already have {site_limit} on the page."
    )
  }

  reasons
}

pub fn for_absence(absence: Absence, link: LinkView, hidden_as: Str?) -> Text {
  match absence {
    :merged => {
      merge = link.merged_into else panic("the link is a duplicate")
      "{merge.by} merged it into link {merge.id}: {merge.reason}"
    }
    :buried => "A penalty of 100% keeps it off the page."
    :hidden_site => "You hide {hidden_as else panic("the link is hidden")}."
    :site_limit => "The {site_limit} places for {link.site} went to links that rank above it."
    :page_full => "The {page_size} places on the page went to links that rank above it."
  }
}
