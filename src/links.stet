// The routes for submitting links, voting for them and reading them, and how replies show a link.
import error
import json { Json }
import server/http { Anyone, Request, Response, SignedIn }
import server/rate
import server/verbs { Verbs }
import ./accounts
import ./address
import ./ledger { Ledger, Submission }
import ./ranking { Candidate }
import ./score
import ./standing { Merge, Penalty, SecondChance, Standing }
import ./state { database }
import ./words { Line }

pub fn add_routes(edit router: http.Router<Text>) {
  router.write("POST /links", submit)
  router.read("GET /links", list_newest)
  router.read("GET /links/:id", show)
  router.write("PUT /links/:id/vote", vote)
  router.write("DELETE /links/:id/vote", withdraw_vote)
}

// Every submission, vote and withdrawal can add to the history, which is kept for good.
const daily_quota = rate.Rate { name: "submissions_and_votes", n: 1000, per: 24h }

pub data LinkView {
  id: Text,
  url: Text,
  site: Text,
  title: Text,
  submitted_by: Text,
  submitted_at: Moment,
  votes: Int,
  age_minutes: Int,
  freshness: Int,
  penalty: Penalty?,
  second_chance: SecondChance?,
  score: Int,
  merged_into: Merge?,
  duplicates: List<Text>?,
  age_source: Text? = none,  // The duplicate that its age comes from. Only its reasons say so.
}

pub LinkView is Json { skip age_source }

// The view has the link's own address, and the title, votes, moderation and score of that time.
pub spec fn LinkView.is_as_of(self, ledger: Ledger, at: Moment) -> Bool {
  ledger.link(@id) is some(link)
    and @url == link.address.url
    and @site == link.address.site
    and @submitted_by == link.submitted_by
    and @submitted_at == link.submitted_at
    and any standing: Standing {
      ledger.stood(@id, at, standing)
        and @title == (standing.corrected_title else link.title)
        and @votes == standing.pooled().votes
        and @age_minutes == standing.pooled().minutes_old(at)
        and @freshness == score.freshness_by_formula(standing.pooled().minutes_old(at))
        and @penalty == standing.penalty
        and @second_chance == standing.pooled().second_chance
        and @score == score.by_formula(standing.pooled(), at)
        and @merged_into == standing.merged_into
        and @duplicates == standing.group?.duplicates
        and @age_source == standing.group?.age?.duplicate
    }
}

pub proof fn later_changes_leave_a_view_alone(
  before: Ledger,
  after: Ledger,
  at: Moment,
  first: LinkView,
  again: LinkView,
) {
  require after.continues(before), at <= before.now, first.id == again.id
  require first.is_as_of(before, at), again.is_as_of(after, at)
  claim again == first
}

pub fn view_of(ledger: Ledger, id: Str) -> LinkView { view_at(ledger, id, ledger.now) }

fn kept_view_of(ledger: Ledger, id: Str) -> LinkView { view_of(ledger, ledger.kept_id(id)) }

pub fn view_at(ledger: Ledger, id: Str, at: Moment) -> LinkView {
  proved require at <= ledger.now  // The answer for a later time could still change.
  claim if succeeds { result.id == id and result.is_as_of(ledger, at) }
  claim if fails {
    every link: Candidate { not (link.id == id and ledger.had(link, at)) }
  }

  link = error.found(ledger.link(id))
  standing = error.found(ledger.standing_at(id, at)).pooled()
  LinkView {
    id,
    url: link.address.url,
    site: link.address.site,
    title: link.title_with(standing),
    submitted_by: link.submitted_by,
    submitted_at: link.submitted_at,
    votes: standing.votes,
    age_minutes: standing.age_minutes(at),
    freshness: score.freshness(standing.age_minutes(at)),
    penalty: standing.penalty,
    second_chance: standing.second_chance,
    score: score.of(standing, at),
    merged_into: standing.merged_into,
    duplicates: standing.group?.duplicates,
    age_source: standing.group?.age?.duplicate,
  }
}

type WrittenUrl = Text where it.size <= 2048
data SentLink is Json { url: WrittenUrl, title: Line }

// Responds with 201 for a new link, and 200 for a repeat of an earlier submission.
fn submit(caller: SignedIn<Text>, request: Request, sent: SentLink) -> Response {
  tidied = error.check_field(
    "url",
    address.tidy(sent.url),
    "must be an http or https address, with a valid ASCII host and no user name",
  )

  rate.enforce(daily_quota, caller.id)
  database.write(request, caller, (state, tx) => {
    new_id = tx.new_id()
    submission = Submission {
      address: tidied,
      title: sent.title,
      member_name: accounts.own_name(tx),
    }

    id = state.ledger.submit(tx, new_id, submission)
    http.json_of(if id == new_id { 201 } else { 200 }, kept_view_of(state.ledger, id))
  })
}

type PageSize = Int where 1 <= it <= 200
data Wanted is http.Query { from: Text = "", limit: PageSize = 50 }
data LinksView is Json { links: List<LinkView>, next: Text? }

// This is where members find links that haven't reached the front page, and moderators find those
// that were overlooked. So it leaves nothing out.
fn list_newest(_: Anyone, request: Request, wanted: Wanted) -> LinksView {
  database.read(request, state => {
    page = state.ledger.newest_ids(wanted.from, wanted.limit)
    LinksView { links: page.items.map(id => view_of(state.ledger, id)), next: page.next }
  })
}

fn show(_: Anyone, id: Str) -> LinkView { view_of(database.state().ledger, id) }

fn vote(caller: SignedIn<Text>, request: Request, id: Str) -> Response {
  rate.enforce(daily_quota, caller.id)
  database.write(request, caller, (state, tx) => {
    state.ledger.vote(tx, id)
    http.json_of(200, kept_view_of(state.ledger, id))
  })
}

fn withdraw_vote(caller: SignedIn<Text>, request: Request, id: Str) -> Response {
  rate.enforce(daily_quota, caller.id)
  database.write(request, caller, (state, tx) => {
    state.ledger.withdraw_vote(tx, id)
    http.json_of(200, kept_view_of(state.ledger, id))
  })
}
