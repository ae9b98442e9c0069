// The routes for submitting and reading links.
import error
import json { Json }
import server/http { Anyone, Request, Response, SignedIn }
import server/verbs { Verbs }
import ./accounts
import ./address
import ./ledger { Ledger, Link }
import ./state { database }
import ./words { Line }

pub fn add_routes(edit router: http.Router<Text>) {
  router.write("POST /links", submit)
  router.read("GET /links/:id", show)
}

data LinkView is Json { id: Text, url: Text, title: Text, submitted_by: Text, submitted_at: Moment }

fn view_of(ledger: Ledger, id: Str) -> LinkView {
  Link { address, title, submitted_by, submitted_at } = error.found(ledger.link(id))
  LinkView { id, url: address.url, title, submitted_by, submitted_at }
}

type WrittenUrl = Text where it.size <= 2048
data Submission is Json { url: WrittenUrl, title: Line }

// Responds with 201 for a new link, and 200 if the submission was merged into an earlier one.
fn submit(caller: SignedIn<Text>, request: Request, submission: Submission) -> Response {
  tidied = error.check_field(
    "url",
    address.tidy(submission.url),
    "must be an http or https address, with an ASCII host and no user name",
  )

  database.write(request, caller, (state, tx) => {
    new_id = tx.new_id()
    link = Link {
      address: tidied,
      title: submission.title,
      submitted_by: accounts.own_name(tx),
      submitted_at: tx.now,
    }

    id = state.ledger.submit(new_id, link)
    http.json_of(if id == new_id { 201 } else { 200 }, view_of(state.ledger, id))
  })
}

fn show(_: Anyone, id: Str) -> LinkView { view_of(database.state().ledger, id) }
