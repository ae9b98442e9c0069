// The routes for submitting links.
import json { Json }
import server/http { Created, Reply, Request, Response, SignedIn }
import server/verbs { Verbs }
import ./accounts
import ./ledger { Link }
import ./state { database }
import ./words { Line }

pub fn add_routes(edit router: http.Router<Text>) { router.write("POST /links", submit) }

type WrittenUrl = Text where it.size <= 2048
data Submission is Json { url: WrittenUrl, title: Line }
data LinkView is Json { id: Text, url: Text, title: Text, submitted_by: Text, submitted_at: Moment }

fn submit(caller: SignedIn<Text>, request: Request, submission: Submission) -> Response {
  database.write(request, caller, (state, tx) => {
    Submission { url, title } = submission
    (id, submitted_by) = (tx.new_id(), accounts.own_name(tx))
    state.ledger.add_link(id, Link { url, title, submitted_by, submitted_at: tx.now })
    Created(LinkView { id, url, title, submitted_by, submitted_at: tx.now }).respond()
  })
}
