// The routes for moderators, and for the admin who appoints them.
import error
import json { Json }
import server/http { Request, Response, Staff }
import server/members
import server/verbs { Verbs }
import ./access
import ./accounts
import ./links
import ./standing { Penalty, PenaltyPercent }
import ./state { database }
import ./words { Line }

pub fn add_routes(edit router: http.Router<Text>) {
  router.write("PUT /moderators/:name", appoint)
  router.write("DELETE /moderators/:name", dismiss)
  router.write("PUT /links/:id/penalty", penalize)
  router.write("DELETE /links/:id/penalty", lift_penalty)
  router.write("POST /links/:id/second-chance", grant_second_chance)
  router.write("PUT /links/:id/merge", merge)
  router.write("DELETE /links/:id/merge", undo_merge)
  router.write("PUT /links/:id/title", correct_title)
}

fn appoint(caller: Staff<Text>, request: Request, name: Str) -> Response {
  set_role(caller, request, name, access.moderator)
}

fn dismiss(caller: Staff<Text>, request: Request, name: Str) -> Response {
  set_role(caller, request, name, access.member)
}

fn set_role(caller: Staff<Text>, request: Request, name: Str, role: Int) -> Response {
  database.write(request, caller, (_, tx) => {
    claim before members.set_role(_, _, _, _, _) { access.check_admin returned _ }

    access.check_admin(tx)
    member = error.found(tx.members.by_name(name))
    members.set_role(edit tx, member.id, role, members.as_staff(caller), database)
    http.empty(204)
  })
}

data SentPenalty is Json { percent: PenaltyPercent, reason: Line }

fn penalize(caller: Staff<Text>, request: Request, id: Str, sent: SentPenalty) -> Response {
  database.write(request, caller, (state, tx) => {
    penalty = Penalty { percent: sent.percent, reason: sent.reason, by: accounts.own_name(tx) }
    state.ledger.set_penalty(tx, id, penalty)
    http.json_of(200, links.view_of(state.ledger, id))
  })
}

fn lift_penalty(caller: Staff<Text>, request: Request, id: Str) -> Response {
  database.write(request, caller, (state, tx) => {
    state.ledger.set_penalty(tx, id, none)
    http.json_of(200, links.view_of(state.ledger, id))
  })
}

fn grant_second_chance(caller: Staff<Text>, request: Request, id: Str) -> Response {
  database.write(request, caller, (state, tx) => {
    state.ledger.grant_second_chance(tx, id, accounts.own_name(tx))
    http.json_of(200, links.view_of(state.ledger, id))
  })
}

data SentMerge is Json { into: Text, reason: Line }

fn merge(caller: Staff<Text>, request: Request, id: Str, sent: SentMerge) -> Response {
  database.write(request, caller, (state, tx) => {
    state.ledger.merge(tx, id, sent.into, sent.reason, accounts.own_name(tx))
    http.json_of(200, links.view_of(state.ledger, sent.into))
  })
}

fn undo_merge(caller: Staff<Text>, request: Request, id: Str) -> Response {
  database.write(request, caller, (state, tx) => {
    state.ledger.undo_merge(tx, id)
    http.json_of(200, links.view_of(state.ledger, id))
  })
}

data SentTitle is Json { title: Line }

fn correct_title(caller: Staff<Text>, request: Request, id: Str, sent: SentTitle) -> Response {
  database.write(request, caller, (state, tx) => {
    state.ledger.correct_title(tx, id, sent.title)
    http.json_of(200, links.view_of(state.ledger, id))
  })
}
