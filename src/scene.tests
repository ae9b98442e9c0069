// Helpers for the tests that run the real server on a simulated network, disk and clock.
import json
import time
import server/scenarios { Reply, TestClient, anonymous, as_user }
import ./main

pub fn with_server(scene: fn()) {
  scenarios.run(main.main, settings: ["ADMIN_NAME=admin", "ADMIN_PASSWORD=admin password"], scene)
}

pub fn sign_up(name: Str) -> TestClient {
  as_user(name).with_login(anonymous().post("/join", "name={name}&password={name}+password", :form))
}

pub fn log_in(name: Str) -> TestClient {
  as_user(name)
    .with_login(anonymous().post("/login", "name={name}&password={name}+password", :form))
}

pub fn try_password(name: Str, password: Str) -> Reply {
  anonymous().post("/login", json.object().put("name", name).put("password", password).finish())
}

pub fn submit(member: TestClient, url: Str, title: Str = "A title") -> Reply {
  member.post("/links", json.object().put("url", url).put("title", title).finish())
}

// Submits a link, and returns its id.
pub fn add_link(member: TestClient, url: Str) -> Text { submit(member, url).text_at("id") }

pub fn vote(member: TestClient, id: Str) -> Reply { member.put("/links/{id}/vote", "") }

// A link as anyone sees it now.
pub fn shown(id: Str) -> Reply { anonymous().get("/links/{id}") }

// Whether the reply is this link with these votes, and with this title if one is given.
pub fn is_link(reply: Reply, id: Str, votes: Int, title: Str? = none) -> Bool {
  reply.status() == 200
    and reply.text_at("id") == id
    and reply.int_at("votes") == votes
    and (title is none or reply.text_at("title") == title)
}

pub fn texts_at(reply: Reply, path: Str) -> List<Text> {
  json.decode<List<Text>>(reply.json_at(path))
}

pub fn last_reason(explanation: Reply) -> Text? { texts_at(explanation, "reasons").last() }

// One field of each link on a front page, from the top.
pub fn fields_on(page: Reply, field: Str) -> List<Text> {
  List.filled_by(page.int_at("entries.size"), i => page.text_at("entries.{i}.link.{field}"))
}

pub fn ids_on(page: Reply) -> List<Text> { fields_on(page, "id") }

pub fn time_of(page: Reply) -> Moment {
  time.parse(page.text_at("at")) else panic("`at` is a time")
}

// Asks for the path at the time that an earlier reply gave, as a guest unless a reader is given.
pub fn asked_again(earlier: Reply, path: Str = "/front", reader: TestClient? = none) -> Reply {
  (reader else anonymous()).get("{path}?at={earlier.text_at("at")}")
}

pub fn hide_site(member: TestClient, host: Str) -> Reply { member.put("/hidden-sites/{host}", "") }

pub fn unhide_site(member: TestClient, host: Str) -> Reply { member.delete("/hidden-sites/{host}") }

pub fn hidden_by(member: TestClient) -> List<Text> {
  texts_at(member.get("/hidden-sites"), "sites")
}

// The ids in a reply to `GET /links`, newest first.
pub fn ids_listed(list: Reply) -> List<Text> {
  List.filled_by(list.int_at("links.size"), i => list.text_at("links.{i}.id"))
}

pub fn penalize(moderator: TestClient, id: Str, percent: Int) -> Reply {
  body = json.object().put("percent", percent).put("reason", "Off topic").finish()
  moderator.put("/links/{id}/penalty", body)
}

pub fn merge(moderator: TestClient, id: Str, into: Str, reason: Str = "Same video") -> Reply {
  moderator.put("/links/{id}/merge", json.object().put("into", into).put("reason", reason).finish())
}

pub fn undo_merge(moderator: TestClient, id: Str) -> Reply { moderator.delete("/links/{id}/merge") }

pub fn correct_title(moderator: TestClient, id: Str, title: Str) -> Reply {
  moderator.put("/links/{id}/title", json.object().put("title", title).finish())
}
