// Checks the built server on real sockets and files. The program's path is in PROGRAM, and its
// address is in URL.
import error
import exec
import json { Json }
import settings
import tasks
import unix
import web

data Login is Json { name: Text, password: Text }
data Joined is Json { token: Text }
data Submission is Json { url: Text, title: Text }
data Merge is Json { into: Text, reason: Text }
data Correction is Json { title: Text }
data Link is Json { id: Text, title: Text, votes: Int }
data Entry is Json { link: Link, reasons: List<Text> }
data Page is Json { at: Text, entries: List<Entry> }

// Starts the server, and waits until it says that it's ready.
fn start(admin_password: Setting) -> exec.Child {
  program = settings.program("PROGRAM") else panic("PROGRAM isn't set")
  options = exec.Start {
    output: :pipe,
    settings: [
      exec.EnvVar { name: "ADMIN_NAME", value: "admin" },
      exec.EnvVar { name: "ADMIN_PASSWORD", value: admin_password },
    ],
    overrides: exec.any_environment(),
  }

  :started(server) = exec.start(program, options) else panic("the server didn't start")
  if Exec.stream(server, :output)?.next() is none { panic("the server didn't start") }
  server
}

const first_password: Setting = "a long password"
const second_password: Setting = "another long password"

fn join(url: Url, name: Str) -> web.Client { sign_in(url, "/join", name, first_password) }

fn sign_in(url: Url, route: Url, name: Str, password: Str) -> web.Client {
  var api = web.Client { site: web.site(url) }
  token = api.post_json<Joined>(route, json.encode(Login { name, password })).token
  api.auth = web.bearer_from_secret(copy token, url)
  api
}

fn submit(api: web.Client, url: Str, title: Str) -> Link {
  api.post_json<Link>("/links", json.encode(Submission { url, title }))
}

fn is_unauthorized(call: fn() fails error.Error) -> Bool {
  call() catch failure { return failure.code == "401" }
  false
}

fn main() {
  url = settings.url("URL") else panic("URL isn't set")
  var server = start(first_password)

  // The longest address and title that are allowed, from characters that grow the most.
  (longest_url, longest_title) = ("https://example.com/" + "é".repeat(1014), "🪁".repeat(300))

  // Five members, all at once, use up a day's quota. Each submits the longest link too.
  members = List.filled_by(5, i => join(url, "member{i}"))
  _ = tasks.map_index(5, i => {
    for n in 0..998 {
      _ = submit(members[i], "https://site{n % 50}.example/{i}/{n}", "A title")
    }

    submit(members[i], longest_url, longest_title)
  })

  page = members[0].get_json<Page>("/front")
  if page.entries.size != 30 { panic("the page isn't full") }
  best = page.entries[0].link
  if best.title != longest_title or best.votes != 5 { panic("the votes weren't pooled") }

  // The restart gives the admin a new password. Only here are the hashes real ones.
  leaked = sign_in(url, "/login", "admin", first_password)
  _ = exec.stop(server, :kill, 0s)
  server = start(second_password)
  if not is_unauthorized(() => { _ = leaked.get_json<Page>("/front") })
      or not is_unauthorized(() => { _ = sign_in(url, "/login", "admin", first_password) }) {
    panic("the old password still lets someone in")
  }

  if submit(join(url, "late"), longest_url, "Again").votes != 6 { panic("a vote is lost") }

  // The largest group, with the longest reasons. The admin votes for each duplicate, and counts
  // once.
  admin = sign_in(url, "/login", "admin", second_password)
  for n in 0..50 {
    id = submit(admin, "https://mirror{n}.example/", "A copy").id
    merge = json.encode(Merge { into: best.id, reason: longest_title })
    request = web.Request { method: "PUT", body: :json(merge) }
    kept = admin.request("/links/{id}/merge", request).parse_json<Link>()
    if kept.votes != 7 { panic("a group is miscounted") }
  }

  correction = Correction { title: "🧵".repeat(300) }
  correct = web.Request { method: "PUT", body: :json(json.encode(correction)) }
  corrected = admin.request("/links/{best.id}/title", correct).parse_json<Link>()
  if corrected.title != correction.title or corrected.votes != 7 { panic("a correction is wrong") }

  if members[0].get_json<Page>("/front?at={page.at}") != page { panic("a past page has changed") }

  // On Windows, :term is a kill.
  stopped = exec.stop(server, :term, 10s)
  if stopped is not :exited(0) and Process.system() is not :windows {
    panic("the server didn't stop cleanly")
  }
}
