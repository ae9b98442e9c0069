// Runs the server on older data: links and hides with the sites that the first build gave them, and
// stores that earlier builds wrote.
import server/members
import server/private_rows { Private }
import server/rules
import server/saved_state
import server/scenarios { TestClient, anonymous, wait }
import ./address { Address }
import ./ledger { Submission }
import ./main
import ./scene {
  add_link, fields_on, hidden_by, hide_site, ids_listed, ids_on, last_reason, shown, sign_up,
  texts_at, unhide_site,
}
import ./state { database, HiddenSites }

with scenarios

const old_sites: List<Text> = ["asn.au", "gouv.fr", "workers.dev"]

const shared_from_the_first: List<Text> = ["gov.cn", "gov.uk", "co.uk", "github.io", "substack.com"]

// To the first build, each of `old_sites` was one site, and `www.` could be an owner's name.
fn first_site(host: Str) -> Text {
  labels = host.trim_prefix("www.").split('.').list()
  suffix = labels.last_items(2).join(".")
  if shared_from_the_first.has(suffix) { labels.last_items(3).join(".") } else { suffix }
}

// Saves a link from each host in OLD_HOSTS with the site that it used to get, and its host for an
// id. It also adds Dee, a moderator who hid those hosts then.
fn save_old_links() {
  hosts = Env.get("OLD_HOSTS") else panic("the scene sets it")
  with saved_state.Store = database.open() {
    members.add_admin_from_env_with("OLD_NAME", "OLD_PASSWORD", database, (draft, dee) => {
      sites = Set.of(hosts.words().map(host => first_site(host)))
      draft.state.hidden_sites.put(dee.id, Private(dee.id, HiddenSites { sites }))
    })

    for host in hosts.words() {
      (url, identity) = ("https://{host}:8443/old", "{host.trim_prefix("www.")}:8443/old?")
      saved = Address { url, identity, site: first_site(host) }
      submission = Submission { address: saved, title: "Old", member_name: "cy" }
      _ = database.change(
        rules.no_caller(),
        (state, tx) => state.ledger.submit(tx, host, submission),
      )
    }

    database.close()
  }
}

fn main_with_old_links() -> u8 {
  save_old_links() catch e { panic("the old links weren't saved: {e}") }
  main.main()
}

fn with_old_links(hosts: Str, scene: fn()) {
  scenarios.run(
    main_with_old_links,
    settings: ["OLD_HOSTS={hosts}", "OLD_NAME=dee", "OLD_PASSWORD=dee password"],
    scene,
  )
}

test "any hide of a host hides its old and new links, and any name on a list can be unhidden" {
  suffix = each(shared_from_the_first + old_sites + ["example.com"])
  host = each("", "www.", "www.www.", "a.www.", "www.a.www.", "kites.", "www.kites.") + suffix
  with_old_links(host, () => {
    (ann, dee) = (sign_up("ann"), scene.log_in("dee"))
    new = add_link(ann, "https://{host}/new")

    // This is another owner's, and under the same name unless that was one site.
    is_shared = shared_from_the_first.has(suffix)
    other = add_link(ann, if is_shared { "https://chess.{suffix}/" } else { "https://chess.org/" })

    // Dee's hide is the old one. Ann hides the host today, and then the old link's site.
    hides: List<(TestClient, Text?)> = [(dee, none), (ann, host), (ann, first_site(host))]
    for (reader, name) in hides {
      if name is some(hidden) { expect hide_site(reader, hidden).status() == 204 }

      expect ids_on(reader.get("/front")) == [other]

      listed = hidden_by(reader)[0]
      expect unhide_site(reader, listed).status() == 204
      expect hidden_by(reader).is_empty()
      expect ids_on(reader.get("/front")) == [other, new, host]
    }
  })
}

test "an old link can be hidden by its host, even one that's too long to be accepted today" {
  long = "a".repeat(each(250, 2000))
  host =
    each("", "www.", "{long[..9]}.") + long + each(".com", ".example.com", ".gov.uk", ".asn.au")
  with_old_links(host, () => {
    ann = sign_up("ann")
    expect hide_site(ann, "b{long}.org").status() == 400
    expect hide_site(ann, host.upper_ascii()).status() == 204
    expect ids_on(ann.get("/front")).is_empty()

    listed = hidden_by(ann)[0]
    expect unhide_site(ann, listed).status() == 204
    expect ids_on(ann.get("/front")) == [host]
  })
}

test "a stored link keeps its site, and whoever hid that site sees nothing under it" {
  site = each(old_sites)
  kites = "kites.{site}"
  with_old_links(kites, () => {
    (ann, bo) = (sign_up("ann"), sign_up("bo"))
    _ = hide_site(bo, site)  // This is what hiding the host used to save.
    expect hidden_by(bo) == [site]

    second = add_link(ann, "https://{kites}/new")
    expect shown(kites).text_at("site") == site
    expect ids_on(bo.get("/front")).is_empty() and ids_on(ann.get("/front")) == [second, kites]

    _ = hide_site(ann, kites)
    expect ids_on(ann.get("/front")).is_empty()

    _ = unhide_site(ann, kites)
    _ = unhide_site(bo, site)
    for reader in [ann, bo] { expect ids_on(reader.get("/front")) == [second, kites] }
  })
}

test "hiding a club hides its stored and new links and no other club's, and the reason names it" {
  site = each(old_sites)
  (kites, chess) = ("kites.{site}", "chess.{site}")

  // Each is a host, with the site that it has today.
  hosts = [("blog.{kites}", kites), ("www.{chess}", chess), ("www.{site}", site)]
  with_old_links(hosts.map(host => host.0).join(" "), () => {
    ann = sign_up("ann")
    links = hosts + hosts.map(((host, owner)) => (add_link(ann, "https://{host}/new"), owner))
    for (host, hidden) in hosts {
      _ = hide_site(ann, host)
      shown = ids_on(ann.get("/front"))
      for (id, owner) in links {
        is_hidden = hidden == owner or hidden == site
        reasons = texts_at(ann.get("/front/{id}"), "reasons")
        expect shown.has(id) == not is_hidden and reasons.has("You hide {hidden}.") == is_hidden
      }

      _ = unhide_site(ann, host)
    }
  })
}

test "unhiding one club brings nothing back for a member who hides all of asn.au" {
  with_old_links("kites.asn.au", () => {
    bo = sign_up("bo")
    _ = add_link(bo, "https://kites.asn.au/new")
    _ = hide_site(bo, "asn.au")
    expect unhide_site(bo, "kites.asn.au").status() == 204
    expect ids_on(bo.get("/front")).is_empty()
  })
}

test "hiding a name that was never one site still hides nothing under it" {
  with_old_links("kites.asn.au", () => {
    bo = sign_up("bo")
    for name in ["github.io", "co.uk", "au"] {
      _ = add_link(bo, "https://kites.{name}/")
      expect hide_site(bo, name).status() == 204
    }

    expect ids_on(bo.get("/front")).size == 4
  })
}

test "a repeat joins a stored link, which keeps its site" {
  with_old_links("kites.asn.au", () => {
    again = scene.submit(sign_up("ann"), "https://kites.asn.au:8443/old")
    expect again.int_at("votes") == 2 and again.text_at("site") == "asn.au"
  })
}

// Runs the scene on a store that an older build wrote, and then checks that its past is as it was.
// Each line of the replies is a path, and what that build answered.
fn with_old_store(old_store: [(Str, [u8])], old_replies: Str, scene: fn()) {
  paths = old_store.map(((name, _)) => "data/{name}")
  files = List.filled_by(paths.size, i => (paths[i][..], old_store[i].1))
  scenarios.run(
    main.main,
    settings: ["ADMIN_NAME=admin", "ADMIN_PASSWORD=admin password"],
    files: files,
    () => {
      scene()
      for line in old_replies.lines() {
        (path, reply) = line.cut(' ')
        expect anonymous().get(path).body == reply
      }
    },
  )
}

// The last build without merges wrote these files. Ann and Bob vote for one link, and Bob and Cyd
// for another.
const store_before_merges: [(Str, [u8])] = embed "../test/before_merges/data/"
const replies_before_merges: Str = embed "../test/before_merges/replies.txt"

test "links that were saved before merges existed can be merged, and their past stays as it was" {
  with_old_store(store_before_merges, replies_before_merges, () => {
    ids = ids_on(anonymous().get("/front"))
    expect scene.merge(scene.log_in("admin"), ids[0], ids[1]).int_at("votes") == 3
  })
}

// The last build without corrections wrote these. They have "Box ktes", and its older duplicate.
const store_before_titles: [(Str, [u8])] = embed "../test/before_titles/data/"
const replies_before_titles: Str = embed "../test/before_titles/replies.txt"

test "titles that were saved before corrections existed can be corrected, but not in the past" {
  with_old_store(store_before_titles, replies_before_titles, () => {
    (admin, saved) = (scene.log_in("admin"), anonymous().get("/links"))
    for i, (typo, title) in [("Box ktes", "Box kites"), ("A cpy", "A copy")] {
      expect saved.text_at("links.{i}.title") == typo
      expect scene.correct_title(admin, saved.text_at("links.{i}.id"), title).status() == 200
      expect anonymous().get("/links").json_at("links.{i}")
        == saved.json_at("links.{i}").replace(typo, title)
    }
  })
}

// The last build in which a second # ended no parameter wrote these. It also left half of `&amp;`.
const store_before_second_hash: [(Str, [u8])] = embed "../test/before_second_hash/data/"
const replies_before_second_hash: Str = embed "../test/before_second_hash/replies.txt"

test "a link that was saved with a second # keeps its address, and takes repeats in any order" {
  with_old_store(store_before_second_hash, replies_before_second_hash, () => {
    (bob, saved) = (sign_up("bob"), anonymous().get("/links"))
    expect saved.text_at("links.0.url") == "https://www.youtube.com/watch?amp;v=abc"
    expect saved.text_at("links.1.url") == "https://docs.example/#/a?y=2&x=1#s"

    again = scene.submit(bob, "https://docs.example/#/a?x=1&y=2#s")
    expect again.status() == 200 and again.text_at("id") == saved.text_at("links.1.id")
    expect again.int_at("votes") == 2
    expect scene.submit(bob, "https://docs.example/#/a?x=1&y=2#t").status() == 201
    expect scene.submit(bob, "https://www.youtube.com/watch?v=abc").status() == 201
  })
}

// The first build wrote these. Ann submitted english.www.gov.cn/a, and the admin hid that host.
const first_store: [(Str, [u8])] = embed "../test/first_build/data/"
const first_replies: Str = embed "../test/first_build/replies.txt"

test "a host under www.gov.cn can be hidden and unhidden, whichever build saved the link or hide" {
  with_old_store(first_store, first_replies, () => {
    (admin, cyd) = (scene.log_in("admin"), sign_up("cyd"))
    a = anonymous().get("/links").text_at("links.0.id")
    (b, c) = (add_link(cyd, "https://english.www.gov.cn/b"), add_link(cyd, "https://moe.gov.cn/c"))
    expect hide_site(cyd, "english.www.gov.cn").status() == 204
    expect ids_on(anonymous().get("/front")) == [c, b, a]

    for (reader, listed, name) in [
      (admin, "www.gov.cn", "www.gov.cn"),
      (cyd, "gov.cn", "english.www.gov.cn"),
    ] {
      expect ids_on(reader.get("/front")) == [c]
      for id in [a, b] {
        expect reader.get("/front/{id}").contains("You hide {listed}.")
      }

      expect unhide_site(reader, name).status() == 204
      expect hidden_by(reader).is_empty()
      expect ids_on(reader.get("/front")) == [c, b, a]
    }

    expect shown(a).text_at("site") == "www.gov.cn"
  })
}

// The first build wrote these too. Ann submitted english.www.gov.cn/1 to /4, and the admin hid that
// host. Only the admin can log in to an old store here, since a test can't check a real hash.
const full_site_store: [(Str, [u8])] = embed "../test/first_build_full_site/data/"
const full_site_replies: Str = embed "../test/first_build_full_site/replies.txt"

test "www.gov.cn and gov.cn have three places each, and are one site only for hiding" {
  with_old_store(full_site_store, full_site_replies, () => {
    (admin, cyd) = (scene.log_in("admin"), sign_up("cyd"))
    for n in 5..=8 { _ = add_link(cyd, "https://english.www.gov.cn/{n}") }
    ids = ids_listed(anonymous().get("/links")).reversed()

    page = anonymous().get("/front")
    expect fields_on(page, "url") == [8, 7, 6, 4, 3, 2].map(n => "https://english.www.gov.cn/{n}")
    for (n, site) in [(1, "www.gov.cn"), (5, "gov.cn")] {
      why = anonymous().get("/front/{ids[n - 1]}")
      expect why.text_at("left_out") == "site_limit"
      expect last_reason(why) == "The 3 places for {site} went to links that rank above it."
    }

    _ = hide_site(admin, "english.www.gov.cn")
    expect hidden_by(admin) == ["www.gov.cn", "gov.cn"] and ids_on(admin.get("/front")).is_empty()
    for (n, site) in [(4, "www.gov.cn"), (8, "gov.cn")] {
      expect last_reason(admin.get("/front/{ids[n - 1]}")) == "You hide {site}."
    }

    _ = unhide_site(admin, "gov.cn")
    expect hidden_by(admin).is_empty() and ids_on(admin.get("/front")) == ids_on(page)
  })
}
