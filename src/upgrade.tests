// Runs the server on older data: links that were saved when all of asn.au, gouv.fr or workers.dev
// was one site, and a store from before links could be merged.
import json
import server/rules
import server/saved_state
import server/scenarios { anonymous }
import ./address { Address }
import ./ledger { Submission }
import ./main
import ./scene { add_link, ids_on, sign_up }
import ./state { database }

with scenarios

const old_sites: List<Text> = ["asn.au", "gouv.fr", "workers.dev"]

// Saves a link from each host in OLD_HOSTS with the site that it used to get, and its host for an
// id.
fn save_old_links() {
  with saved_state.Store = database.open() {
    for host in (Env.get("OLD_HOSTS") else panic("the scene sets it")).words() {
      tidied = address.tidy("https://{host}:8443/old") else panic("it's a valid address")
      saved = Address { ..tidied, site: host.split('.').list().last_items(2).join(".") }
      submission = Submission { address: saved, title: "Old", member_name: "cy" }
      _ = database.change(
        rules.no_caller(),
        (state, tx) => state.ledger.submit(tx, host, submission),
      )
    }

    database.close()
  }
}

fn main_with_old_links() -> u8 {
  save_old_links() catch e { panic("the old links weren't saved: {e}") }
  main.main()
}

fn with_old_links(hosts: Str, scene: fn()) {
  scenarios.run(main_with_old_links, settings: ["OLD_HOSTS={hosts}"], scene)
}

test "a stored link keeps its site, and whoever hid that site sees nothing under it" {
  site = each(old_sites)
  kites = "kites.{site}"
  with_old_links(kites, () => {
    (ann, bo) = (sign_up("ann"), sign_up("bo"))
    _ = bo.put("/hidden-sites/{site}", "")  // This is what hiding the host used to save.
    expect bo.get("/hidden-sites").json_at("sites") == "[\"{site}\"]"

    second = add_link(ann, "https://{kites}/new")
    expect anonymous().get("/links/{kites}").text_at("site") == site
    expect ids_on(bo.get("/front")).is_empty() and ids_on(ann.get("/front")) == [second, kites]

    _ = ann.put("/hidden-sites/{kites}", "")
    expect ids_on(ann.get("/front")).is_empty()

    _ = ann.delete("/hidden-sites/{kites}")
    _ = bo.delete("/hidden-sites/{site}")
    for reader in [ann, bo] { expect ids_on(reader.get("/front")) == [second, kites] }
  })
}

test "hiding a club hides its stored and new links and no other club's, and the reason names it" {
  site = each(old_sites)
  (kites, chess) = ("kites.{site}", "chess.{site}")

  // Each is a host, with the site that it has today.
  hosts = [("blog.{kites}", kites), ("www.{chess}", chess), ("www.{site}", site)]
  with_old_links(hosts.map(host => host.0).join(" "), () => {
    ann = sign_up("ann")
    links = hosts + hosts.map(((host, owner)) => (add_link(ann, "https://{host}/new"), owner))
    for (host, hidden) in hosts {
      _ = ann.put("/hidden-sites/{host}", "")
      shown = ids_on(ann.get("/front"))
      for (id, owner) in links {
        is_hidden = hidden == owner or hidden == site
        reasons = json.decode<List<Text>>(ann.get("/front/{id}").json_at("reasons"))
        expect shown.has(id) == not is_hidden and reasons.has("You hide {hidden}.") == is_hidden
      }

      _ = ann.delete("/hidden-sites/{host}")
    }
  })
}

test "unhiding one club brings nothing back for a member who hides all of asn.au" {
  with_old_links("kites.asn.au", () => {
    bo = sign_up("bo")
    _ = add_link(bo, "https://kites.asn.au/new")
    _ = bo.put("/hidden-sites/asn.au", "")
    expect bo.delete("/hidden-sites/kites.asn.au").status() == 204
    expect ids_on(bo.get("/front")).is_empty()
  })
}

test "hiding a name that was never one site still hides nothing under it" {
  with_old_links("kites.asn.au", () => {
    bo = sign_up("bo")
    for name in ["github.io", "co.uk", "au"] {
      _ = add_link(bo, "https://kites.{name}/")
      expect bo.put("/hidden-sites/{name}", "").status() == 204
    }

    expect ids_on(bo.get("/front")).size == 4
  })
}

test "a repeat joins a stored link, which keeps its site" {
  with_old_links("kites.asn.au", () => {
    again = scene.submit(sign_up("ann"), "https://kites.asn.au:8443/old")
    expect again.int_at("votes") == 2 and again.text_at("site") == "asn.au"
  })
}

// The last build without merges wrote these files. Ann and Bob vote for one link, and Bob and Cyd
// for another. Each line of the replies is a path, and what that build answered.
const old_store: [(Str, [u8])] = embed "../test/before_merges/data/"
const old_replies: Str = embed "../test/before_merges/replies.txt"

test "links that were saved before merges existed can be merged, and their past stays as it was" {
  paths = old_store.map(((name, _)) => "data/{name}")
  files = List.filled_by(paths.size, i => (paths[i][..], old_store[i].1))
  scenarios.run(
    main.main,
    settings: ["ADMIN_NAME=admin", "ADMIN_PASSWORD=admin password"],
    files: files,
    () => {
      ids = ids_on(anonymous().get("/front"))
      expect scene.merge(scene.log_in("admin"), ids[0], ids[1]).int_at("votes") == 3
      for line in old_replies.lines() {
        (path, reply) = line.cut(' ')
        expect anonymous().get(path).body == reply
      }
    },
  )
}
