// The routes by which a member hides sites from their own front page.
import error
import json { Json }
import server/http { Request, Response, SignedIn }
import server/private_rows { Private }
import server/rate
import server/saved_state { Tx }
import server/verbs { Verbs }
import ./access
import ./address
import ./old_sites
import ./state { database, HiddenSites, State }

pub fn add_routes(edit router: http.Router<Text>) {
  router.read("GET /hidden-sites", list)
  router.write("PUT /hidden-sites/:host", hide)
  router.write("DELETE /hidden-sites/:host", unhide)
}

const max_hidden_sites = 1000

// Each hide or unhide saves the member's whole list again.
const daily_quota = rate.Rate { name: "hides_and_unhides", n: 2000, per: 24h }

data SitesView is Json { sites: List<Text> }

fn list(caller: SignedIn<Text>) -> SitesView {
  SitesView { sites: access.sites_hidden_by(database.state(), caller.id).keys() }
}

fn hide(caller: SignedIn<Text>, request: Request, host: Str) -> Response {
  site = site_named_by(host)
  rate.enforce(daily_quota, caller.id)
  database.write(request, caller, (state, tx) => {
    var sites = access.sites_hidden_by(state, tx.user_id)
    _ = sites.add(site)
    if sites.size > max_hidden_sites {
      fail error.conflict("a member can hide at most 1,000 sites", code: "too_many_sites")
    }

    save(edit state, tx, sites)
  })
}

fn unhide(caller: SignedIn<Text>, request: Request, host: Str) -> Response {
  site = site_named_by(host)
  rate.enforce(daily_quota, caller.id)
  database.write(request, caller, (state, tx) => {
    var sites = access.sites_hidden_by(state, tx.user_id)
    sites.retain(hidden => not old_sites.is_name_of(hidden, site))
    save(edit state, tx, sites)
  })
}

// This goes by the same rules as a link's address, so that any spelling of a host hides its links.
fn site_named_by(host: Str) -> Text {
  if address.tidy("https://{host}") is some(tidied) { return tidied.site }
  old_sites.site_of_refused_host(database.state().ledger, host)
    else fail error.bad_request("that isn't a host's name")
}

fn save(edit state: State, tx: Tx, take sites: Set<Text>) -> Response {
  state.hidden_sites.put(tx.user_id, Private(tx.user_id, HiddenSites { sites }))
  http.empty(204)
}
