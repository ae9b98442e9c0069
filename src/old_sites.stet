// Keeps hiding right for links and hides that earlier builds saved. Today's rule is in
// src/site.stet, and it differs from the first build's in three ways:
//
// - Each of `split_sites` was one site, and now each name under it is.
// - `www.` could be an owner's name, so a.www.gov.uk had the site www.gov.uk. Now it has gov.uk.
// - A host could be of any length.
import ./address
import ./ledger { Ledger }
import ./site

const split_sites: List<Text> = ["asn.au", "gouv.fr", "workers.dev"]

// A second name by which a link can be hidden, if its site has been split or renamed. For an old
// link that's today's name, and for a new link it's the one that an old hide would have.
pub fn hiding_alias(tidy_url: Str, saved_site: Str) -> Text? {
  // Whoever hid one of these three sees nothing from the sites under it.
  claim if saved_site.cut('.').1 is some(parent)
      and parent is "asn.au" | "gouv.fr" | "workers.dev" {
    result == parent
  }

  alias_across_split(tidy_url, saved_site) else alias_across_rename(saved_site)
}

// A new link of kites.asn.au has the alias asn.au, and an old one has kites.asn.au.
fn alias_across_split(tidy_url: Str, saved_site: Str) -> Text? {
  if saved_site.cut('.').1 is some(parent) and split_sites.has(parent) { return parent }
  if split_sites.has(saved_site) { site.of_name(try saved_host(tidy_url)) } else { none }
}

// A new link of a.www.gov.uk has the alias www.gov.uk, and an old one has gov.uk.
fn alias_across_rename(saved_site: Str) -> Text? {
  if site.is_shared(saved_site) { return "www.{saved_site}" }
  today = site.without_www(saved_site)
  if today != saved_site { today } else { none }
}

// Whether a name on a member's hidden list is this site's, today or before it was renamed.
pub fn is_name_of(listed: Str, site_today: Str) -> Bool { site.without_www(listed) == site_today }

// If a saved address has a host that's too long to be accepted today, returns that host's site.
pub fn overlong_host_site(tidy_url: Str) -> Text? {
  host = try saved_host(tidy_url)
  if host.size > address.max_host_size { site.of_name(host) } else { none }
}

// A host that's refused today can still be hidden, if its site has an old link with an overlong
// host. Returns that site.
pub fn site_of_refused_host(ledger: Ledger, host: Str) -> Text? {
  named = site.of_name(host.lower_ascii())
  if ledger.has_overlong_host(named) { named } else { none }
}

// This is only for a host that's a name. A page may ask it of every link, so it doesn't tidy the
// whole address again.
fn saved_host(tidy_url: Str) -> Str? { (try tidy_url.split('/').get(2)).cut(':').0 }
