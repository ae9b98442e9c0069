// Which site a host belongs to. Subdomains count as their parent, or a site could get round its
// limit by making up new ones.

// Registries that sell names one level below a country's code, as in example.co.uk.
const country_registries: List<Text> = [
  "ac", "co", "com", "edu", "go", "gob", "gov", "govt", "ltd", "me", "ne", "net", "or", "org",
  "sch",
]

// Hosts that give each of their unrelated users a subdomain.
const shared_hosts: List<Text> = [
  "bearblog.dev", "blogspot.com", "codeberg.page", "github.io", "gitlab.io", "itch.io",
  "neocities.org", "netlify.app", "pages.dev", "substack.com", "tumblr.com", "vercel.app",
  "wordpress.com",
]

// These are shared too, but each used to count as one site. Links that were saved then still have
// it for their site, and members may still hide it.
const split_sites: List<Text> = ["asn.au", "gouv.fr", "workers.dev"]

pub fn was_split(site: Str) -> Bool { split_sites.has(site) }

// The site that this one used to be a part of, if any.
pub fn split_from(site: Str) -> Str? {
  parent = try site.cut('.').1
  if was_split(parent) { parent } else { none }
}

// Whether each name directly under this one has an owner of its own.
pub fn is_shared(suffix: Str) -> Bool {
  (second_level, rest) = suffix.cut('.')
  shared_hosts.has(suffix)
    or was_split(suffix)
    or (rest?.size == 2 and country_registries.has(second_level))
}

// `name` is a host name in lowercase, and not an IP address.
pub fn of_name(name: Str) -> Text {
  labels = name.split('.').list()
  suffix = labels.last_items(2).join(".")
  if is_shared(suffix) { labels.last_items(3).join(".") } else { suffix }
}

test "a host's site is the name that its owner registered" {
  for (name, site) in [
    ("example.com", "example.com"),
    ("a.b.example.com", "example.com"),
    ("blog.example.de", "example.de"),
    ("shop.example.co.uk", "example.co.uk"),
    ("shop.co.com", "co.com"),
    ("docs.ann.github.io", "ann.github.io"),
    ("github.io", "github.io"),
    ("intranet", "intranet"),
  ] {
    expect of_name(name) == site
  }
}
