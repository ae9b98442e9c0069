// Which site a host belongs to today. Subdomains count as their parent, or a site could get round
// its limit by making up new ones.
//
// Links and hides keep the site that they were saved with. So if a change here gives a host another
// site, src/old_sites.stet has to tie the old name to the new one.

// Registries that sell names one level below a country's code, as in example.co.uk.
const country_registries: List<Text> = [
  "ac", "co", "com", "edu", "go", "gob", "gov", "govt", "ltd", "me", "ne", "net", "or", "org",
  "sch",
]

// Other names under which unrelated owners register theirs.
const other_registries: List<Text> = ["asn.au", "gouv.fr"]

// Hosts that give each of their unrelated users a subdomain.
const shared_hosts: List<Text> = [
  "bearblog.dev", "blogspot.com", "codeberg.page", "github.io", "gitlab.io", "itch.io",
  "neocities.org", "netlify.app", "pages.dev", "substack.com", "tumblr.com", "vercel.app",
  "wordpress.com", "workers.dev",
]

// `host` is in lowercase. An IP address is a site of its own.
pub fn of_host(host: Str) -> Text {
  if Url.host_kind(host) is some(:name) { of_name(host) } else { host }
}

// The same, for a host that's taken to be a name.
pub fn of_name(name: Str) -> Text {
  labels = name.split('.').list()
  suffix = labels.last_items(2).join(".")
  if is_shared(suffix) { without_www(labels.last_items(3).join(".")) } else { suffix }
}

// Whether each name directly under this one has an owner of its own.
pub fn is_shared(suffix: Str) -> Bool {
  (second_level, rest) = suffix.cut('.')
  shared_hosts.has(suffix)
    or other_registries.has(suffix)
    or (rest?.size == 2 and country_registries.has(second_level))
}

// `www.` is never an owner's name, except directly under a top-level domain, as in www.com.
pub fn without_www(host: Str) -> Str {
  if host.strip_prefix("www.") is some(rest) and rest.has('.') { rest } else { host }
}

test "a host's site is the name that its owner registered" {
  for (name, site) in [
    ("example.com", "example.com"),
    ("a.b.example.com", "example.com"),
    ("blog.example.de", "example.de"),
    ("shop.example.co.uk", "example.co.uk"),
    ("shop.co.com", "co.com"),
    ("docs.ann.github.io", "ann.github.io"),
    ("github.io", "github.io"),
    ("english.www.gov.cn", "gov.cn"),
    ("www.com", "www.com"),
    ("intranet", "intranet"),
  ] {
    expect of_name(name) == site
  }
}
