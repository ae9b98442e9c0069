// Tidies a web address, and decides which addresses are spellings of the same one. It first strips
// the noise, which gives the address that readers get, and then makes an identity from what's left.
part address_noise, address_identity, address_escapes

import url
import ./site

pub data Address {
  url: Text,       // Where readers are sent. It's as it was written, less the noise.
  identity: Text,  // The same for every spelling, and not meant to be opened.
  site: Text,
}

// Returns none unless `written` is an http or https address with no user name or password.
pub fn tidy(written: Str) -> Address? {
  repaired = try url.repair(written)
  parts = try url.parse(repaired)
  scheme = try parts.normalized_scheme()
  if scheme is not "http" | "https" or parts.userinfo is not none { return none }

  host = try tidy_host(parts)
  usual_port = if scheme == "http" { 80 } else { 443 }
  port = if parts.port is some(number) and number != usual_port { ":{number}" } else { "" }
  path = tidy_path(parts.path)
  query = tidy_query(parts.query)
  fragment = tidy_fragment(repaired_fragment(written))

  Address {
    url: "{scheme}://{host}{port}{path}{query}{fragment}",
    identity: identity_of(host, port, path, query, fragment),
    site: site.of_host(host),
  }
}

// DNS has no longer name.
pub const max_host_size = 253

fn tidy_host(parts: url.Parts) -> Text? {
  host = try parts.normalized_host()
  if host.size > max_host_size { return none }
  match try Url.host_kind(host) {
    :name | :v4(_) => host
    :v6(high, low) => "[{ipv6_groups(high)}:{ipv6_groups(low)}]"
    :unicode | :ends_in_number => none
  }
}

fn ipv6_groups(half: u64) -> Text {
  [48, 32, 16, 0].map(shift => ((half >> shift) & 0xffff).hex(1)).join(":")
}
