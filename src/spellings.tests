// Makes up pages, and spells their addresses in every way that NOTES.md says is the same. It calls
// none of the program's code.
import random { Rng }

// Two of these are the same page only if they're equal. Nothing in one is percent-encoded.
pub data Page {
  host: Text,
  port: Text,
  segments: List<Text>,
  params: List<(Text, Text)>,  // in the order of their names
  route: Text,                 // how a fragment that chooses the page begins, if there is one
  route_segments: List<Text>,
  route_params: List<(Text, Text)>,
  sections: List<(Text, List<(Text, Text)>)>,  // what follows each further `#`, and its parameters
}

// These are written out again, so that an edit to the program's lists fails a test.
pub const tracking_prefixes: List<Text> = ["__hs", "hsa_", "mtm_", "utm_"]

pub const tracking_names: List<Text> = [
  "_ga", "_gl", "_hsenc", "_hsmi", "dclid", "fbclid", "gad_source", "gbraid", "gclid", "gclsrc",
  "igsh", "igshid", "jsessionid", "mc_cid", "mc_eid", "mkt_tok", "msclkid", "phpsessid",
  "pk_campaign", "pk_kwd", "ref_src", "srsltid", "ttclid", "twclid", "wbraid", "xtor", "yclid",
]

// There are few, so that pages often differ in just one, and most look like a part of an address.
const hosts: List<Text> = ["a.example", "b.a.example", "wwwa.example", "a.example.org"]

const words: List<Text> = [
  "a", "A", "a b", "a+b", "a/a", "a?a", "a=a", "a&a=a", "a#a", "%61", "é", "index.php", "xutm_a",
  "1%",
]

fn pick(edit rng: Rng, choices: [Text]) -> Text { choices[rng.below(choices.size)] }

fn any_params(edit rng: Rng, max_count: Int) -> List<(Text, Text)> {
  List
    .filled_by(rng.below(max_count + 1), _ => (pick(edit rng, words), pick(edit rng, words)))
    .sorted_by(param => param.0[..])
}

pub fn any_page(edit rng: Rng) -> Page {
  route = pick(edit rng, ["", "", "", "", "/a", "/A", "!a", "b/a", "b=7", "b=8", "b=7&c=8"])
  Page {
    host: pick(edit rng, hosts),
    port: pick(edit rng, ["", "", "", ":8080", ":81"]),
    segments: List.filled_by(rng.below(3), _ => pick(edit rng, words)),
    params: any_params(edit rng, 2),
    route,
    route_segments: List.filled_by(
      if route.is_empty() { 0 } else { rng.below(2) },
      _ => pick(edit rng, words),
    ),
    route_params: any_params(edit rng, if route.is_empty() { 0 } else { 2 }),
    sections: List.filled_by(
      if route.is_empty() { 0 } else { rng.below(3) },
      _ => (pick(edit rng, ["s", "t", "/p/1"]), any_params(edit rng, 2)),
    ),
  }
}

pub fn any_spelling(edit rng: Rng, page: Page) -> Text {
  (scheme, usual_port) = if rng.below(2) == 0 { ("http", ":80") } else { ("HTTPS", ":443") }
  host = pick(edit rng, [page.host, page.host.upper_ascii(), "www.{page.host}", "{page.host}."])
  port = if page.port.is_empty() { pick(edit rng, ["", usual_port]) } else { page.port }

  var path = ""
  for segment in page.segments {
    path += pick(edit rng, ["/", "/", "/./", "/x/../"]) + escaped(edit rng, segment, "%20")
  }

  path += pick(edit rng, [
    "", "/", "/index.html", "/index.htm", "/index.html/", "/;jsessionid=AB12",
  ])

  "{scheme}://{host}{port}{path}{any_query(edit rng, page.params)}{any_fragment(edit rng, page)}"
}

fn any_fragment(edit rng: Rng, page: Page) -> Text {
  if page.route.is_empty() and rng.below(2) == 0 { return "" }

  var path = if page.route.is_empty() { pick(edit rng, ["", "top", "/", "!"]) } else { page.route }
  for segment in page.route_segments {
    path += pick(edit rng, ["/", "/", "%2F", "%2f"]) + escaped(edit rng, segment, "%20")
  }

  var sections: List<Text> = ([(path, page.route_params)] + page.sections).map(
    ((head, params)) => among_tracking(edit rng, head) + any_query(edit rng, params)
  )
  for _ in 0..rng.below(2) {
    sections.insert(rng.below(sections.size + 1), any_tracking(edit rng))
  }

  "#{sections.join("#")}{any_directive(edit rng)}"
}

// Puts tracking parameters before, between or after the parts that `&` separates.
pub fn among_tracking(edit rng: Rng, text: Str) -> Text {
  var parts: List<Text> = text.split('&').map(part => "{part}")
  for _ in 0..rng.below(3) {
    parts.insert(rng.below(parts.size + 1), any_tracking(edit rng))
  }

  parts.join("&")
}

// Returns some parameters, and the same ones with tracking before, between and after them. It sets
// tracking off in every way that leaves no doubt about which separator came with it.
pub fn params_with_tracking(edit rng: Rng) -> (Text, Text) {
  separators: List<Text> = ["&", "&amp;", ";"]
  var plain = "", tracked = ""
  for index in 0..1 + rng.below(3) {
    // After `&`, a bare `amp` could be the start of `&amp;`.
    param = pick(edit rng, ["id=7", "amp=1", "q=amp", "camp", if index == 0 { "amp" } else { "v" }])
    separator = if index == 0 { "" } else { pick(edit rng, separators) }
    for _ in 0..rng.below(if index == 0 { 1 } else { 3 }) {
      tracked += if separator == ";" { ";" } else { pick(edit rng, separators) }
      tracked += "{pick(edit rng, tracking_names)}=x"
    }

    tracked += separator
    for _ in 0..rng.below(3) {
      tracked += "{pick(edit rng, tracking_names)}=x"
      tracked += if index > 0 or param == "amp" { ";" } else { pick(edit rng, separators) }
    }

    plain += separator + param
    tracked += param
  }

  for _ in 0..rng.below(3) {
    tracked += "{pick(edit rng, separators)}{pick(edit rng, tracking_names)}=x"
  }

  (plain, tracked)
}

// What a browser adds to a link to some words on a page.
pub fn any_directive(edit rng: Rng) -> Text {
  pick(edit rng, ["", "", ":~:", ":~:text=a/b&text=c?d=e:~:f"])
}

fn any_query(edit rng: Rng, params: [(Text, Text)]) -> Text {
  // The values of one name stay in order.
  var groups = params.map(param => param.0)
  groups.dedup()
  rng.shuffle(edit groups)

  var parts = List<Text>()
  for group in groups {
    for (name, value) in params.filter(param => param.0 == group) {
      parts.push("{escaped(edit rng, name, "+")}={escaped(edit rng, value, "+")}")
    }
  }

  for _ in 0..rng.below(3) {
    noise = if rng.below(4) == 0 { "" } else { any_tracking(edit rng) }
    parts.insert(rng.below(parts.size + 1), noise)
  }

  for edit part in parts {
    if not part.is_empty() {
      part += pick(edit rng, ["", "", ";PHPSESSID=1", "&amp;utm_id=1"])
    }
  }

  if parts.is_empty() { "" } else { "?{parts.join("&")}" }
}

fn any_tracking(edit rng: Rng) -> Text {
  name = pick(edit rng, tracking_names + tracking_prefixes.map(prefix => "{prefix}source"))
  pick(edit rng, [
    name,
    "{escaped(edit rng, name, "+")}=1",
    "{name.upper_ascii()}=a=b",
    "{name}=a/b",
  ])
}

// Escapes what has to be, and some of what needn't be.
fn escaped(edit rng: Rng, word: Str, space: Str) -> Text {
  var written = ""
  for char in word.chars {
    escape = "{char}".bytes.map(byte => "%{Int(byte).hex(2)}").join("")
    plain = match char {
      ' ' => "{space}"
      '%' if word == "1%" => "%"  // It begins no escape.
      '/' | '?' | '#' | '&' | '=' | '+' | '%' => escape
      else => "{char}"
    }

    written += pick(edit rng, [plain, plain, escape.lower_ascii(), escape.upper_ascii()])
  }

  written
}
