// Makes the address that readers get, by stripping noise from its path, query and fragment.
part of address

fn tidy_path(path: Str) -> Text {
  if path.is_empty() { return "/" }
  url.remove_dot_segments(path.split('/').map(segment => without_session(segment)).join("/"))
}

// Java's servers put the session in the path, as in `/topic.jsp;jsessionid=x?id=7`.
fn without_session(segment: Str) -> Text {
  (name, params) = segment.cut(';')
  var kept: Text = name
  for param in (params else return kept).split(';') {
    if not param.lower_ascii().starts_with("jsessionid=") { kept += ";{param}" }
  }

  kept
}

// These never choose the page, on any site. A name such as `ref` or `source` sometimes does, and
// taking two different pages for one link is worse than leaving a duplicate.
const tracking_prefixes: List<Text> = ["utm_", "mtm_", "hsa_", "__hs"]

const tracking_names: List<Text> = [
  "_ga", "_gl", "_hsenc", "_hsmi", "dclid", "fbclid", "gad_source", "gbraid", "gclid", "gclsrc",
  "igsh", "igshid", "jsessionid", "mc_cid", "mc_eid", "mkt_tok", "msclkid", "phpsessid",
  "pk_campaign", "pk_kwd", "ref_src", "srsltid", "ttclid", "twclid", "wbraid", "xtor", "yclid",
]

fn is_tracking(param: Str) -> Bool {
  name = param_name(param).lower_ascii()
  tracking_names.has(name) or tracking_prefixes.any(prefix => name.starts_with(prefix))
}

// The result begins with `?`, unless nothing is left.
fn tidy_query(query: Str?) -> Text {
  params = tidy_params(query else "", without_tracking) else return ""
  "?{params}"
}

// Returns none if no parameter is left. An address that was copied from HTML has `&amp;` for `&`,
// so each one keeps the separator that was before it, unless it's now the first.
fn tidy_params(params: Str, tidy_param: fn(Str) -> Text?) -> Text? {
  decreases params.size

  var kept = List<Text>()
  for index, piece in params.split('&') {
    escape = if index > 0 and piece.starts_with("amp;") { "amp;" } else { "" }
    param = tidy_param(piece.trim_prefix(escape)) else continue
    kept.push(if kept.is_empty() { param } else { "{escape}{param}" })
  }

  if kept.is_empty() { return none }

  // What went may have been between an `&` and an `amp;`, which now make a separator.
  left = kept.join("&")

  // allow(deep-input): a second pass makes no new separator, so a third finds nothing to remove.
  if left.size < params.size { tidy_params(left, tidy_param) } else { left }
}

// Returns none if nothing is left. Some forums separate parameters with `;`, as in
// `?PHPSESSID=x;topic=7`, so each part is judged by itself.
fn without_tracking(param: Str) -> Text? {
  var kept = List<Str>()
  for part in param.split(';') {
    // A word with no `=` may be the rest of a value, as in `?q=a;utm_source`.
    if not is_tracking(part) or not (kept.is_empty() or part.has('=')) { kept.push(part) }
  }

  rest = kept.join(";")
  if rest.is_empty() { none } else { rest }
}

const plain_in_fragment = ascii_set_where(c => c is '!'..='~' and not "\"<>\\^`\{|}".has(c))

// As `url.repair` has it, but with any further `#` left as it is. To a site's scripts,
// `#/guide%23install` is another page than `#/guide#install`.
fn repaired_fragment(written: Str) -> Text {
  escape_bare_percents(written.trim().cut('#').1 else "").percent_encode(keep: plain_in_fragment)
}

// Strips tracking, and the `:~:` part by which a browser points at some words. The result begins
// with `#`, unless nothing is left.
fn tidy_fragment(fragment: Str) -> Text {
  left =
    fragment.cut_text(":~:").0.split('#').filter_map(section => tidy_section(section)).join("#")
  if left is "" | "/" | "!" { "" } else { "#{left}" }
}

// A section is what follows one `#`, up to the next. Returns none if it was all tracking.
fn tidy_section(section: Str) -> Text? {
  (written_head, query) = section.cut('?')
  params = tidy_query(query)
  head = tidy_params(written_head, tidy_fragment_part)
    else return if params.is_empty() { none } else { params }

  // A final `?` is an empty query in a route, but belongs to a heading such as `#Why_kites?`.
  is_question = query == "" and head.first_bytes(1) is not "" | "/" | "!"
  if is_question { "{head}?" } else { "{head}{params}" }
}

// Neither an empty part nor a path, as in `#utm_zones/33`, is a parameter.
fn tidy_fragment_part(part: Str) -> Text? {
  if part.is_empty() or part.cut('=').0.has('/') { part } else { without_tracking(part) }
}
