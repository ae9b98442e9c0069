// Makes an address's identity, from parts that have already lost their noise.
//
// Each link is saved with its identity, and a submission joins the link that was saved with its
// own. So stored identities depend on this exact form, down to each `?`. If it changed, a
// submission could join another page's link, or miss the one that took its repeats before.
part of address

// The `?` is there even with no query.
fn identity_of(host: Str, port: Str, path: Str, query: Str, fragment: Str) -> Text {
  page = if fragment_chooses_page(fragment) { fragment_identity(fragment) } else { "" }
  "{site.without_www(host)}{port}{path_identity(path)}?{query_identity(query)}{page}"
}

fn path_identity(path: Str) -> Text {
  var segments = path.split('/').map(segment => respell(segment, plus_is_space: false))
  while segments.last() is some("" | "index.html" | "index.htm") { _ = segments.pop() }
  segments.join("/")
}

// The sort is stable, since the order of a repeated parameter's values can matter.
fn query_identity(query: Str) -> Text {
  escape_bare_percents(query.trim_prefix("?"))
    .split('&')
    .filter(param => not param.is_empty())
    .sorted_by(param => param_name(param))
    .map(param => "{param_name(param)}={respell(param.cut('=').1 else "", plus_is_space: true)}")
    .join("&")
}

// An address can't say whether its fragment chooses the page or a place within it, so this goes by
// how the fragment looks.
fn fragment_chooses_page(fragment: Str) -> Bool {
  fragment.starts_with("#!") or fragment.has('=') or fragment.has('/')
}

// A section is what follows one `#`, up to the next. The last always has a `?`, even with no
// parameters, so `#/a#b?x=1#c` has the identity `#/a%23b?x=1#c?`.
fn fragment_identity(fragment: Str) -> Text {
  sections = fragment.trim_prefix("#").split('#').list()
  var identity = "#"
  for index, section in sections {
    (head, query) = section.cut('?')
    params = query_identity(query else "")
    identity += respell(head, plus_is_space: false).replace("%2F", "/")
    identity += if index == sections.size - 1 {
      "?{params}"
    } else if params.is_empty() {
      "%23"  // Where it ends no parameter, a further `#` is the same as its escape.
    } else {
      "?{params}#"
    }
  }

  identity
}
