// Percent escapes, as both the reader's address and the identity need them.
part of address

// A % that begins no escape stands for itself.
fn escape_bare_percents(text: Str) -> Text {
  (first, rest) = text.cut('%')
  var escaped: Text = first
  for piece in (rest else return escaped).split('%') {
    is_escape = piece.size >= 2 and piece.bytes[..2].parse_digits(16) is not none
    escaped += if is_escape { "%{piece}" } else { "%25{piece}" }
  }

  escaped
}

fn param_name(param: Str) -> Text { respell(param.cut('=').0, plus_is_space: true) }

// Gives a component one choice of percent escapes. A query may have a % that begins no escape, and
// such a component is left as it is.
fn respell(component: Str, plus_is_space: Bool) -> Text {
  // Nothing is lost, so different components stay different.
  claim match component.bytes.percent_decoded(plus_is_space) {
    some(bytes) => result.bytes.percent_decoded(false) == some(bytes)
    none => result == component
  }

  decoded = component.bytes.percent_decode(plus_is_space) else return component
  decoded.percent_encode()
}
