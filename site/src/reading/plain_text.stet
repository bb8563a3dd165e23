// What the two readers do to pasted text before they look at it.
import unicode

// Returns the text in lower case, with a plain dash, space or apostrophe for each typeset one.
pub fn simplify(text: Str) -> Text {
  var plain = ""
  for c in unicode.lower(text).chars {
    match c {
      '–' | '—' | '−' | '‑' => plain.push('-')
      '\u{a0}' | '\u{202f}' | '\u{feff}' => plain.push(' ')
      '’' => plain.push('\'')
      else => plain.push_char(c)
    }
  }

  plain
}

// Returns the pieces of the text that lie between blanks and any of the `marks`.
pub fn pieces(text: Str, marks: Str) -> List<Text> {
  var spaced = ""
  for c in text.chars {
    if marks.chars.any(mark => mark == c) { spaced.push(' ') } else { spaced.push_char(c) }
  }

  spaced.words().list().map(word => "{word}")
}
