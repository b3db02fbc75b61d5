// A plain model of how a name or a title is tidied and shown. It calls none of the real code.

// These are left out of a name or a title.
pub const dropped: List<Char> = [
  '\u{ad}', '\u{61c}', '\u{200b}', '\u{200e}', '\u{200f}', '\u{202a}', '\u{202b}', '\u{202c}',
  '\u{202d}', '\u{202e}', '\u{2060}', '\u{2066}', '\u{2067}', '\u{2068}', '\u{2069}', '\u{feff}',
]

// Goes a character at a time, where the real code splits the text into words.
pub fn tidied(text: Str) -> Text {
  var shown = "", is_after_space = false
  for c in text.chars {
    if dropped.has(c) { continue }
    if not c.is_space() {
      if is_after_space and not shown.is_empty() { shown.push(' ') }
      shown.push_char(if c.is_unsafe_to_print() { '\u{fffd}' } else { c })
    }

    is_after_space = c.is_space()
  }

  shown
}
