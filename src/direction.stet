// Keeps right-to-left text, such as a name in Hebrew or Arabic, from reversing what follows it.

// This is invisible, and has no width.
const left_to_right_mark = '\u{200e}'

// A screen or a printer takes the numbers after right-to-left text as part of it, and would show
// "2 0 1" as "1 0 2". So a mark ends each such run, and one at the start sets the line's direction.
// A mark inside the name would reorder its words, so the runs only end in the text after it.
pub fn keep_order(name: Str, after: Str = "") -> Text {
  spec mark = "\u{200e}".bytes
  claim if after.is_empty() {
    result.bytes == name.bytes or result.bytes == mark + name.bytes + mark
  }

  var is_in_run = name.chars.any(is_right_to_left)
  if not is_in_run and not after.chars.any(is_right_to_left) { return name + after }

  var marked = "{left_to_right_mark}{name}"
  for c in after.chars {
    if is_in_run and c is '0'..='9' | '*' | ':' {
      marked.push_char(left_to_right_mark)
      is_in_run = false
    }

    marked.push_char(c)
    if is_right_to_left(c) { is_in_run = true }
  }

  if is_in_run { marked.push_char(left_to_right_mark) }
  marked
}

// These are the blocks that Unicode sets aside for right-to-left scripts.
pub fn is_right_to_left(c: Char) -> Bool {
  Int(c) is 0x590..=0x8ff | 0xfb1d..=0xfdff | 0xfe70..=0xfefe | 0x10800..=0x10fff
    | 0x1e800..=0x1efff
}
