// How a name is shown, on a sheet, in a table or in a message. It can't send commands to the
// terminal, and right-to-left text in it, such as Hebrew or Arabic, can't reverse what follows it.
import printf
import unicode

// This is invisible, and has no width.
const left_to_right_mark = '\u{200e}'

// Shows a tidied name, for a sheet or a table.
pub fn name_label(name: Str) -> Text {
  // The name is shown whole, with no mark inside it that could reorder its words.
  spec shown = printf.replace_control_chars(name).bytes
  claim result.bytes == shown or result.bytes == "\u{200e}".bytes + shown + "\u{200e}".bytes

  keep_order(printf.replace_control_chars(name))
}

// Shows a name as it was typed, and the text after it, for a message.
pub fn quote(name: Str, after: Str) -> Text { keep_order(printable(name), printable(after)) }

// The number of columns that this text takes up when it's quoted.
pub fn quoted_width(text: Str) -> Int { unicode.display_width(printable(text)) }

// A tab's width depends on the terminal, so it's shown as a space to keep the caret in place.
fn printable(text: Str) -> Text { printf.replace_control_chars(text.replace("\t", " ")) }

// A screen or a printer takes the numbers after right-to-left text as part of it, and would show
// "2 0 1" as "1 0 2". So a mark ends each such run, and one at the start sets the line's direction.
// A mark inside the name would reorder its words, so the runs only end in the text after it.
fn keep_order(name: Str, after: Str = "") -> Text {
  spec mark = "\u{200e}".bytes
  claim if after.is_empty() {
    result.bytes == name.bytes or result.bytes == mark + name.bytes + mark
  }

  var is_in_run = name.chars.any(is_right_to_left)
  if not is_in_run and not after.chars.any(is_right_to_left) { return name + after }

  var marked = "{left_to_right_mark}{name}"
  for c in after.chars {
    if is_in_run and c is '0'..='9' | '*' | ':' {
      marked.push_char(left_to_right_mark)
      is_in_run = false
    }

    marked.push_char(c)
    if is_right_to_left(c) { is_in_run = true }
  }

  if is_in_run { marked.push_char(left_to_right_mark) }
  marked
}

// These are the blocks that Unicode sets aside for right-to-left scripts.
pub fn is_right_to_left(c: Char) -> Bool {
  Int(c) is 0x590..=0x8ff | 0xfb1d..=0xfdff | 0xfe70..=0xfefe | 0x10800..=0x10fff
    | 0x1e800..=0x1efff
}
