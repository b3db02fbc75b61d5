// Lays out a refusal as a message, in plain text.
import printf
import unicode
import ./direction
import ./input_line { Refusal }
import ./tidy

// Gives the place and the reason, and then quotes the line with a caret under the spot.
pub fn render(refusal: Refusal, input_name: Str) -> Text {
  before = refusal.line.bytes[..refusal.offset].utf8_lossy()
  column = before.char_count() + 1
  indent = " ".repeat(unicode.display_width(printable(before)))
  place_and_reason = ":{refusal.line.number}:{column}: {refusal.message}"
  [
    direction.keep_order(printable(input_name), printable(place_and_reason)),
    "  {quote(refusal.line.bytes.utf8_lossy())}",
    "  {indent}^",
  ].join("\n")
}

// A stray line break may have joined several lines, each with its own name.
fn quote(line: Str) -> Text {
  unicode.split_where(line, input_line.is_line_break)
    .map(part => {
      (name, after) = cut_after_name(part)
      direction.keep_order(printable(name), printable(after))
    })
    .join("\u{fffd}")
}

// Finds where a name or a title ends, on a line that may have any mistake. A name ends at its star,
// or else at the last colon. With neither, it's taken to end with its right-to-left text.
fn cut_after_name(line: Str) -> (Str, Str) {
  if tidy.after_hash(line) is not none { return (line, "") }

  (label, scores) = line.cut_last(':')
  (_, from_name) = unicode.split_prefix_where(label, c => c == '*' or tidy.is_unseen(c))
  end = if from_name.cut('*').1 is some(after_star) {
    label.size - after_star.size - 1
  } else if scores is not none {
    label.size
  } else {
    return unicode.split_suffix_where(line, c => not direction.is_right_to_left(c))
  }

  (line[..end], line[end..])
}

// A tab's width depends on the terminal, so it's shown as a space to keep the caret in place.
fn printable(text: Str) -> Text { printf.replace_control_chars(text.replace("\t", " ")) }
