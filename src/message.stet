// Lays out a refusal as a message, in plain text.
import unicode
import ./display
import ./input_line { Refusal }
import ./team_line
import ./title_line

// Gives the place and the reason, and then quotes the line with a caret under the spot.
pub fn render(refusal: Refusal, input_name: Str) -> Text {
  before = refusal.line.bytes[..refusal.offset].utf8_lossy()
  column = before.char_count() + 1
  indent = " ".repeat(display.quoted_width(before))
  place_and_reason = ":{refusal.line.number}:{column}: {refusal.message}"
  [
    display.quote(input_name, place_and_reason),
    "  {quote_line(refusal.line.bytes.utf8_lossy())}",
    "  {indent}^",
  ].join("\n")
}

// A stray line break may have joined several lines, each with its own name.
fn quote_line(line: Str) -> Text {
  unicode.split_where(line, input_line.is_line_break)
    .map(part => {
      (name, after) = cut_after_name(part)
      display.quote(name, after)
    })
    .join("\u{fffd}")
}

// A title is all name. If nothing ends a team's name, it's taken to end with its right-to-left
// text.
fn cut_after_name(line: Str) -> (Str, Str) {
  if title_line.is_title(line) { return (line, "") }
  if team_line.find_name_end(line) is some(end) { return (line[..end], line[end..]) }
  unicode.split_suffix_where(line, c => not display.is_right_to_left(c))
}
