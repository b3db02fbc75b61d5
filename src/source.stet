// The input's lines, and messages that point to a spot in one of them.
import printf
import unicode

// A line needn't be valid UTF-8, so that one damaged game doesn't stop the others being read.
pub data Line { number: Int, bytes: List<u8> }

// The offset counts bytes from the start of the line.
pub data Refusal { line: Line, offset: Size, message: Text }

const byte_order_mark = "\u{feff}"

// Splits the input at its blank lines, which are left out.
pub fn paragraphs(input: [u8]) -> List<List<Line>> {
  var found = List<List<Line>>(), current = List<Line>(), number = 0
  for raw in input.split('\n') {
    number += 1

    // Files that were joined together can have a byte order mark on any line.
    bytes = (raw.strip_prefix(byte_order_mark) else raw).trim_end()
    if not unicode.trim(bytes.utf8_lossy()).is_empty() {
      current.push(Line { number, bytes })
    } else if not current.is_empty() {
      found.push(replace(edit current, []))
    }
  }

  if not current.is_empty() { found.push(current) }
  found
}

pub fn Line.refusal(self, offset: Size, message: Str) -> Refusal {
  Refusal { line: self, offset, message }
}

pub fn Line.text(self) -> Str {
  claim if fails Refusal(refusal) {
    refusal.line == self and is_first_bad_byte(@bytes, refusal.offset)
  }

  @bytes.utf8() else fail @refusal(@bytes.find_invalid_utf8() else never, "this isn't UTF-8 text")
}

pub spec fn is_first_bad_byte(bytes: [u8], at: Int) -> Bool {
  0 <= at < bytes.size and is_utf8(bytes[..at]) and not utf8_whole(bytes, at)
}

// Gives the place and the reason, and then quotes the line with a caret under the spot.
pub fn Refusal.render(self, input_name: Str) -> Text {
  before = @line.bytes[..@offset].utf8_lossy()
  column = before.char_count() + 1
  indent = " ".repeat(unicode.display_width(printable(before)))
  [
    printable("{input_name}:{@line.number}:{column}: {@message}"),
    "  {printable(@line.bytes.utf8_lossy())}",
    "  {indent}^",
  ].join("\n")
}

// A tab's width depends on the terminal, so it's shown as a space to keep the caret in place.
fn printable(text: Str) -> Text { printf.replace_control_chars(text.replace("\t", " ")) }
