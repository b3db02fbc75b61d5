// The input's lines, and messages that point to a spot in one of them.
import printf
import unicode
import ./direction
import ./tidy

// A line needn't be valid UTF-8, so that one damaged game doesn't stop the others being read.
pub data Line { number: Int, bytes: List<u8> }

// The offset counts bytes from the start of the line.
pub data Refusal { line: Line, offset: Size, message: Text } where offset <= line.bytes.size

const byte_order_mark = "\u{feff}"
const ascii_spaces = ascii_set(" \t\n\u{c}\r")

// The input's line with this number, without any byte order marks at its start or spaces at its
// end.
spec fn line_at(input: [u8], number: Int) -> [u8] {
  raw = input.parts('\n').get(number - 1) else []
  unmarked(raw).trim_end_chars(ascii_spaces)
}

spec fn unmarked(line: [u8]) -> [u8] {
  decreases line.size

  if line.starts_with([0xef, 0xbb, 0xbf]) { unmarked(line[3..]) } else { line }
}

// The numbers of the lines that aren't blank, among the first `count`.
spec fn filled_lines(input: [u8], count: Int) -> [Int] {
  range_list(1, count + 1).filter(number => not is_blank(line_at(input, number)))
}

spec fn numbers_in(paragraphs: [List<Line>]) -> [Int] {
  paragraphs.flat_map(lines => lines.map(line => line.number))
}

spec fn is_run(input: [u8], lines: [Line]) -> Bool {
  every i, line in lines {
    line.number == lines[0].number + i and line.bytes == line_at(input, line.number)
  }
}

spec fn is_blank(line: [u8]) -> Bool {
  line.size <= Size.max_items()
    and line.utf8() is some(text)
    and every c in text.chars { c.is_space() }
}

// Splits the input at its blank lines, which are left out.
pub fn paragraphs(input: [u8]) -> List<List<Line>> {
  // Each line that isn't blank is kept, once and in order.
  claim numbers_in(result) == filled_lines(input, input.parts('\n').size)

  // A paragraph is a run of the input's lines, with their own numbers and text.
  claim every lines in result { lines.size > 0 and is_run(input, lines) }

  // Only a blank line ends one.
  claim every lines in result {
    every line in lines.last_items(1) { is_blank(line_at(input, line.number + 1)) }
  }

  var found = List<List<Line>>(), current = List<Line>(), number = 0
  for raw in input.split('\n') {
    invariant 0 <= number <= input.parts('\n').size
      and _rest.remaining() == input.parts('\n')[number..]
    invariant numbers_in(found) + current.map(line => line.number) == filled_lines(input, number)
    invariant every lines in found { lines.size > 0 and is_run(input, lines) }
    invariant every lines in found {
      every line in lines.last_items(1) { is_blank(line_at(input, line.number + 1)) }
    }

    invariant is_run(input, current)
    invariant if current.size > 0 { current[0].number + current.size == number + 1 }

    number += 1

    bytes = skip_byte_order_marks(raw).trim_end()
    prove bytes == line_at(input, number)
    if not is_only_spaces(bytes) {
      current.push(Line { number, bytes })
    } else if not current.is_empty() {
      found.push(replace(edit current, []))
    }
  }

  if not current.is_empty() { found.push(current) }
  found
}

// Files that were joined together can have a mark on any line, or several if some were empty.
fn skip_byte_order_marks(line: [u8]) -> [u8] {
  claim result == unmarked(line)

  var rest = line
  while rest.strip_prefix(byte_order_mark) is some(after) { rest = after }

  rest
}

fn is_only_spaces(bytes: [u8]) -> Bool {
  claim result == is_blank(bytes)

  bytes.utf8() is some(text) and text.chars.all(c => c.is_space())
}

// Whether there are only spaces from the offset `start` on.
pub fn is_blank_from(text: Str, start: Size) -> Bool {
  require text.is_boundary(start)
  claim result == not has_text(text, start, text.size)

  spec var offset = start
  for c in text[start..].chars {
    invariant start <= offset <= text.size and _rest == text.bytes[offset..]
    invariant not has_text(text, start, offset)

    if not c.is_space() { return false }
    spec offset += c.utf8_size()
  }

  true
}

pub fn Line.refusal(self, offset: Size, message: Str) -> Refusal {
  require offset <= @bytes.size

  Refusal { line: self, offset, message }
}

pub fn Line.text(self) -> Str {
  claim succeeds == (is_utf8(@bytes) and is_one_line(@bytes))
  claim if succeeds { result.bytes == @bytes }
  claim if fails Refusal(refusal) {
    refusal.line == self and is_unreadable_at(@bytes, refusal.offset)
  }

  text =
    @bytes.utf8() else fail @refusal(@bytes.find_invalid_utf8() else never, "this isn't UTF-8 text")

  // Read as a space, it would hide the lines after it inside a title or a name.
  if find_inner_break(text) is some(offset) {
    fail @refusal(offset, "this line break isn't a Unix or Windows line ending")
  }

  text
}

// Finds the first line break that has more than spaces on both sides of it.
fn find_inner_break(text: Str) -> Size? {
  claim if result is some(at) { is_inner_break(text, at) } else { is_one_line(text) }

  var offset = 0, has_begun = false, first_break: Size? = none
  for c in text.chars {
    invariant 0 <= offset <= text.size and _rest == text.bytes[offset..]
    invariant has_begun == has_text(text, 0, offset)
    invariant if first_break is some(at) {
      at < offset and is_break_at(text, at) and has_text(text, 0, at)
    }

    invariant every at in 0..(first_break else offset) {
      not (is_break_at(text, at) and has_text(text, 0, at))
    }

    invariant if first_break is some(at) { not has_text(text, at, offset) }

    prove utf8_whole(text, offset) and Int(c) == utf8_point(text, offset)
    if not c.is_space() {
      if first_break is not none { return first_break }
      has_begun = true
    } else if has_begun and first_break is none and is_line_break(c) {
      first_break = offset
    }

    offset += c.utf8_size()
  }

  none
}

fn is_line_break(c: Char) -> Bool {
  c is '\n' | '\u{b}' | '\u{c}' | '\r' | '\u{85}' | '\u{2028}' | '\u{2029}'
}

pub spec fn is_unreadable_at(bytes: [u8], at: Int) -> Bool {
  if is_utf8(bytes) { is_inner_break(bytes, at) } else { is_first_bad_byte(bytes, at) }
}

spec fn is_first_bad_byte(bytes: [u8], at: Int) -> Bool {
  0 <= at < bytes.size and is_utf8(bytes[..at]) and not utf8_whole(bytes, at)
}

// Whether one of Unicode's line breaks begins at `at`.
spec fn is_break_at(bytes: [u8], at: Int) -> Bool {
  0 <= at < bytes.size
    and utf8_whole(bytes, at)
    and utf8_point(bytes, at) is 0x0a..=0x0d | 0x85 | 0x2028 | 0x2029
}

// Whether a character that isn't a space begins at `at`.
spec fn is_text_at(bytes: [u8], at: Int) -> Bool {
  0 <= at < bytes.size
    and utf8_whole(bytes, at)
    and Char.of(u32.wrap(utf8_point(bytes, at))) is some(c)
    and not c.is_space()
}

pub spec fn has_text(bytes: [u8], from: Int, to: Int) -> Bool {
  any at in from..to { is_text_at(bytes, at) }
}

spec fn is_inner_break(bytes: [u8], at: Int) -> Bool {
  is_break_at(bytes, at) and has_text(bytes, 0, at) and has_text(bytes, at + 1, bytes.size)
}

// Whether an editor would show all of a line's text on one line.
pub spec fn is_one_line(bytes: [u8]) -> Bool {
  every at in 0..bytes.size { not is_inner_break(bytes, at) }
}

// Gives the place and the reason, and then quotes the line with a caret under the spot.
pub fn Refusal.render(self, input_name: Str) -> Text {
  before = @line.bytes[..@offset].utf8_lossy()
  column = before.char_count() + 1
  indent = " ".repeat(unicode.display_width(printable(before)))
  place_and_reason = ":{@line.number}:{column}: {@message}"
  [
    direction.keep_order(printable(input_name), printable(place_and_reason)),
    "  {quote(@line.bytes.utf8_lossy())}",
    "  {indent}^",
  ].join("\n")
}

// A stray line break may have joined several lines, each with its own name.
fn quote(line: Str) -> Text {
  unicode.split_where(line, is_line_break)
    .map(part => {
      (name, after) = cut_after_name(part)
      direction.keep_order(printable(name), printable(after))
    })
    .join("\u{fffd}")
}

// Finds where a name or a title ends, on a line that may have any mistake. A name ends at its star,
// or else at the last colon. With neither, it's taken to end with its right-to-left text.
fn cut_after_name(line: Str) -> (Str, Str) {
  if tidy.after_hash(line) is not none { return (line, "") }

  (label, scores) = line.cut_last(':')
  (_, from_name) = unicode.split_prefix_where(label, c => c == '*' or tidy.is_unseen(c))
  end = if from_name.cut('*').1 is some(after_star) {
    label.size - after_star.size - 1
  } else if scores is not none {
    label.size
  } else {
    return unicode.split_suffix_where(line, c => not direction.is_right_to_left(c))
  }

  (line[..end], line[end..])
}

// A tab's width depends on the terminal, so it's shown as a space to keep the caret in place.
fn printable(text: Str) -> Text { printf.replace_control_chars(text.replace("\t", " ")) }
