// Splits the input into paragraphs, each of which should be a game.
import ./input_line { Line }

const byte_order_mark = "\u{feff}"
const ascii_spaces = ascii_set(" \t\n\u{c}\r")

// The input's line with this number, without any byte order marks at its start or spaces at its
// end.
spec fn line_at(input: [u8], number: Int) -> [u8] {
  raw = input.parts('\n').get(number - 1) else []
  unmarked(raw).trim_end_chars(ascii_spaces)
}

spec fn unmarked(line: [u8]) -> [u8] {
  decreases line.size

  if line.starts_with([0xef, 0xbb, 0xbf]) { unmarked(line[3..]) } else { line }
}

// The numbers of the lines that aren't blank, among the first `count`.
spec fn filled_lines(input: [u8], count: Int) -> [Int] {
  range_list(1, count + 1).filter(number => not is_blank(line_at(input, number)))
}

spec fn numbers_in(paragraphs: [List<Line>]) -> [Int] {
  paragraphs.flat_map(lines => lines.map(line => line.number))
}

spec fn is_run(input: [u8], lines: [Line]) -> Bool {
  every i, line in lines {
    line.number == lines[0].number + i and line.bytes == line_at(input, line.number)
  }
}

spec fn is_blank(line: [u8]) -> Bool {
  line.size <= Size.max_items()
    and line.utf8() is some(text)
    and every c in text.chars { c.is_space() }
}

// Splits the input at its blank lines, which are left out.
pub fn paragraphs(input: [u8]) -> List<List<Line>> {
  // Each line that isn't blank is kept, once and in order.
  claim numbers_in(result) == filled_lines(input, input.parts('\n').size)

  // A paragraph is a run of the input's lines, with their own numbers and text.
  claim every lines in result { lines.size > 0 and is_run(input, lines) }

  // Only a blank line ends one.
  claim every lines in result {
    every line in lines.last_items(1) { is_blank(line_at(input, line.number + 1)) }
  }

  var found = List<List<Line>>(), current = List<Line>(), number = 0
  for raw in input.split('\n') {
    invariant 0 <= number <= input.parts('\n').size
      and _rest.remaining() == input.parts('\n')[number..]
    invariant numbers_in(found) + current.map(line => line.number) == filled_lines(input, number)
    invariant every lines in found { lines.size > 0 and is_run(input, lines) }
    invariant every lines in found {
      every line in lines.last_items(1) { is_blank(line_at(input, line.number + 1)) }
    }

    invariant is_run(input, current)
    invariant if current.size > 0 { current[0].number + current.size == number + 1 }

    number += 1

    bytes = skip_byte_order_marks(raw).trim_end()
    prove bytes == line_at(input, number)
    if not is_only_spaces(bytes) {
      current.push(Line { number, bytes })
    } else if not current.is_empty() {
      found.push(replace(edit current, []))
    }
  }

  if not current.is_empty() { found.push(current) }
  found
}

// Files that were joined together can have a mark on any line, or several if some were empty.
fn skip_byte_order_marks(line: [u8]) -> [u8] {
  claim result == unmarked(line)

  var rest = line
  while rest.strip_prefix(byte_order_mark) is some(after) { rest = after }

  rest
}

fn is_only_spaces(bytes: [u8]) -> Bool {
  claim result == is_blank(bytes)

  bytes.utf8() is some(text) and text.chars.all(c => c.is_space())
}
