// One line of the input: whether it can be read as text, and a refusal that points to a spot in it.

// A line needn't be valid UTF-8, so that one damaged game doesn't stop the others being read.
pub data Line { number: Int, bytes: List<u8> }

// The offset counts bytes from the start of the line.
pub data Refusal { line: Line, offset: Size, message: Text } where offset <= line.bytes.size

// Points to the byte at this offset, or just past the end of the line.
pub fn Line.refusal_at_byte(self, offset: Size, message: Str) -> Refusal {
  require offset <= @bytes.size

  Refusal { line: self, offset, message }
}

pub fn Line.text(self) -> Str {
  claim succeeds == (is_utf8(@bytes) and is_one_line(@bytes))
  claim if succeeds { result.bytes == @bytes }
  claim if fails Refusal(refusal) {
    refusal.line == self and is_unreadable_at(@bytes, refusal.offset)
  }

  text = @bytes.utf8()
    else fail @refusal_at_byte(@bytes.find_invalid_utf8() else never, "this isn't UTF-8 text")

  // Read as a space, it would hide the lines after it inside a title or a name.
  if find_inner_break(text) is some(offset) {
    fail @refusal_at_byte(offset, "this line break isn't a Unix or Windows line ending")
  }

  text
}

// Finds the first line break that has more than spaces on both sides of it.
fn find_inner_break(text: Str) -> Size? {
  claim if result is some(at) { is_inner_break(text, at) } else { is_one_line(text) }

  var offset = 0, has_begun = false, first_break: Size? = none
  for c in text.chars {
    invariant 0 <= offset <= text.size and _rest == text.bytes[offset..]
    invariant has_begun == has_text(text, 0, offset)
    invariant if first_break is some(at) {
      at < offset and is_break_at(text, at) and has_text(text, 0, at)
    }

    invariant every at in 0..(first_break else offset) {
      not (is_break_at(text, at) and has_text(text, 0, at))
    }

    invariant if first_break is some(at) { not has_text(text, at, offset) }

    prove utf8_whole(text, offset) and Int(c) == utf8_point(text, offset)
    if not c.is_space() {
      if first_break is not none { return first_break }
      has_begun = true
    } else if has_begun and first_break is none and is_line_break(c) {
      first_break = offset
    }

    offset += c.utf8_size()
  }

  none
}

pub fn is_line_break(c: Char) -> Bool {
  c is '\n' | '\u{b}' | '\u{c}' | '\r' | '\u{85}' | '\u{2028}' | '\u{2029}'
}

// Whether there are only spaces from the offset `start` on.
pub fn is_blank_from(text: Str, start: Size) -> Bool {
  require text.is_boundary(start)
  claim result == not has_text(text, start, text.size)

  spec var offset = start
  for c in text[start..].chars {
    invariant start <= offset <= text.size and _rest == text.bytes[offset..]
    invariant not has_text(text, start, offset)

    if not c.is_space() { return false }
    spec offset += c.utf8_size()
  }

  true
}

pub spec fn is_unreadable_at(bytes: [u8], at: Int) -> Bool {
  if is_utf8(bytes) { is_inner_break(bytes, at) } else { is_first_bad_byte(bytes, at) }
}

spec fn is_first_bad_byte(bytes: [u8], at: Int) -> Bool {
  0 <= at < bytes.size and is_utf8(bytes[..at]) and not utf8_whole(bytes, at)
}

// Whether one of Unicode's line breaks begins at `at`.
spec fn is_break_at(bytes: [u8], at: Int) -> Bool {
  0 <= at < bytes.size
    and utf8_whole(bytes, at)
    and utf8_point(bytes, at) is 0x0a..=0x0d | 0x85 | 0x2028 | 0x2029
}

// Whether a character that isn't a space begins at `at`.
spec fn is_text_at(bytes: [u8], at: Int) -> Bool {
  0 <= at < bytes.size
    and utf8_whole(bytes, at)
    and Char.of(u32.wrap(utf8_point(bytes, at))) is some(c)
    and not c.is_space()
}

pub spec fn has_text(bytes: [u8], from: Int, to: Int) -> Bool {
  any at in from..to { is_text_at(bytes, at) }
}

spec fn is_inner_break(bytes: [u8], at: Int) -> Bool {
  is_break_at(bytes, at) and has_text(bytes, 0, at) and has_text(bytes, at + 1, bytes.size)
}

// Whether an editor would show all of a line's text on one line.
pub spec fn is_one_line(bytes: [u8]) -> Bool {
  every at in 0..bytes.size { not is_inner_break(bytes, at) }
}
