pub fn line(number: Int, text: Str) -> Line { Line { number, bytes: text.bytes } }

test "a line that isn't UTF-8 is refused at its first bad byte" {
  latin1 = Line { number: 1, bytes: concat(["é M", [0xfc], "ller"]) }
  expect latin1.text() fails Refusal { offset: 4, .. }
}

test "a line break is refused inside a line's text, and is only a space around it" {
  gap = each("\r", "\u{b}", "\u{c}", "\u{85}", "\u{2028}", "\u{2029}")
  expect line(1, "{gap}é {gap} {gap}b").text() fails Refusal(refusal)
    and refusal.offset == gap.size + 3
  expect line(1, " {gap}a\tb{gap}\u{a0}").text() == " {gap}a\tb{gap}\u{a0}"
}
