fn line(number: Int, text: Str) -> Line { Line { number, bytes: text.bytes } }

test "any run of blank lines separates two paragraphs" {
  expect paragraphs("\na\nb\n \t\n\u{a0}\nc") == [[line(2, "a"), line(3, "b")], [line(6, "c")]]
  expect paragraphs(each("", "\n", " \r\n")).is_empty()
}

test "a file from Windows reads the same" {
  expect paragraphs("\u{feff}a\r\n\r\n\u{feff}b\r\n") == [[line(1, "a")], [line(3, "b")]]
}

test "an empty file from Windows can be joined to the front of another" {
  expect paragraphs("\u{feff}\u{feff}# a\n\u{feff}\u{feff}\nb")
    == [[line(1, "# a")], [line(3, "b")]]
}

test "a line that isn't UTF-8 is refused at its first bad byte" {
  latin1 = Line { number: 1, bytes: concat(["é M", [0xfc], "ller"]) }
  expect latin1.text() fails Refusal { offset: 4, .. }
}

test "a line break is refused inside a line's text, and is only a space around it" {
  gap = each("\r", "\u{b}", "\u{c}", "\u{85}", "\u{2028}", "\u{2029}")
  expect line(1, "{gap}é {gap} {gap}b").text() fails Refusal(refusal)
    and refusal.offset == gap.size + 3
  expect line(1, " {gap}a\tb{gap}\u{a0}").text() == " {gap}a\tb{gap}\u{a0}"
}

test "the caret stands under the spot, after tabs and wide characters" {
  expect line(7, "北見:\t0 9").refusal(10, "too many").render("week1") == """
    week1:7:7: too many
      北見: 0 9
              ^
    """
}

test "a message can't send commands to the terminal" {
  expect line(1, "\u{1b}c?").refusal(2, "no \u{1b}c").render("in")
    == "in:1:3: no \u{fffd}c\n  \u{fffd}c?\n    ^"
}
