import ./input_line { line }

test "any run of blank lines separates two paragraphs" {
  expect paragraphs("\na\nb\n \t\n\u{a0}\nc") == [[line(2, "a"), line(3, "b")], [line(6, "c")]]
  expect paragraphs(each("", "\n", " \r\n")).is_empty()
}

test "a file from Windows reads the same" {
  expect paragraphs("\u{feff}a\r\n\r\n\u{feff}b\r\n") == [[line(1, "a")], [line(3, "b")]]
}

test "an empty file from Windows can be joined to the front of another" {
  expect paragraphs("\u{feff}\u{feff}# a\n\u{feff}\u{feff}\nb")
    == [[line(1, "# a")], [line(3, "b")]]
}
