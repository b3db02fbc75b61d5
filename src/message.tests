import ./input_line { line }

test "the caret stands under the spot, after tabs and wide characters" {
  expect render(line(7, "北見:\t0 9").refusal_at_byte(10, "too many"), "week1") == """
    week1:7:7: too many
      北見: 0 9
              ^
    """
}

test "a message can't send commands to the terminal" {
  expect render(line(1, "\u{1b}c?").refusal_at_byte(2, "no \u{1b}c"), "in")
    == "in:1:3: no \u{fffd}c\n  \u{fffd}c?\n    ^"
}
