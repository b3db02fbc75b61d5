import ./tests/support/compact_marks { marks }

test "a line gives its name, its star, its marks and where they are" {
  expect parse("Red*: 0 2 X") == TeamLine {
    name: "Red",
    star_offset: 3,
    colon_offset: 4,
    marks: marks("02X"),
    mark_offsets: [6, 8, 10],
  }

  expect parse("Red: 0").star_offset is none
}

test "ends may be spaced in any way, or all run together" {
  line = each("Red:102X", "Red: 102x ", " Red * :1  0\t2\u{a0}X")
  expect parse(line).name == "Red"
  expect parse(line).marks == marks("102X")
}

test "a name may have digits, colons and spaces" {
  expect parse("Club 2:\tO'Neil  Jr.*: 1").name == "Club 2: O'Neil Jr."
}

test "each mistake is found at its spot" {
  expect parse("Red 0 1") fails Mistake { offset: 0, problem: :no_colon }
  expect parse(" *: 0 1") fails Mistake { offset: 0, problem: :no_name }
  expect parse("*Red: 0") fails Mistake { offset: 0, problem: :misplaced_star }
  expect parse("Red**: 0") fails Mistake { offset: 3, problem: :misplaced_star }
  expect parse("Red: ") fails Mistake { offset: 4, problem: :no_scores }
  expect parse("Red: 2 10 0") fails Mistake { offset: 7, problem: :run_together }
}

test "a name that ends in a colon is refused there, after a misplaced star and before its scores" {
  line = each("Ann:: 1 0", "Ann:*: 1 0", "Ann: \u{200b} : 1", "Ann::", "Ann:: Q", "Ann:: 2 10")
  expect parse(line) fails Mistake { offset: 3, problem: :extra_colon }
  expect parse("2: B::: 1") fails Mistake { offset: 5, problem: :extra_colon }
  expect parse(":: 1") fails Mistake { offset: 0, problem: :extra_colon }
  expect parse("Ann:*:: 1") fails Mistake { offset: 4, problem: :misplaced_star }
}

test "nothing but a digit or an X is taken for a score" {
  word = each("-", "-1", "O", ".", "*", "٣", "²")
  expect parse("Red: 0 {word} 1") fails Mistake { offset: 7, problem: :not_a_score }
}

test "an F after the last end is a forfeit and not an end, however it's spaced" {
  scores = each("3 0 X F", "3 0 Xf", "30XF", "30X f", "30X\u{a0}F\u{3000} ")
  parsed = parse("Fife: {scores}")
  expect parsed.marks == marks("30X")
  expect parsed.forfeit_offset == scores.upper_ascii().find('F').map(at => at + 6)
}

test "an F in a name isn't a forfeit" { expect parse("1: 2 F: 0").forfeit_offset is none }

test "any other F is refused just as another letter would be" {
  scores =
    each("F", " f ", "F 1", "1 F 0", "1F0", "1 F F", "10FF", "10F F", "10 F 1", "1 F.", "1 F*")
  expect parse("Red:{scores.upper_ascii().replace("F", "G")}") fails Mistake(expected)
    and parse("Red:{scores}") fails Mistake(found)
    and found == expected
}

test "a forfeit doesn't hide or move a mistake before it" {
  expect parse("Red: 2 10 F") fails Mistake { offset: 7, problem: :run_together }
  expect parse("Red: 21O F") fails Mistake { offset: 7, problem: :not_a_score }
}

test "on a line with a mistake, the name ends at its star, or else at the last colon" {
  expect find_name_end(each("Red**: 0", "Red* 0", "Red*: 0: 1", "Red: 0*")) == 3
  expect find_name_end(each("* Red: 0", "* Red*: 0", "2: B:: 0")) == 5
  expect find_name_end(each("Red 0", "*Red 0")) is none
}
