import ./rows { marks }

test "a line gives its name, its star, its marks and where they are" {
  expect parse("Red*: 0 2 X") == TeamLine {
    name: "Red",
    star_offset: 3,
    colon_offset: 4,
    marks: marks("02X"),
    mark_offsets: [6, 8, 10],
  }

  expect parse("Red: 0").star_offset is none
}

test "ends may be spaced in any way, or all run together" {
  line = each("Red:102X", "Red: 102x ", " Red * :1  0\t2\u{a0}X")
  expect parse(line).name == "Red"
  expect parse(line).marks == marks("102X")
}

test "a name may have digits, colons and spaces" {
  expect parse("Club 2:\tO'Neil  Jr.*: 1").name == "Club 2: O'Neil Jr."
}

test "each mistake is found at its spot" {
  expect parse("Red 0 1") fails Mistake { offset: 0, problem: :no_colon }
  expect parse(" *: 0 1") fails Mistake { offset: 0, problem: :no_name }
  expect parse("*Red: 0") fails Mistake { offset: 0, problem: :misplaced_star }
  expect parse("Red**: 0") fails Mistake { offset: 3, problem: :misplaced_star }
  expect parse("Red: ") fails Mistake { offset: 4, problem: :no_scores }
  expect parse("Red: 2 10 0") fails Mistake { offset: 7, problem: :run_together }
}

test "nothing but a digit or an X is taken for a score" {
  word = each("-", "-1", "O", ".", "*", "٣", "²")
  expect parse("Red: 0 {word} 1") fails Mistake { offset: 7, problem: :not_a_score }
}
