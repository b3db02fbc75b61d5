fn refusal_of(text: Str) -> Text { notation.refusal_by(read_game, text) }

test "the standings refuse a team that plays itself, at the start of the second line" {
  message = "both teams have the same name, but a team can't play itself"
  expect refusal_of("# One\nA  B*: 1\n  A B: 0") == "3:1: {message}"
  expect refusal_of(each("A*: X\nA: X", "A: X\nA: X F")) == "2:1: {message}"
  expect refusal_of(each("A*: 1\na: 0", "É*: X\né: X", "A: X\na: X F")) == "2:1: {message}"
  expect refusal_of(each("A*: 1\nÄ: 0", "Weiss*: 1\nWeiß: 0")) == "accepted"
}

test "the standings refuse a game that's all X with no F, at the first team's first X" {
  expect refusal_of("# X\nX: x:  x X\nB*: XX")
    == "2:8: no end was played, so add an F for the team that forfeited, or leave the game out"
  expect refusal_of(each("A: X F\nB: X", "A*: X\nB: X F", "A*: 0 X\nB: 0 X")) == "accepted"
}

test "the standings give any other mistake first" {
  text = each("A*: 1\nA: 1", "A: X\nB: X", "A*: X\nB: X X", "A*: 1 F\nA: 0 F")
  expect refusal_of(text) == notation.refusal_of(text)
}
