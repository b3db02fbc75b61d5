import ./tests/support/compact_marks { marks }

fn game(top: Str, bottom: Str) -> Linescore { Linescore.new(marks(top), marks(bottom)) }

test "a conceded game keeps its blanks and its unplayed ends apart" {
  score = game("2000XX", "0080XX")
  expect score.played == [:scored(:top, 2), :blank, :scored(:bottom, 8), :blank]
  expect score.unplayed == 2
  expect score.row(:top) == marks("2000XX")
  expect (score.total(:top), score.total(:bottom)) == (2, 8)
}

test "each kind of impossible end is refused" {
  expect game("012", "001") fails Impossible { index: 2, fault: :both_scored }
  expect game("09", "10") fails Impossible { index: 1, fault: :out_of_range(:top) }
  expect game("0", "9") fails Impossible { index: 0, fault: :out_of_range(:bottom) }
  expect game("1X", "00") fails Impossible { index: 1, fault: :lone_unplayed(:top) }
  expect game("12", "0X") fails Impossible { index: 1, fault: :lone_unplayed(:bottom) }
  expect game("1X0", "0X0") fails Impossible { index: 2, fault: :play_after_concession(:top) }
  expect game("1XX", "0X0") fails Impossible { index: 2, fault: :play_after_concession(:bottom) }
  expect Linescore.new([:points(-1)], [:points(0)]) fails Impossible {
    index: 0,
    fault: :out_of_range(:top),
  }
}

test "a short row isn't filled out with blanks" {
  expect game("1", "00") fails Impossible { index: 1, fault: :missing(:top) }
  expect game("1XX", "0X") fails Impossible { index: 2, fault: :missing(:bottom) }
}

test "the earliest mistake is the one reported" {
  expect game("1190", "010") fails Impossible { index: 1, fault: :both_scored }
}
