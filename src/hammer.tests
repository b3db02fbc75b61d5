test "scoring with the hammer gives it away" {
  expect holders(:top, [:scored(:top, 2), :scored(:bottom, 1), :blank]) == [:top, :bottom, :top]
}

test "a team that's stolen from keeps the hammer" {
  expect holders(:bottom, [:scored(:top, 1), :scored(:top, 3), :blank])
    == [:bottom, :bottom, :bottom]
}

test "the hammer stays put through any number of blanks" {
  blanks = each(0..12)
  ends = [End.scored(:top, 1)] + List.filled(blanks, End.blank) + [End.scored(:bottom, 2)]
  expect holders(:top, ends) == [Side.top] + List.filled(blanks + 1, Side.bottom)
}

test "nobody holds the hammer if no end was played" { expect holders(:top, []).is_empty() }
