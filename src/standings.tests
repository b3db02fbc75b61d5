import ./notation
import ./source

fn rows_of(text: Str) -> List<Row> {
  rows(source.paragraphs(text).map(lines => notation.read_game(lines).game))
}

fn order_of(text: Str) -> List<Text> { rows_of(text).map(row => "{row.rank} {row.name}") }

test "a team's games are added up, whichever line it's on" {
  expect rows_of("A*: 210\nB: 001\n\nB*: 10\nA: 01\n\nA: X F\nC: X")[0] == Row {
    rank: 1,
    team_key: "a",
    name: "A",
    games: 3,
    wins: 1,
    losses: 1,
    ties: 1,
    league_points: 3,
    points_for: 4,
    points_against: 2,
    steals: 1,
    forces: 2,
    hammer_percent: 50,
  }
}

test "two games that are just alike both count" {
  expect rows_of("A*: 1\nB: 0\n\nA*: 1\nB: 0").map(row => row.games) == [2, 2]
}

test "names are one team only if they differ just in spelling once their spaces are tidied" {
  expect order_of("A  B*: 1\nAB: 0\n\n A\u{a0}B *: 1\nAB: 0\n\na b*: 1\nab: 0") == ["1 A B", "2 AB"]
  expect order_of("\u{7}*: 0\n\u{1}: 0\n\né*: 0\ne: 0") == ["1 \u{1}", "1 \u{7}", "1 e", "1 é"]
  expect order_of("é*: 1\nB: 0\n\ne\u{301}*: 1\nB: 0") == ["1 e\u{301}", "2 B"]
}

test "a game breaks a tie however its teams were spelled" {
  // Al and Bo have 2 points each, and Bo won the game between them.
  expect order_of("bo*: 1\nAL: 0\n\nAl*: 1\nEd: 0\n\nAl*: 0\nFay: 1\n\nFay*: 1\nBo: 0")
    == ["1 Fay", "2 Bo", "3 Al", "4 Ed"]
}

test "teams that share a rank are listed in code point order" {
  expect order_of("🥌*: 0\n\u{ff21}: 0\n\na*: 0\nZ: 0\n\nZa*: 0\nZ b: 0")
    == ["1 Z", "1 Z b", "1 Za", "1 a", "1 \u{ff21}", "1 🥌"]
}

test "a share is rounded to the nearest percent, with halves going up" {
  expect [percent(1, 8), percent(1, 3), percent(2, 3), percent(1, 200), percent(1, 201)]
    == [13, 33, 67, 1, 0]
  expect percent(0, 0) is none
}
