const sweepers = Row {
  rank: 1,
  team_key: "sweepers",
  name: "Sweepers",
  games: 9,
  wins: 4,
  losses: 3,
  ties: 2,
  league_points: 10,
  points_for: 7,
  points_against: 8,
  steals: 5,
  forces: 6,
  hammer_percent: 100,
}

test "each column is as wide as its widest entry or heading" {
  wide = Row {
    ..sweepers,
    rank: 10_000,
    name: "北見",
    wins: 12,
    points_against: 345,
    hammer_percent: none,
  }

  expect render([sweepers, wide]).lines() == [
    " Rank  Team      GP   W  L  T  Pts  PF   PA  Steals  Forces  Hammer",
    "-------------------------------------------------------------------",
    "    1  Sweepers   9   4  3  2   10   7    8       5       6    100%",
    "10000  北見       9  12  3  2   10   7  345       5       6       -",
  ]
}

test "a name is shown as on a sheet" {
  expect render([Row { ..sweepers, name: "\u{1b}[2J" }]).contains("   1  \u{fffd}[2J   9  4")
  expect render([Row { ..sweepers, name: "קטר" }]).contains("   1  \u{200e}קטר\u{200e}    9  4")
}

fn check_lined_up(names: [Text]) {
  lines = render(names.map(name => Row { ..sweepers, name })).lines()
  expect lines.size == names.size + 2
  expect lines.all(line => unicode.display_width(line) == lines[0].size)
}

test "the lines are all as wide as each other, whatever the names" (names: List<Text>) {
  check_lined_up(names)
}

test "characters that join up or have no width don't move the columns" {
  check_lined_up([
    "\u{301}a",
    "\u{fe0f}",
    "❤\u{fe0f}",
    "👩\u{200d}👧",
    "👩\u{200d}",
    "🇨🇦",
    "קטר 2",
    "\u{200b}",
  ])
}
