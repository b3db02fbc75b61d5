import ./notation
import ./source

fn both(text: Str) -> List<Appearance> {
  game = notation.read_game(source.paragraphs(text)[0]).game
  [Appearance.new(game, :top), Appearance.new(game, :bottom)]
}

fn league_points(text: Str) -> List<LeaguePoints> { both(text).map(team => team.league_points) }

test "the higher total wins, and equal totals tie" {
  expect league_points("A*: 300\nB: 011") == [win, loss]
  expect league_points("A*: 10X\nB: 02X") == [loss, win]
  expect league_points("A*: 200\nB: 011") == [tie, tie]
}

test "a team that forfeits loses, whatever the totals" {
  (top, bottom) = each(("3", "0"), ("0", "3"), ("0", "0"), ("X", "X"))
  expect league_points("A*: {top} F\nB: {bottom}") == [loss, win]
  expect league_points("A*: {top}\nB: {bottom} F") == [win, loss]
}

test "the ends that were played count, even before a forfeit" {
  expect both("Red*: 0020101000001X\nBlue: 0002020111110XF") == [
    Appearance {
      team_key: "red",
      opponent_key: "blue",
      league_points: win,
      points_for: 5,
      points_against: 9,
      steals: 0,
      forces: 1,
      hammer_ends: 8,
      conversions: 1,
    },
    Appearance {
      team_key: "blue",
      opponent_key: "red",
      league_points: loss,
      points_for: 9,
      points_against: 5,
      steals: 4,
      forces: 3,
      hammer_ends: 3,
      conversions: 2,
    },
  ]
}
