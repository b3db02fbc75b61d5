// Each pair in `wins` is a winner and the team that it beat.
fn ranks_after(count: Int, wins: [(Int, Int)], ties: [(Int, Int)] = []) -> List<Int> {
  var teams = List.filled(count, List<Meeting>())
  for (winner, loser) in wins {
    teams[winner].push(Meeting { opponent_position: loser, league_points: 2 })
    teams[loser].push(Meeting { opponent_position: winner, league_points: 0 })
  }

  for (a, b) in ties {
    teams[a].push(Meeting { opponent_position: b, league_points: 1 })
    teams[b].push(Meeting { opponent_position: a, league_points: 1 })
  }

  ranks(teams)
}

test "more points come first, whoever won between the teams" {
  expect ranks_after(3, [(0, 1), (1, 2), (1, 2)]) == [2, 1, 3]
}

test "teams that can't be separated share a rank, and the next rank is skipped" {
  expect ranks_after(4, [(0, 1), (0, 2), (1, 3), (2, 3)], ties: [(1, 2)]) == [1, 2, 2, 4]
  expect ranks_after(3, [(0, 1), (1, 2), (2, 0)]) == [1, 1, 1]
}

test "a group that's still level is ordered again among just its own teams" {
  // The first four have 4 points each, and among themselves they have 4, 4, 2 and 2.
  wins = [(0, 1), (0, 2), (1, 2), (1, 3), (2, 3), (3, 0), (3, 4), (2, 4)]
  expect ranks_after(5, wins) == [1, 2, 3, 4, 5]
}

test "ties are broken however many rounds it takes" {
  // Each team beats the next, so each round separates only the last of those that are left.
  expect ranks_after(200, List.filled_by(199, i => (i, i + 1))) == List.filled_by(200, i => i + 1)
}
