// Ranks a league's teams, which are known here only by their positions in a list.
import ./appearance { LeaguePoints }

// A game that a team played, and what it won there.
pub data Meeting { opponent_position: Size, league_points: LeaguePoints }

pub spec fn has_known_opponents(teams: [List<Meeting>]) -> Bool {
  every meetings in teams {
    every meeting in meetings { meeting.opponent_position < teams.size }
  }
}

pub spec fn all_league_points(meetings: [Meeting]) -> Int {
  meetings.sum(meeting => meeting.league_points)
}

// The league points that a team won against those that it's level with.
spec fn level_league_points(teams: [List<Meeting>], current: [Int], position: Int) -> Int {
  (teams.get(position) else []).sum(
    meeting => if current.get(meeting.opponent_position) == current.get(position) {
      Int(meeting.league_points)
    } else {
      0
    }
  )
}

spec fn is_ahead(teams: [List<Meeting>], current: [Int], a: Int, b: Int) -> Bool {
  if current.get(a) == current.get(b) {
    level_league_points(teams, current, a) > level_league_points(teams, current, b)
  } else {
    (current.get(a) else 0) < (current.get(b) else 0)
  }
}

spec fn next_round(teams: [List<Meeting>], current: [Int]) -> [Int] {
  everyone = range_list(0, teams.size)
  everyone.map(position => 1 + everyone.count(other => is_ahead(teams, current, other, position)))
}

// All of the teams begin level, so the first round orders them by the league points from all their
// games.
pub fn ranks(teams: [List<Meeting>]) -> List<Int> {
  proved require has_known_opponents(teams)
  claim result.size == teams.size

  // Ties are broken again and again, until that separates no more teams.
  claim next_round(teams, result) == result

  // No tie-break puts a team level with, or ahead of, one that has more league points.
  claim every a in 0..teams.size {
    every b in 0..teams.size {
      if all_league_points(teams[a]) > all_league_points(teams[b]) { result[a] < result[b] }
    }
  }

  var current = List.filled(teams.size, 1)
  loop {
    invariant (every rank in current { rank == 1 }) or every a in 0..teams.size {
      every b in 0..teams.size {
        if all_league_points(teams[a]) > all_league_points(teams[b]) { current[a] < current[b] }
      }
    }

    next = break_ties(teams, current)
    if next == current { return current }
    current = next
  }
}

// Orders each group of level teams by the league points won in games among just those teams.
fn break_ties(teams: [List<Meeting>], current: [Int]) -> List<Int> {
  proved require has_known_opponents(teams), current.size == teams.size
  claim result == next_round(teams, current)
  claim every a in 0..teams.size {
    every b in 0..teams.size { (result[a] < result[b]) == is_ahead(teams, current, a, b) }
  }

  keys = List.filled_by(
    teams.size,
    position => (
      current[position],
      -league_points_among(teams[position], current, current[position]),
    ),
  )
  prove every a in 0..teams.size {
    every b in 0..teams.size { (keys[a] < keys[b]) == is_ahead(teams, current, a, b) }
  }

  rank_by(keys)
}

spec fn count_below(keys: [(Int, Int)], key: (Int, Int)) -> Int { keys.count(other => other < key) }

// The lowest key is ranked first, and equal keys share a rank, as in 1, 2, 2, 4.
fn rank_by(keys: [(Int, Int)]) -> List<Int> {
  claim result.size == keys.size
  claim every i, key in keys { result[i] == 1 + count_below(keys, key) }
  claim every a in 0..keys.size {
    every b in 0..keys.size { (result[a] < result[b]) == (keys[a] < keys[b]) }
  }

  in_order = keys.sorted()
  keys.map(key => 1 + position_of(in_order, key))
}

fn position_of(in_order: [(Int, Int)], key: (Int, Int)) -> Size {
  proved require in_order.is_sorted()
  claim result == count_below(in_order, key)

  in_order.partition_point(other => other < key)
}

// The league points won against the teams that have this rank.
fn league_points_among(meetings: [Meeting], current: [Int], rank: Int) -> Int {
  proved require every meeting in meetings { meeting.opponent_position < current.size }

  meetings.sum(meeting => if current[meeting.opponent_position] == rank {
    Int(meeting.league_points)
  } else {
    0
  })
}
