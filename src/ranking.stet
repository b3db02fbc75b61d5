// Ranks a league's teams, which are known here only by their positions in a list.
import ./appearance { LeaguePoints }

// A game that a team played, and what it won there.
pub data Meeting { opponent: Size, points: LeaguePoints }

// All of the teams begin level, so the first round orders them by the points from all their games.
pub fn ranks(teams: [List<Meeting>]) -> List<Int> {
  var current = List.filled(teams.size, 1)
  loop {
    next = break_ties(teams, current)
    if next == current { return current }
    current = next
  }
}

// Orders each group of level teams by the points won in games among just those teams.
fn break_ties(teams: [List<Meeting>], current: [Int]) -> List<Int> {
  keys = List.filled_by(
    teams.size,
    team => (current[team], -points_among(teams[team], current, current[team])),
  )
  in_order = keys.sorted()
  keys.map(key => 1 + in_order.partition_point(other => other < key))
}

// The points won against the teams that have this rank.
fn points_among(meetings: [Meeting], current: [Int], rank: Int) -> Int {
  meetings.sum(meeting => if current[meeting.opponent] == rank { Int(meeting.points) } else { 0 })
}
