// What one game adds to the standings of each of its teams.
import ./game { Game }
import ./linescore { End, Points, Side }
import ./team_name

pub type LeaguePoints = Int where 0 <= it <= 2
pub const win: LeaguePoints = 2
pub const tie: LeaguePoints = 1
pub const loss: LeaguePoints = 0

// One team's part in one game. Teams go by their keys, so no figure can depend on a spelling.
pub data Appearance {
  team_key: Text,
  opponent_key: Text,
  league_points: LeaguePoints,
  points_for: Size,
  points_against: Size,
  steals: Size,
  forces: Size,
  hammer_ends: Size,  // The team held the hammer, and somebody scored.
  conversions: Size,  // The team held the hammer, and scored 2 or more.
}

Appearance is Ordered

pub fn Appearance.new(game: Game, side: Side) -> Appearance {
  // These are the points and the hammers that the game's sheet is proved to show.
  spec ours = game.score.played.map(end => end.points(side))
  spec theirs = game.score.played.map(end => end.points(side.opponent()))
  spec hammers = game.hammers()
  spec played = range_list(0, hammers.size)

  claim result.team_key == team_name.key(game.name(side))
  claim result.opponent_key == team_name.key(game.name(side.opponent()))
  claim result.points_for == game.score.total(side)
  claim result.points_against == game.score.total(side.opponent())
  claim result.league_points == match game.forfeited_by {
    some(loser) => if loser == side { 0 } else { 2 }
    none => 1 + (result.points_for - result.points_against).sign()
  }

  claim result.steals == played.count(i => hammers[i] != side and ours[i] > 0)
  claim result.forces == played.count(i => hammers[i] == side.opponent() and theirs[i] == 1)
  claim result.hammer_ends
    == played.count(i => hammers[i] == side and (ours[i] > 0 or theirs[i] > 0))
  claim result.conversions == played.count(i => hammers[i] == side and ours[i] >= 2)

  ends = ends_for(game, side)
  Appearance {
    team_key: team_name.key(game.name(side)),
    opponent_key: team_name.key(game.name(side.opponent())),
    league_points: league_points_for(game, side),
    points_for: game.score.total(side),
    points_against: game.score.total(side.opponent()),
    steals: ends.count(end => not end.has_hammer and end.scored > 0),
    forces: ends.count(end => not end.has_hammer and end.allowed == 1),
    hammer_ends: ends.count(end => end.has_hammer and end.scored + end.allowed > 0),
    conversions: ends.count(end => end.has_hammer and end.scored >= 2),
  }
}

fn league_points_for(game: Game, side: Side) -> LeaguePoints {
  (own, other) = (game.score.total(side), game.score.total(side.opponent()))
  match game.forfeited_by {
    some(loser) => if loser == side { loss } else { win }
    none => if own > other { win } else if own < other { loss } else { tie }
  }
}

// An end that was played, from one team's point of view.
data TeamEnd { has_hammer: Bool, scored: Points, allowed: Points }

fn ends_for(game: Game, side: Side) -> List<TeamEnd> {
  played = game.score.played
  hammers = game.hammers()
  List.filled_by(played.size, i => TeamEnd {
    has_hammer: hammers[i] == side,
    scored: played[i].points(side),
    allowed: played[i].points(side.opponent()),
  })
}

// Whether two games are the same but for which team was typed first.
pub spec fn is_swapped(a: Game, b: Game) -> Bool {
  (a.top_name, a.bottom_name) == (b.bottom_name, b.top_name)
    and a.first_hammer == b.first_hammer.map(side => side.opponent())
    and a.forfeited_by == b.forfeited_by.map(side => side.opponent())
    and a.score.played == b.score.played.map(end => if end is :scored(side, points) {
      End.scored(side.opponent(), points)
    } else {
      end
    })
}

pub proof fn side_is_ignored(a: Game, b: Game, side: Side) {
  require is_swapped(a, b)
  claim Appearance.new(a, side) == Appearance.new(b, side.opponent())

  prove every i in 0..a.score.played.size { a.hammers()[i] != b.hammers()[i] } by {
    hammer_is_swapped(a, b, i)
  }

  prove ends_for(a, side) == ends_for(b, side.opponent())
  prove a.score.total(:top) == b.score.total(:bottom)
  prove a.score.total(:bottom) == b.score.total(:top)
}

proof fn hammer_is_swapped(a: Game, b: Game, index: Int) {
  require is_swapped(a, b), 0 <= index < a.score.played.size
  claim a.hammers()[index] != b.hammers()[index]

  if index > 0 { hammer_is_swapped(a, b, index - 1) }
}

// Whether two games are the same but for how their names are spelled.
pub spec fn is_respelled(a: Game, b: Game) -> Bool {
  team_name.is_respelling(a.top_name, b.top_name)
    and team_name.is_respelling(a.bottom_name, b.bottom_name)
    and (a.first_hammer, a.score, a.forfeited_by) == (b.first_hammer, b.score, b.forfeited_by)
}

pub proof fn spelling_is_ignored(a: Game, b: Game, side: Side) {
  require is_respelled(a, b)
  claim Appearance.new(a, side) == Appearance.new(b, side)

  prove a.hammers() == b.hammers()
  prove ends_for(a, side) == ends_for(b, side)
}
