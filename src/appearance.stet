// What one game adds to the standings of each of its teams.
import ./game { Game }
import ./linescore { Points, Side }

pub type LeaguePoints = Int where 0 <= it <= 2
pub const win: LeaguePoints = 2
pub const tie: LeaguePoints = 1
pub const loss: LeaguePoints = 0

// One team's part in one game.
pub data Appearance {
  team: Text,
  opponent: Text,
  league_points: LeaguePoints,
  points_for: Size,
  points_against: Size,
  steals: Size,
  forces: Size,
  hammer_ends: Size,  // The team held the hammer, and somebody scored.
  conversions: Size,  // The team held the hammer, and scored 2 or more.
}

Appearance is Ordered

pub fn Appearance.new(game: Game, side: Side) -> Appearance {
  ends = ends_for(game, side)
  Appearance {
    team: game.name(side),
    opponent: game.name(side.opponent()),
    league_points: league_points_for(game, side),
    points_for: game.score.total(side),
    points_against: game.score.total(side.opponent()),
    steals: ends.count(end => not end.has_hammer and end.scored > 0),
    forces: ends.count(end => not end.has_hammer and end.allowed == 1),
    hammer_ends: ends.count(end => end.has_hammer and end.scored + end.allowed > 0),
    conversions: ends.count(end => end.has_hammer and end.scored >= 2),
  }
}

fn league_points_for(game: Game, side: Side) -> LeaguePoints {
  (own, other) = (game.score.total(side), game.score.total(side.opponent()))
  match game.forfeited_by {
    some(loser) => if loser == side { loss } else { win }
    none => if own > other { win } else if own < other { loss } else { tie }
  }
}

// An end that was played, from one team's point of view.
data TeamEnd { has_hammer: Bool, scored: Points, allowed: Points }

fn ends_for(game: Game, side: Side) -> List<TeamEnd> {
  played = game.score.played
  hammers = game.hammers()
  List.filled_by(played.size, i => TeamEnd {
    has_hammer: hammers[i] == side,
    scored: played[i].points(side),
    allowed: played[i].points(side.opponent()),
  })
}
