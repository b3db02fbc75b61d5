// Adds up a league's games into a row for each team, and puts the rows in order.
import ./appearance { Appearance }
import ./game { Game }
import ./ranking { Meeting }

// There's no limit on games or ends, so the sums over both are kept in a type that can't overflow.
pub data Row {
  rank: Int,
  team: Text,
  games: Size,
  wins: Size,
  losses: Size,
  ties: Size,
  league_points: Int,
  points_for: i128,
  points_against: i128,
  steals: i128,
  forces: i128,
  hammer_percent: i128?,
}

pub fn rows(games: [Game]) -> List<Row> {
  // Sorting first means that nothing after it can depend on the order that things were typed in.
  ranked_rows(appearances_in(games).sorted())
}

fn appearances_in(games: [Game]) -> List<Appearance> {
  games.map(game => Appearance.new(game, :top)) + games.map(game => Appearance.new(game, :bottom))
}

fn ranked_rows(appearances: [Appearance]) -> List<Row> {
  teams = appearances.group_by(each => each.team).entry_list()
  positions = Map.of_pairs(List.filled_by(teams.size, i => (teams[i].key, i)))
  ranks = ranking.ranks(teams.map(team => team.value.map(each => Meeting {
    opponent: positions[each.opponent],
    points: each.league_points,
  })))

  List
    .filled_by(teams.size, i => add_up(ranks[i], teams[i].key, teams[i].value))
    .sorted_by(row => (row.rank, row.team[..]))
}

fn add_up(rank: Int, team: Str, played: [Appearance]) -> Row {
  Row {
    rank,
    team,
    games: played.size,
    wins: played.count(each => each.league_points == appearance.win),
    losses: played.count(each => each.league_points == appearance.loss),
    ties: played.count(each => each.league_points == appearance.tie),
    league_points: played.sum(each => Int(each.league_points)),
    points_for: played.sum(each => i128(each.points_for)),
    points_against: played.sum(each => i128(each.points_against)),
    steals: played.sum(each => i128(each.steals)),
    forces: played.sum(each => i128(each.forces)),
    hammer_percent: percent(
      played.sum(each => i128(each.conversions)),
      played.sum(each => i128(each.hammer_ends)),
    ),
  }
}

// Rounds to the nearest whole percent, with halves going up.
fn percent(part: i128, whole: i128) -> i128? {
  if whole == 0 { none } else { (200 * part + whole) / (2 * whole) }
}
