// Adds up a league's games into a row for each team, and puts the rows in order.
import ./appearance { Appearance }
import ./game { Game }
import ./linescore { Side }
import ./ranking { Meeting }
import ./team_name

part proofs/standings, proofs/same_standings

// There's no limit on games or ends, so the sums over both are kept in a type that can't overflow.
pub data Row {
  rank: Int,
  team_key: Text,  // All of the team's spellings share this.
  name: Text,      // This is the spelling to show.
  games: Size,
  wins: Size,
  losses: Size,
  ties: Size,
  league_points: Int,
  points_for: i128,
  points_against: i128,
  steals: i128,
  forces: i128,
  hammer_percent: i128?,
}

pub fn rows(games: [Game]) -> List<Row> {
  claim is_table_of(result, appearances_in(games))
  claim every row in result { team_name.is_usual(row.name, row.team_key, names_in(games)) }
  claim ranks_follow_league_points(result)
  claim every i in 1..result.size {
    (result[i - 1].rank, result[i - 1].name) <= (result[i].rank, result[i].name)
  }

  // Every win is somebody's loss, and every point was scored against somebody.
  claim result.sum(row => row.games) == 2 * games.size
  claim result.sum(row => row.wins) == result.sum(row => row.losses)
  claim result.sum(row => row.points_for) == result.sum(row => row.points_against)

  // Sorting first means that nothing after it can depend on the order that things were typed in.
  appearances = appearances_in(games).sorted()
  names = team_name.usual_spellings(names_in(games))
  proof every_team_has_a_name(games)
  listed = team_rows(appearances, names).sorted_by(row => (row.rank, row.name[..]))
  proof table_ignores_order(
    team_rows(appearances, names),
    appearances,
    listed,
    appearances_in(games),
  )
  proof columns_add_up(listed, appearances_in(games))
  listed
}

fn names_in(games: [Game]) -> List<Str> {
  claim result == games.map(game => game.name(:top)) + games.map(game => game.name(:bottom))

  games.map(game => game.name(:top)) + games.map(game => game.name(:bottom))
}

fn appearances_in(games: [Game]) -> List<Appearance> {
  // Each game is there once for each of its teams.
  claim result
    == games.map(game => Appearance.new(game, :top))
      + games.map(game => Appearance.new(game, :bottom))

  // Folding a name could run out of memory, so the lemmas need to be told that it didn't.
  claim appearances_on(:top, games) returns _ and appearances_on(:bottom, games) returns _
  claim every game in games {
    Appearance.new(game, :top) returns _ and Appearance.new(game, :bottom) returns _
  }

  claim has_every_opponent(result)
  claim result.sum(each => each.points_for) == result.sum(each => each.points_against)
  claim result.count(each => each.league_points == 2)
    == result.count(each => each.league_points == 0)

  tops = appearances_on(:top, games)
  bottoms = appearances_on(:bottom, games)
  proof opposites_balance(tops, bottoms)
  tops + bottoms
}

fn appearances_on(side: Side, games: [Game]) -> List<Appearance> {
  games.map(game => Appearance.new(game, side))
}

fn team_rows(appearances: [Appearance], names: Map<Text, Text>) -> List<Row> {
  proved require has_every_opponent(appearances)
  proved require every each in appearances { names.has(each.team_key) }
  claim is_table_of(result, appearances)
  claim every row in result { names.get(row.team_key) == row.name }
  claim ranks_follow_league_points(result)

  teams = appearances.group_by(each => each.team_key).entry_list()
  positions = Map.of_pairs(List.filled_by(teams.size, i => (teams[i].key, i)))
  prove every team in teams { positions.has(team.key) }
  prove every _, position in positions { 0 <= position < teams.size }
  prove every each in appearances { positions.has(each.opponent_key) }
  prove every team in teams { team.value == of_team(appearances, team.key) }
  prove every team in teams {
    every each in team.value { positions.has(each.opponent_key) }
  }

  ranks = ranking.ranks(teams.map(team => meetings(team.value, positions)))
  List.filled_by(
    teams.size,
    i => add_up(ranks[i], teams[i].key, names[teams[i].key], teams[i].value),
  )
}

fn meetings(played: [Appearance], positions: Map<Text, Int>) -> List<Meeting> {
  proved require every each in played {
    positions.get(each.opponent_key) is some(position) and 0 <= position <= Size.max_items()
  }

  claim result.size == played.size
  claim every i, meeting in result {
    positions.get(played[i].opponent_key) == meeting.opponent_position
  }

  claim ranking.all_league_points(result) == played.sum(each => each.league_points)

  played.map(each => Meeting {
    opponent_position: positions[each.opponent_key],
    league_points: each.league_points,
  })
}

fn add_up(rank: Int, team_key: Str, name: Str, played: [Appearance]) -> Row {
  claim result.rank == rank and result.team_key == team_key and result.name == name
  claim result.league_points == played.sum(each => each.league_points)
  claim is_sum_of(result, played)

  proof league_points_come_from_wins_and_ties(played)
  Row {
    rank,
    team_key,
    name,
    games: played.size,
    wins: played.count(each => each.league_points == appearance.win),
    losses: played.count(each => each.league_points == appearance.loss),
    ties: played.count(each => each.league_points == appearance.tie),
    league_points: played.sum(each => Int(each.league_points)),
    points_for: played.sum(each => i128(each.points_for)),
    points_against: played.sum(each => i128(each.points_against)),
    steals: played.sum(each => i128(each.steals)),
    forces: played.sum(each => i128(each.forces)),
    hammer_percent: percent(
      played.sum(each => i128(each.conversions)),
      played.sum(each => i128(each.hammer_ends)),
    ),
  }
}

// Rounds to the nearest whole percent, with halves going up.
fn percent(part: i128, whole: i128) -> i128? {
  proved require 0 <= part <= 1 << 112, 0 <= whole <= 1 << 112  // No sum of Sizes is larger.
  claim is_share(result, part, whole)

  if whole == 0 { none } else { (200 * part + whole) / (2 * whole) }
}

// The rest of this file defines the terms of the claims above.

spec fn of_team(appearances: [Appearance], team_key: [u8]) -> [Appearance] {
  appearances.filter(each => each.team_key == team_key)
}

// Whether a percentage is less than half a percent too low, and at most half a percent too high.
spec fn is_share(share: i128?, part: Int, whole: Int) -> Bool {
  if share is some(rounded) {
    (2 * rounded - 1) * whole <= 200 * part < (2 * rounded + 1) * whole
  } else {
    whole == 0
  }
}

spec fn is_sum_of(row: Row, played: [Appearance]) -> Bool {
  row.games == played.size
    and row.wins == played.count(each => each.league_points == 2)
    and row.losses == played.count(each => each.league_points == 0)
    and row.ties == played.count(each => each.league_points == 1)
    and row.league_points == 2 * row.wins + row.ties
    and row.points_for == played.sum(each => each.points_for)
    and row.points_against == played.sum(each => each.points_against)
    and row.steals == played.sum(each => each.steals)
    and row.forces == played.sum(each => each.forces)
    and is_share(
      row.hammer_percent,
      played.sum(each => each.conversions),
      played.sum(each => each.hammer_ends),
    )
}

// Each team has just one row, which adds up all of its own appearances and no others.
spec fn is_table_of(listed: [Row], appearances: [Appearance]) -> Bool {
  listed.all_distinct(row => row.team_key)
    and (every each in appearances {
      any row in listed { row.team_key == each.team_key }
    })
    and every row in listed {
      row.games > 0 and is_sum_of(row, of_team(appearances, row.team_key))
    }
}

spec fn ranks_follow_league_points(listed: [Row]) -> Bool {
  every a in listed {
    every b in listed {
      if a.league_points > b.league_points { a.rank < b.rank }
    }
  }
}

spec fn has_every_opponent(appearances: [Appearance]) -> Bool {
  every each in appearances {
    any other in appearances { other.team_key == each.opponent_key }
  }
}
