// The lemmas that the claims in standings.stet need.
part of standings

spec fn are_opposite(a: Appearance, b: Appearance) -> Bool {
  a.team_key == b.opponent_key
    and a.opponent_key == b.team_key
    and a.league_points + b.league_points == 2
    and a.points_for == b.points_against
    and a.points_against == b.points_for
}

proof fn opposites_balance(tops: [Appearance], bottoms: [Appearance]) {
  require tops.size == bottoms.size, every i in 0..tops.size { are_opposite(tops[i], bottoms[i]) }

  spec both = tops + bottoms
  claim has_every_opponent(both)
  claim both.sum(each => each.points_for) == both.sum(each => each.points_against)
  claim both.count(each => each.league_points == 2) == both.count(each => each.league_points == 0)
}

proof fn league_points_come_from_wins_and_ties(played: [Appearance]) {
  claim played.sum(each => each.league_points)
    == 2 * played.count(each => each.league_points == 2)
      + played.count(each => each.league_points == 1)

  if played.size > 0 {
    league_points_come_from_wins_and_ties(played[..played.size - 1])
  }
}

proof fn sums_ignore_order(row: Row, a: [Appearance], b: [Appearance]) {
  require is_permutation(a, b), is_sum_of(row, of_team(a, row.team_key))
  claim is_sum_of(row, of_team(b, row.team_key))

  permutation_filter(a, b, each => each.team_key == row.team_key)
}

proof fn table_ignores_order(
  listed: [Row],
  appearances: [Appearance],
  relisted: [Row],
  reordered: [Appearance],
) {
  require is_table_of(listed, appearances)
  require is_permutation(listed, relisted), is_permutation(appearances, reordered)
  claim is_table_of(relisted, reordered)

  prove every row in listed { is_sum_of(row, of_team(reordered, row.team_key)) } by {
    sums_ignore_order(row, appearances, reordered)
  }
}

proof fn columns_add_up(listed: [Row], appearances: [Appearance]) {
  decreases listed.size
  require is_table_of(listed, appearances)
  claim listed.sum(row => row.games) == appearances.size
  claim listed.sum(row => row.wins) == appearances.count(each => each.league_points == 2)
  claim listed.sum(row => row.losses) == appearances.count(each => each.league_points == 0)
  claim listed.sum(row => row.points_for) == appearances.sum(each => each.points_for)
  claim listed.sum(row => row.points_against) == appearances.sum(each => each.points_against)

  if listed.last() is some(last) {
    earlier = listed[..listed.size - 1]
    others = appearances.filter(each => each.team_key != last.team_key)
    permutation_partition(
      appearances,
      each => each.team_key == last.team_key,
      each => each.team_key != last.team_key,
    )
    without_last_row(listed, appearances)
    columns_add_up(earlier, others)
  } else {
    prove appearances.first() is none
  }
}

proof fn without_last_row(listed: [Row], appearances: [Appearance]) {
  require listed.size > 0, is_table_of(listed, appearances)

  spec earlier = listed[..listed.size - 1]
  spec others = appearances.filter(each => each.team_key != listed[listed.size - 1].team_key)
  claim is_table_of(earlier, others)

  prove every row in earlier {
    of_team(others, row.team_key) == of_team(appearances, row.team_key)
  } by {
    other_teams_stay(appearances, listed[listed.size - 1].team_key, row.team_key)
  }
}

proof fn other_teams_stay(appearances: [Appearance], removed: [u8], team_key: [u8]) {
  require team_key != removed
  claim of_team(appearances.filter(each => each.team_key != removed), team_key)
    == of_team(appearances, team_key)
}

proof fn every_team_has_a_name(games: [Game]) {
  claim every each in appearances_in(games) {
    team_name.usual_spellings(names_in(games)).has(each.team_key)
  }
}
