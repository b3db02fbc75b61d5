// The lemmas that the standings' claims need.
part of standings

proof fn points_come_from_wins_and_ties(played: [Appearance]) {
  claim played.sum(each => each.league_points)
    == 2 * played.count(each => each.league_points == 2)
      + played.count(each => each.league_points == 1)

  if played.size > 0 { points_come_from_wins_and_ties(played[..played.size - 1]) }
}

proof fn sums_ignore_order(row: Row, a: [Appearance], b: [Appearance]) {
  require is_permutation(a, b), is_sum_of(row, of_team(a, row.team))
  claim is_sum_of(row, of_team(b, row.team))

  permutation_filter(a, b, each => each.team == row.team)
}

proof fn table_ignores_order(
  listed: [Row],
  appearances: [Appearance],
  relisted: [Row],
  reordered: [Appearance],
) {
  require is_table_of(listed, appearances)
  require is_permutation(listed, relisted), is_permutation(appearances, reordered)
  claim is_table_of(relisted, reordered)

  prove every row in listed { is_sum_of(row, of_team(reordered, row.team)) } by {
    sums_ignore_order(row, appearances, reordered)
  }
}

proof fn columns_add_up(listed: [Row], appearances: [Appearance]) {
  decreases listed.size
  require is_table_of(listed, appearances)
  claim listed.sum(row => row.games) == appearances.size
  claim listed.sum(row => row.wins) == appearances.count(each => each.league_points == 2)
  claim listed.sum(row => row.losses) == appearances.count(each => each.league_points == 0)
  claim listed.sum(row => row.points_for) == appearances.sum(each => each.points_for)
  claim listed.sum(row => row.points_against) == appearances.sum(each => each.points_against)

  if listed.last() is some(last) {
    earlier = listed[..listed.size - 1]
    others = appearances.filter(each => each.team != last.team)
    permutation_partition(
      appearances,
      each => each.team == last.team,
      each => each.team != last.team,
    )
    without_last_row(listed, appearances)
    columns_add_up(earlier, others)
  } else {
    prove appearances.first() is none
  }
}

proof fn without_last_row(listed: [Row], appearances: [Appearance]) {
  require listed.size > 0, is_table_of(listed, appearances)

  spec earlier = listed[..listed.size - 1]
  spec others = appearances.filter(each => each.team != listed[listed.size - 1].team)
  claim is_table_of(earlier, others)

  prove every row in earlier { of_team(others, row.team) == of_team(appearances, row.team) } by {
    other_teams_stay(appearances, listed[listed.size - 1].team, row.team)
  }
}

proof fn other_teams_stay(appearances: [Appearance], removed: [u8], team: [u8]) {
  require team != removed
  claim of_team(appearances.filter(each => each.team != removed), team)
    == of_team(appearances, team)
}

proof fn swaps_keep_items<T: Equal + Copy>(a: [T], b: [T], c: [T], d: [T]) {
  require a.size == b.size, a.size == c.size, a.size == d.size
  require every i in 0..a.size { (a[i], b[i]) == (c[i], d[i]) or (a[i], b[i]) == (d[i], c[i]) }
  claim every x: T {
    a.count_of(x) + b.count_of(x) == c.count_of(x) + d.count_of(x)
  }

  claim is_permutation(a + b, c + d)

  if a.size > 0 { swaps_keep_items(a[1..], b[1..], c[1..], d[1..]) }
}

proof fn sort_alike(a: [Appearance], b: [Appearance]) {
  require is_permutation(a, b), a.size <= Size.max_items(), b.size <= Size.max_items()
  claim a.sorted() == b.sorted()
}

proof fn every_team_has_a_name(games: [Game]) {
  claim every each in appearances_in(games) {
    team_name.usual_spellings(names_in(games)).has(each.team)
  }
}

proof fn names_are_only_labels(appearances: [Appearance], a: Map<Text, Text>, b: Map<Text, Text>) {
  require appearances.size <= Size.max_items(), has_every_opponent(appearances)
  require every each in appearances { a.has(each.team) and b.has(each.team) }
  claim team_rows(appearances, a).size == team_rows(appearances, b).size
  claim every i, row in team_rows(appearances, a) {
    is_same_but_for_name(row, team_rows(appearances, b)[i])
  }
}

proof fn rows_alike(a: [Game], b: [Game]) {
  require is_permutation(appearances_in(a), appearances_in(b))
  require is_permutation(names_in(a), names_in(b))
  claim rows(a) == rows(b)

  spec appearances = appearances_in(a).sorted()
  spec a_names = team_name.usual_spellings(names_in(a))
  spec b_names = team_name.usual_spellings(names_in(b))
  sort_alike(appearances_in(a), appearances_in(b))
  every_team_has_a_name(a)
  every_team_has_a_name(b)
  names_are_only_labels(appearances, a_names, b_names)
  spec a_rows = team_rows(appearances, a_names)
  spec b_rows = team_rows(appearances, b_names)
  prove every i in 0..a_rows.size { a_rows[i].name == b_rows[i].name } by {
    team_name.order_is_ignored(
      names_in(a),
      names_in(b),
      a_rows[i].team,
      a_rows[i].name,
      b_rows[i].name,
    )
  }

  prove a_rows == b_rows
}

proof fn reordered_rows_match(a: [Row], b: [Row], a_listed: [Row], b_listed: [Row]) {
  require a.size == b.size, every i, row in a { is_same_but_for_name(row, b[i]) }
  require is_permutation(a_listed, a), is_permutation(b_listed, b)
  claim every row in a_listed {
    any other in b_listed { is_same_but_for_name(row, other) }
  }
}
