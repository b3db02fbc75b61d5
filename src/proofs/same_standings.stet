// Proves that a league's table stays the same when its games are retyped in other ways.
part of standings

// The table is the same whatever order the games were typed in.
pub proof fn order_of_games_is_ignored(a: [Game], b: [Game]) {
  require is_permutation(a, b)
  claim rows(a) == rows(b)

  permutation_map(a, b, game => Appearance.new(game, :top))
  permutation_map(a, b, game => Appearance.new(game, :bottom))
  rows_alike(a, b)
}

// It's also the same if any of the games have their two teams the other way round.
pub proof fn order_of_teams_is_ignored(a: [Game], b: [Game]) {
  require a.size == b.size,
    every i in 0..a.size { a[i] == b[i] or appearance.is_swapped(a[i], b[i]) }
  claim rows(a) == rows(b)

  prove every i in 0..a.size {
    if a[i] != b[i] {
      appearances_on(:top, a)[i] == appearances_on(:bottom, b)[i]
        and appearances_on(:bottom, a)[i] == appearances_on(:top, b)[i]
    }
  } by {
    appearance.side_is_ignored(a[i], b[i], :top)
    appearance.side_is_ignored(a[i], b[i], :bottom)
  }

  swaps_keep_items(
    appearances_on(:top, a),
    appearances_on(:bottom, a),
    appearances_on(:top, b),
    appearances_on(:bottom, b),
  )
  swaps_keep_items(
    a.map(game => game.name(:top)),
    a.map(game => game.name(:bottom)),
    b.map(game => game.name(:top)),
    b.map(game => game.name(:bottom)),
  )
  rows_alike(a, b)
}

spec fn is_same_but_for_name(a: Row, b: Row) -> Bool { a == Row { ..b, name: a.name } }

// However its name is spelled in each game, each team keeps its figures and its rank.
pub proof fn spelling_is_ignored(a: [Game], b: [Game]) {
  require a.size == b.size, every i in 0..a.size { appearance.is_respelled(a[i], b[i]) }
  claim rows(a).size == rows(b).size and every row in rows(a) {
    any other in rows(b) { is_same_but_for_name(row, other) }
  }

  prove every i in 0..a.size {
    appearances_on(:top, a)[i] == appearances_on(:top, b)[i]
      and appearances_on(:bottom, a)[i] == appearances_on(:bottom, b)[i]
  } by {
    appearance.spelling_is_ignored(a[i], b[i], :top)
    appearance.spelling_is_ignored(a[i], b[i], :bottom)
  }

  prove appearances_on(:top, a) == appearances_on(:top, b)
    and appearances_on(:bottom, a) == appearances_on(:bottom, b)
  prove appearances_in(a) == appearances_in(b)

  every_team_has_a_name(a)
  every_team_has_a_name(b)
  spec appearances = appearances_in(a).sorted()
  spec a_names = team_name.usual_spellings(names_in(a))
  spec b_names = team_name.usual_spellings(names_in(b))
  names_are_only_labels(appearances, a_names, b_names)
  prove is_permutation(rows(a), team_rows(appearances, a_names))
  prove is_permutation(rows(b), team_rows(appearances, b_names))
  reordered_rows_match(
    team_rows(appearances, a_names),
    team_rows(appearances, b_names),
    rows(a),
    rows(b),
  )
}

proof fn swaps_keep_items<T: Equal + Copy>(a: [T], b: [T], c: [T], d: [T]) {
  require a.size == b.size, a.size == c.size, a.size == d.size
  require every i in 0..a.size { (a[i], b[i]) == (c[i], d[i]) or (a[i], b[i]) == (d[i], c[i]) }
  claim every x: T {
    a.count_of(x) + b.count_of(x) == c.count_of(x) + d.count_of(x)
  }

  claim is_permutation(a + b, c + d)

  if a.size > 0 { swaps_keep_items(a[1..], b[1..], c[1..], d[1..]) }
}

proof fn sort_alike(a: [Appearance], b: [Appearance]) {
  require is_permutation(a, b), a.size <= Size.max_items(), b.size <= Size.max_items()
  claim a.sorted() == b.sorted()
}

proof fn names_are_only_labels(appearances: [Appearance], a: Map<Text, Text>, b: Map<Text, Text>) {
  require appearances.size <= Size.max_items(), has_every_opponent(appearances)
  require every each in appearances { a.has(each.team_key) and b.has(each.team_key) }
  claim team_rows(appearances, a).size == team_rows(appearances, b).size
  claim every i, row in team_rows(appearances, a) {
    is_same_but_for_name(row, team_rows(appearances, b)[i])
  }
}

proof fn rows_alike(a: [Game], b: [Game]) {
  require is_permutation(appearances_in(a), appearances_in(b))
  require is_permutation(names_in(a), names_in(b))
  claim rows(a) == rows(b)

  spec appearances = appearances_in(a).sorted()
  spec a_names = team_name.usual_spellings(names_in(a))
  spec b_names = team_name.usual_spellings(names_in(b))
  sort_alike(appearances_in(a), appearances_in(b))
  every_team_has_a_name(a)
  every_team_has_a_name(b)
  names_are_only_labels(appearances, a_names, b_names)
  spec a_rows = team_rows(appearances, a_names)
  spec b_rows = team_rows(appearances, b_names)
  prove every i in 0..a_rows.size { a_rows[i].name == b_rows[i].name } by {
    team_name.order_is_ignored(
      names_in(a),
      names_in(b),
      a_rows[i].team_key,
      a_rows[i].name,
      b_rows[i].name,
    )
  }

  prove a_rows == b_rows
}

proof fn reordered_rows_match(a: [Row], b: [Row], a_listed: [Row], b_listed: [Row]) {
  require a.size == b.size, every i, row in a { is_same_but_for_name(row, b[i]) }
  require is_permutation(a_listed, a), is_permutation(b_listed, b)
  claim every row in a_listed {
    any other in b_listed { is_same_but_for_name(row, other) }
  }
}
