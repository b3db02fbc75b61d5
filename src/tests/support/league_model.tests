// A plain model of the standings. It works from the printed sheets, as the volunteer did by hand,
// and calls none of the real code. It knows only untitled games, and names that are one ASCII word.

// A team's row on a sheet, where `team` is its name all in capitals.
// A cell is such as "2*", "0" or "X".
data SheetRow { team: Text, name: Text, cells: List<Text>, total: Int, has_forfeited: Bool }

data Played { us: SheetRow, them: SheetRow }

fn read_row(sheet: Str, line: Int) -> SheetRow {
  parts = sheet.lines()[line].split('|').list()
  name = parts[0].trim()
  SheetRow {
    team: name.upper_ascii(),
    name,
    cells: parts[1].words().map(cell => copy cell),
    total: parts[2].trim().to_int() else panic("a row ends with its total"),
    has_forfeited: sheet.ends_with("\n{name} forfeited\n"),
  }
}

fn Played.points(self) -> Int {
  if @us.has_forfeited { return 0 }
  if @them.has_forfeited { return 2 }
  1 + (@us.total - @them.total).sign()
}

fn points_among(all: [Played], team: Str, group: [Text]) -> Int {
  all.filter(game => game.us.team == team and group.has(game.them.team)).sum(game => game.points())
}

// Follows one team into ever smaller groups, where the real code ranks all of the teams in rounds.
fn count_ahead(all: [Played], team: Str, group: [Text]) -> Int {
  own = points_among(all, team, group)
  level = group.filter(other => points_among(all, other, group) == own)
  if level.size == group.size { return 0 }
  group.count(other => points_among(all, other, group) > own) + count_ahead(all, team, level)
}

// Narrows down the spellings a rule at a time, where the real code keeps the best so far.
fn spelling(all: [Played], team: Str) -> Text {
  typed = all.filter(game => game.us.team == team).map(game => copy game.us.name)
  most = typed.map(name => typed.count(other => other == name)).max()
  commonest = typed.filter(name => typed.count(other => other == name) == most).sorted()
  commonest.first_where(name => name != name.lower_ascii()) else commonest[0]
}

// Tries each percent in turn, where the real code divides.
fn share(part: Int, whole: Int) -> Text {
  if whole == 0 { return "-" }
  var best = 0
  for percent in 1..=100 {
    if (percent * whole - 100 * part).abs() <= (best * whole - 100 * part).abs() { best = percent }
  }

  "{best}%"
}

fn figures(games: [Played]) -> List<Text> {
  var steals = 0, forces = 0, chances = 0, taken = 0
  for game in games {
    for end, ours in game.us.cells {
      theirs = game.them.cells[end]
      if theirs == "0*" and ours != "0" { steals += 1 }
      if theirs == "1*" { forces += 1 }
      if ours.ends_with("*") and (ours != "0*" or theirs != "0") { chances += 1 }
      if ours.ends_with("*") and ours != "0*" and ours != "1*" { taken += 1 }
    }
  }

  numbers = [
    games.size,
    games.count(game => game.points() == 2),
    games.count(game => game.points() == 0),
    games.count(game => game.points() == 1),
    games.sum(game => game.points()),
    games.sum(game => game.us.total),
    games.sum(game => game.them.total),
    steals,
    forces,
  ]
  numbers.map(number => "{number}") + [share(taken, chances)]
}

pub fn table_from(sheets: [Text]) -> Text {
  var all = List<Played>(), teams = List<Text>()
  for sheet in sheets {
    for (us, them) in [(2, 3), (3, 2)] {
      all.push(Played { us: read_row(sheet, us), them: read_row(sheet, them) })
      teams.push_unique(read_row(sheet, us).team)
    }
  }

  var rows: List<List<Text>> = [
    "Rank Team GP W L T Pts PF PA Steals Forces Hammer".words().map(word => copy word),
  ]
  listed = teams.map(team => (1 + count_ahead(all, team, teams), spelling(all, team), copy team))
  for (rank, name, team) in listed.sorted() {
    rows.push(["{rank}", name] + figures(all.filter(game => game.us.team == team)))
  }

  lay_out(rows)
}

// Builds the table a column at a time, where the real code builds it a line at a time.
fn lay_out(rows: [List<Text>]) -> Text {
  var lines: List<Text> = List.filled(rows.size, "")
  for column in 0..rows[0].size {
    widest = rows.map(row => row[column].size).max() else 0
    for i, row in rows {
      padding = " ".repeat(widest - row[column].size)
      if column > 0 { lines[i].add("  ") }
      lines[i].add(if column == 1 { row[column] + padding } else { padding + row[column] })
    }
  }

  lines.insert(1, "-".repeat(lines[0].size))
  lines.map(line => "{line}\n").join("")
}
