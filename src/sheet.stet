// Lays out a game as a score sheet, in plain text.
import printf
import unicode
import ./game { Game }
import ./hammer
import ./linescore { Mark, Side }

// One line of the table, before it's padded. It has a cell for each end.
data Row { label: Text, cells: List<Text>, total: Text }

pub fn render(game: Game) -> Text {
  heading = heading_row(game.score.played.size + game.score.unplayed)
  top = team_row(game, :top)
  bottom = team_row(game, :bottom)
  label_width = max(width(heading.label), max(width(top.label), width(bottom.label)))
  total_width = max(heading.total.size, max(top.total.size, bottom.total.size))

  heading_line = lay_out(heading, heading, label_width, total_width)
  lines = [
    heading_line,
    rule_under(heading_line),
    lay_out(top, heading, label_width, total_width),
    lay_out(bottom, heading, label_width, total_width),
    if game.score.unplayed > 0 { "* hammer   X not played" } else { "* hammer" },
  ]

  title_line = game.title.map(title => printf.replace_control_chars(title) + "\n") else ""
  title_line + lines.join("\n") + "\n"
}

// Each number is followed by a space, which stands over the place for the hammer's mark.
fn heading_row(ends: Int) -> Row {
  Row { label: "End", cells: List.filled_by(ends, index => "{index + 1} "), total: "Total" }
}

fn team_row(game: Game, side: Side) -> Row {
  Row {
    label: printf.replace_control_chars(game.name(side)),
    cells: team_cells(game, side),
    total: "{game.score.total(side)}",
  }
}

fn team_cells(game: Game, side: Side) -> List<Text> {
  spec marks = game.score.row(side)
  claim result.size == marks.size

  // An end that wasn't played shows an X and no hammer, and no other end shows an X.
  claim every i, mark in marks { (result[i] == "X ") == (mark is :unplayed) }

  // An end that was played shows the team's points, and a star if it held the hammer.
  claim every i, mark in marks {
    if mark is :points(points) {
      has_hammer = hammer.holders(game.first_hammer, game.score.played)[i] == side
      result[i].bytes == [u8('0' + points), if has_hammer { '*' } else { ' ' }]
    }
  }

  holders = hammer.holders(game.first_hammer, game.score.played)
  var cells = List<Text>()
  for index, end in game.score.played {
    cells.push(played_cell(end.points(side), has_hammer: holders[index] == side))
  }

  cells + List.filled(game.score.unplayed, "X ")
}

fn played_cell(points: linescore.Points, has_hammer: Bool) -> Text {
  if has_hammer { "{points}*" } else { "{points} " }
}

// The heading sets the width of each end's column.
fn lay_out(row: Row, heading: Row, label_width: Int, total_width: Int) -> Text {
  var line = unicode.pad_end(row.label, label_width) + " |"
  for index, cell in row.cells { line.add(cell.pad_start(heading.cells[index].size + 2)) }
  line + " | " + row.total.pad_start(total_width)
}

fn rule_under(heading_line: Str) -> Text {
  heading_line.split('|').map(part => "-".repeat(part.size)).join("+")
}

fn width(text: Str) -> Int { unicode.display_width(text) }
