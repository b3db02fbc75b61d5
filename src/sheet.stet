// Lays out a game as a score sheet, in plain text.
import printf
import unicode
import ./display { name_label }
import ./game { Game }
import ./linescore { Mark, Side }

// One line of the table, before it's padded. It has a cell for each end.
data Row { label: Text, cells: List<Text>, total: Text }

// An end's column has room for two spaces, its number and the hammer's mark.
spec fn column_width(index: Int) -> Int { signed_decimal(index + 1).size + 3 }

spec fn right_aligned(text: [u8], size: Int) -> [u8] { repeated_byte(' ', size - text.size) + text }

spec fn columns(cells: [[u8]]) -> [u8] {
  last = cells.last() else return []
  columns(cells[..cells.size - 1]) + right_aligned(last, column_width(cells.size - 1))
}

spec fn end_numbers(count: Int) -> [[u8]] {
  range_list(0, count).map(index => signed_decimal(index + 1) + [' '])
}

spec fn table_line(label: [u8], cells: [[u8]], total: [u8], total_width: Int) -> [u8] {
  label + " |".bytes + columns(cells) + " | ".bytes + right_aligned(total, total_width)
}

pub fn render(game: Game) -> Text {
  // A sheet is its title, if it has one, then the lines of its table, and then who forfeited.
  spec above = if game.title is some(title) {
    printf.replace_control_chars(title).bytes + ['\n']
  } else {
    []
  }

  spec below = if game.forfeited_by is some(side) {
    name_label(game.name(side)).bytes + " forfeited\n".bytes
  } else {
    []
  }

  claim result.bytes == above + table_lines(game).join("\n").bytes + ['\n'] + below

  title_line = game.title.map(title => printf.replace_control_chars(title) + "\n") else ""
  forfeit_line = game.forfeited_by.map(side => name_label(game.name(side)) + " forfeited\n") else ""
  title_line + table_lines(game).join("\n") + "\n" + forfeit_line
}

fn table_lines(game: Game) -> List<Text> {
  spec top_name = name_label(game.top_name)
  spec bottom_name = name_label(game.bottom_name)
  spec name_size = max(width("End"), max(width(top_name), width(bottom_name)))
  spec top_total = signed_decimal(game.score.total(:top))
  spec bottom_total = signed_decimal(game.score.total(:bottom))
  spec total_size = max(5, max(top_total.size, bottom_total.size))
  claim result.size == 5

  // The heading numbers the ends from 1, with none left out or repeated.
  claim result[0].bytes == table_line(
    unicode.pad_end("End", name_size),
    end_numbers(game.score.played.size + game.score.unplayed),
    "Total",
    total_size,
  )

  // Each team's line has its own name, cells and total, in the same columns as the heading's.
  claim result[2].bytes == table_line(
    unicode.pad_end(top_name, name_size),
    team_cells(game, :top),
    top_total,
    total_size,
  )
  claim result[3].bytes == table_line(
    unicode.pad_end(bottom_name, name_size),
    team_cells(game, :bottom),
    bottom_total,
    total_size,
  )

  heading = heading_row(game.score.played.size + game.score.unplayed)
  top = team_row(game, :top)
  bottom = team_row(game, :bottom)
  label_width = max(width(heading.label), max(width(top.label), width(bottom.label)))
  total_width = max(heading.total.size, max(top.total.size, bottom.total.size))

  heading_line = lay_out(heading, heading, label_width, total_width)
  [
    heading_line,
    rule_under(heading_line),
    lay_out(top, heading, label_width, total_width),
    lay_out(bottom, heading, label_width, total_width),
    if game.score.unplayed > 0 { "* hammer   X not played" } else { "* hammer" },
  ]
}

// Each number is followed by a space, which stands over the place for the hammer's mark.
fn heading_row(ends: Int) -> Row {
  require ends >= 0
  claim result.label == "End" and result.total == "Total"
  claim result.cells == end_numbers(ends)
  claim every cell in result.cells { cell.bytes.char_count() == cell.size }

  Row { label: "End", cells: List.filled_by(ends, index => "{index + 1} "), total: "Total" }
}

fn team_row(game: Game, side: Side) -> Row {
  Row {
    label: name_label(game.name(side)),
    cells: team_cells(game, side),
    total: "{game.score.total(side)}",
  }
}

fn team_cells(game: Game, side: Side) -> List<Text> {
  spec marks = game.score.row(side)
  claim result.size == marks.size

  // An end that wasn't played shows an X and no hammer, and no other end shows an X.
  claim every i, mark in marks { (result[i] == "X ") == (mark is :unplayed) }

  // An end that was played shows the team's points, and a star if it held the hammer.
  claim every i, mark in marks {
    if mark is :points(points) {
      has_hammer = game.hammers()[i] == side
      result[i].bytes == [u8('0' + points), if has_hammer { '*' } else { ' ' }]
    }
  }

  claim every cell in result { cell.size == 2 and cell.bytes.char_count() == 2 }

  holders = game.hammers()
  var cells = List<Text>()
  for index, end in game.score.played {
    cells.push(played_cell(end.points(side), has_hammer: holders[index] == side))
  }

  cells + List.filled(game.score.unplayed, "X ")
}

fn played_cell(points: linescore.Points, has_hammer: Bool) -> Text {
  if has_hammer { "{points}*" } else { "{points} " }
}

// The heading sets the width of each end's column.
fn lay_out(row: Row, heading: Row, label_width: Int, total_width: Int) -> Text {
  proved require heading.cells == end_numbers(row.cells.size)
  proved require every cell in row.cells { cell.bytes.char_count() == cell.size }
  proved require row.total.bytes.char_count() == row.total.size
  claim result.bytes
    == table_line(unicode.pad_end(row.label, label_width), row.cells, row.total, total_width)

  var line = unicode.pad_end(row.label, label_width) + " |"
  spec start = line.bytes
  for index, cell in row.cells {
    invariant line.bytes == start + columns(row.cells[..index])

    line.add(cell.pad_start(heading.cells[index].size + 2))
  }

  line + " | " + row.total.pad_start(total_width)
}

fn rule_under(heading_line: Str) -> Text {
  heading_line.split('|').map(part => "-".repeat(part.size)).join("+")
}

fn width(text: Str) -> Int { unicode.display_width(text) }

// However many ends there are, a team's columns are as wide as the heading's, and each cell ends
// just where its own end's number does, with a space before them both.
pub proof fn each_cell_is_under_its_number(cells: [[u8]], index: Int) {
  require 0 <= index < cells.size, every cell in cells { cell.size == 2 }

  spec heading = columns(end_numbers(cells.size))
  spec row = columns(cells)
  spec edge = columns(end_numbers(index + 1)).size
  claim heading.size == row.size and edge <= row.size
  claim heading[..edge].ends_with([' '] + signed_decimal(index + 1) + [' '])
  claim row[..edge].ends_with([' '] + cells[index])

  same_size(cells)
  same_size(cells[..index + 1])
  begins_with(cells, index + 1)
  begins_with(end_numbers(cells.size), index + 1)
  prove end_numbers(cells.size)[..index + 1] == end_numbers(index + 1)
}

proof fn same_size(cells: [[u8]]) {
  require every cell in cells { cell.size == 2 }
  claim columns(cells).size == columns(end_numbers(cells.size)).size

  if cells.size > 0 { same_size(cells[..cells.size - 1]) }
}

proof fn begins_with(cells: [[u8]], count: Int) {
  require 0 <= count <= cells.size
  claim columns(cells[..count]).is_prefix_of(columns(cells))

  if count < cells.size { begins_with(cells[..cells.size - 1], count) }
}
