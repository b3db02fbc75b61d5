// Lays out a league's standings as a table, in plain text.
import unicode
import ./display
import ./standings { Row }

const headings: List<Text> = [
  "Rank", "Team", "GP", "W", "L", "T", "Pts", "PF", "PA", "Steals", "Forces", "Hammer",
]

const team_column = 1

// unicode.format_table would drop the marks that keep the figures after a right-to-left name in
// order.
pub fn render(rows: [Row]) -> Text {
  body = rows.map(row => cells(row))
  widths = List.filled_by(headings.size, column => column_width(body, column))
  heading_line = lay_out(headings, widths)
  lines: List<Text> = [heading_line, "-".repeat(heading_line.size)]
  (lines + body.map(line => lay_out(line, widths))).join("\n") + "\n"
}

fn cells(row: Row) -> List<Text> {
  claim result.size == headings.size

  [
    "{row.rank}",
    display.name_label(row.name),
    "{row.games}",
    "{row.wins}",
    "{row.losses}",
    "{row.ties}",
    "{row.league_points}",
    "{row.points_for}",
    "{row.points_against}",
    "{row.steals}",
    "{row.forces}",
    row.hammer_percent.map(percent => "{percent}%") else "-",
  ]
}

fn column_width(body: [List<Text>], column: Int) -> Int {
  require 0 <= column < headings.size
  proved require every line in body { line.size == headings.size }

  var widest = headings[column].size
  for line in body { widest = max(widest, unicode.display_width(line[column])) }
  widest
}

fn lay_out(line: [Text], widths: [Int]) -> Text {
  require line.size == widths.size

  List
    .filled_by(line.size, column => if column == team_column {
      unicode.pad_end(line[column], widths[column])
    } else {
      line[column].pad_start(widths[column])
    })
    .join("  ")
}
