// What the tests of names share.
import /src/report

// A test joins these to make a name with any mix of directions, numbers, spaces and signs.
pub table Piece | text: Str {
  latin         | "Red"
  hebrew        | "חיפה"
  arabic        | "نادي"
  voweled       | "قَطَر"
  number        | "2"
  space         | " "
  no_break      | "\u{a0}"
  colon         | ":"
  hash          | "#"
  bracket       | ")"
  accent        | "\u{301}"
  joiner        | "\u{200d}"
  override      | "\u{202e}"
}

pub fn joined(pieces: [Piece]) -> Text { pieces.map(piece => piece.text).join("") }

// The table's rows, for a season in which each of these names beats Zed once.
pub fn rows_for(names: [Text]) -> List<Text> {
  outcome = report.of_standings(names.map(name => "{name}*: 2\nZed: 0\n").join("\n"))
  expect outcome.refusals.is_empty()
  printed = outcome.output else panic("the season has games")
  printed.lines()[2..].map(line => copy line)
}
