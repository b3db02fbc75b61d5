// Lets a test write a team's marks as compact text.
import ../../linescore { Mark }

// Reads a row such as "201X", which has one character for each end.
pub fn marks(row: Str) -> List<Mark> {
  row.bytes.map(c => if c == 'X' { Mark.unplayed } else { Mark.points(Int(c) - Int('0')) })
}
