// Reads one team's line, such as "Red*: 0 2 0 X" or "Red*:020X". Each offset counts bytes from the
// start of the line, and is kept so that a refusal can point to its spot.
import unicode
import ./linescore { Mark }

pub data TeamLine {
  name: Text,
  star_offset: Size?,
  colon_offset: Size,
  marks: List<Mark>,
  mark_offsets: List<Size>,
}

pub table Problem | message: Str {
  no_colon        | "expected a team's name, a colon and its scores, as in \"Red*: 0 2 1\""
  no_name         | "the team has no name"
  misplaced_star  | "the hammer's * goes once, between the name and the colon"
  no_scores       | "expected the team's scores after the colon"
  not_a_score     | "expected a score from 0 to 8, or X for an end that wasn't played"
  run_together    | "each end is one digit or X, with spaces between all of the ends or none"
}

pub data Mistake { offset: Size, problem: Problem }

pub fn parse(line: Str) -> TeamLine {
  // Scores never contain a colon, but a name may.
  (label, some(scores)) = line.cut_last(':') else fail Mistake { offset: 0, problem: :no_colon }
  colon_offset = label.size
  (name, star_offset) = parse_label(label)
  (marks, mark_offsets) = parse_scores(scores, start: colon_offset + 1)
  if marks.is_empty() {
    fail Mistake { offset: colon_offset + 1, problem: :no_scores }
  }

  TeamLine { name, star_offset, colon_offset, marks, mark_offsets }
}

// Returns the name, and the offset of its star if it has one.
fn parse_label(label: Str) -> (Text, Size?) {
  (before_star, after_star) = label.cut('*')
  if after_star is some(rest) and not unicode.trim(rest).is_empty() {
    fail Mistake { offset: before_star.size, problem: :misplaced_star }
  }

  name = unicode.words(before_star).join(" ")
  if name.is_empty() { fail Mistake { offset: 0, problem: :no_name } }

  (name, after_star.map(_ => before_star.size))
}

// Returns the marks and their offsets, given that `scores` begins at the offset `start`.
fn parse_scores(scores: Str, start: Size) -> (List<Mark>, List<Size>) {
  is_spaced = unicode.words(scores).size > 1
  var marks = List<Mark>(), offsets = List<Size>()
  for (at, c) in unicode.char_indices(scores) {
    if c.is_space() { continue }
    offset = start + at
    marks.push(parse_mark(c) else fail Mistake { offset, problem: :not_a_score })

    // Otherwise the "10" in "2 10 0" would be read as two ends.
    if is_spaced and offsets.last() == offset - 1 {
      fail Mistake { offset: offset - 1, problem: :run_together }
    }

    offsets.push(offset)
  }

  (marks, offsets)
}

fn parse_mark(c: Char) -> Mark? {
  claim (result == :unplayed) == (c is 'X' | 'x')
  claim (result == :points(0)) == (c == '0')

  if c is 'X' | 'x' { :unplayed } else { :points(Int(try c.to_digit(10))) }
}
