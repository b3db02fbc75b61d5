// Reads one team's line, such as "Red*: 0 2 0 X" or "Red*:020XF". Each offset counts bytes from the
// start of the line, and is kept so that a refusal can point to its spot.
import unicode
import ./input_line
import ./linescore { Mark }
import ./tidy

pub data TeamLine {
  name: Text,
  star_offset: Size?,
  colon_offset: Size,
  marks: List<Mark>,
  mark_offsets: List<Size>,
  forfeit_offset: Size? = none,
}

pub table Problem | message: Str {
  no_colon        | "expected a team's name, a colon and its scores, as in \"Red*: 0 2 1\""
  no_name         | "the team has no name"
  misplaced_star  | "the hammer's * goes once, between the name and the colon"
  extra_colon     | "a name can't end in a colon, so type just one before the scores"
  no_scores       | "expected the team's scores after the colon"
  not_a_score     | "expected a score from 0 to 8, or X for an end that wasn't played"
  run_together    | "each end is one digit or X, with spaces between all of the ends or none"
}

pub data Mistake { offset: Size, problem: Problem }

spec fn is_mark(byte: u8) -> Bool { byte is '0'..='9' | 'X' | 'x' }

spec fn mark_for(byte: u8) -> Mark {
  if byte is '0'..='9' { :points(Int(byte) - Int('0')) } else { :unplayed }
}

spec fn marks_between(line: [u8], from: Int, to: Int) -> [Int] {
  range_list(from, to).filter(at => is_mark(line.get(at) else ' '))
}

// Where a line's ends were typed, which is at each digit or X after its last colon.
pub spec fn typed_offsets(line: [u8]) -> [Int] {
  if line.find_last(':') is some(colon) { marks_between(line, colon + 1, line.size) } else { [] }
}

pub spec fn typed_marks(line: [u8]) -> [Mark] {
  typed_offsets(line).map(at => mark_for(line.get(at) else ' '))
}

// Where the first F after a line's last colon is.
pub spec fn typed_f(line: [u8]) -> Int? {
  colon = try line.find_last(':')
  colon + 1 + try line[colon + 1..].find_where(byte => byte is 'F' | 'f')
}

// The scores stop at an F that has an end before it and only spaces after it. Any other F is one of
// the scores, and so a mistake.
spec fn scores_end(line: [u8], start: Int) -> Int {
  f = typed_f(line) else return line.size
  follows_an_end = any at in start..f { is_mark(line.get(at) else ' ') }
  if follows_an_end and not input_line.has_text(line, f + 1, line.size) { f } else { line.size }
}

// Whether a character begins at `at` that's neither a space, a digit nor an X.
spec fn is_stray(line: [u8], at: Int) -> Bool {
  if not (0 <= at < line.size and utf8_whole(line, at)) { return false }
  is_space = Char.of(u32.wrap(utf8_point(line, at))) is some(c) and c.is_space()
  not is_space and not is_mark(line[at])
}

spec fn are_run_together(line: [u8], at: Int) -> Bool {
  is_mark(line.get(at) else ' ') and is_mark(line.get(at + 1) else ' ')
}

// Whether the line really has this problem, at this offset.
pub spec fn has_problem(line: Str, at: Int, problem: Problem) -> Bool {
  (label, some(_)) = line.cut_last(':') else return problem is :no_colon and at == 0
  (name, after_star) = label.cut('*')
  (start, end) = (label.size + 1, scores_end(line, label.size + 1))
  match problem {
    :no_colon => false
    :no_name => at == 0 and tidy.text(name).is_empty()
    :misplaced_star =>
      at == name.size and after_star is some(rest) and not unicode.trim(rest).is_empty()
    :extra_colon => tidy.text(name).ends_with(":") and at == name.cut_last(':').0.size
    :no_scores => at == start and typed_offsets(line).is_empty()
    :not_a_score => start <= at < end and is_stray(line, at)
    :run_together =>
      start <= at < end and are_run_together(line, at) and unicode.words(line[start..end]).size > 1
  }
}

pub spec fn has_no_problem(line: Str) -> Bool {
  every at in 0..=line.size {
    every problem: Problem { not has_problem(line, at, problem) }
  }
}

pub fn parse(line: Str) -> TeamLine {
  // A line is refused only for a mistake that it has, and at that mistake's spot.
  claim if fails Mistake(mistake) { has_problem(line, mistake.offset, mistake.problem) }

  // No mistake gets through, so nothing is skipped and "2 10 0" is never read as four ends.
  claim succeeds == has_no_problem(line)

  // The ends are just those that were typed, in order, and each one's spot is where it was typed.
  claim if succeeds {
    result.marks == typed_marks(line) and result.mark_offsets == typed_offsets(line)
  }

  // A colon that's typed twice never makes a new team.
  claim if succeeds { not result.name.ends_with(":") }

  // The team has the star exactly when there's one on its line.
  claim if succeeds { result.star_offset == line.bytes.find('*') }
  claim if succeeds { result.colon_offset == line.bytes.find_last(':') }

  // It forfeited exactly when there's an F after its colon.
  claim if succeeds { result.forfeit_offset == typed_f(line) }

  // Scores never contain a colon, but a name may.
  (label, some(_)) = line.cut_last(':') else fail Mistake { offset: 0, problem: :no_colon }
  colon_offset = label.size
  (name, star_offset) = parse_label(label)
  start = colon_offset + 1
  forfeit_offset = find_forfeit(line, start)
  end = forfeit_offset else line.size
  proof no_mark_follows_the_scores(line, start)
  (marks, mark_offsets) = parse_scores(line, start, end)
  if marks.is_empty() { fail Mistake { offset: start, problem: :no_scores } }

  TeamLine { name, star_offset, colon_offset, marks, mark_offsets, forfeit_offset }
}

// Returns the name, and the offset of its star if it has one.
fn parse_label(label: Str) -> (Text, Size?) {
  (before_star, after_star) = label.cut('*')
  if after_star is some(rest) and not unicode.trim(rest).is_empty() {
    fail Mistake { offset: before_star.size, problem: :misplaced_star }
  }

  name = tidy.text(before_star)
  if name.is_empty() { fail Mistake { offset: 0, problem: :no_name } }
  if name.ends_with(":") {
    (before_colon, _) = before_star.cut_last(':')
    fail Mistake { offset: before_colon.size, problem: :extra_colon }
  }

  (name, after_star.map(_ => before_star.size))
}

// Finds where the name ends, on a line that may have any mistake. That's at its star, or else at
// the last colon. A star that was put before the name doesn't end it.
pub fn find_name_end(line: Str) -> Size? {
  (label, scores) = line.cut_last(':')
  (before_name, from_name) = unicode.split_prefix_where(label, c => c == '*' or tidy.is_unseen(c))
  if from_name.find('*') is some(star) { return before_name.size + star }
  if scores is none { none } else { label.size }
}

// Finds an F that follows the last end. Any other F is left for parse_scores to refuse.
fn find_forfeit(line: Str, start: Size) -> Size? {
  proved require line.bytes.find_last(':') == start - 1
  claim (result else line.size) == scores_end(line, start)
  claim result is none or result == typed_f(line)

  offset = start + try line.bytes[start..].find_where(byte => byte is 'F' | 'f')
  follows_an_end = line.bytes[start..offset].any(byte => parse_mark(Char(byte)) is not none)
  if follows_an_end and input_line.is_blank_from(line, offset + 1) { offset } else { none }
}

// Returns the marks between the offsets `start` and `end`, and their offsets.
fn parse_scores(line: Str, start: Size, end: Size) -> (List<Mark>, List<Size>) {
  require start <= end, line.is_boundary(start), line.is_boundary(end)
  proved require not is_mark(line.get(end) else ' ')
  claim if succeeds { result.1 == marks_between(line, start, end) }
  claim if succeeds { result.0.size == result.1.size }
  claim if succeeds {
    every i, at in result.1 { result.0[i] == mark_for(line.get(at) else ' ') }
  }

  claim if succeeds {
    every at in start..end { line[at] != '*' }
  }

  claim if succeeds {
    every at in start..end { not is_stray(line, at) }
  }

  claim if succeeds and unicode.words(line[start..end]).size > 1 {
    every at in start..end { not are_run_together(line, at) }
  }

  claim if fails Mistake(mistake) {
    start <= mistake.offset < end and match mistake.problem {
      :not_a_score => is_stray(line, mistake.offset)
      :run_together =>
        are_run_together(line, mistake.offset) and unicode.words(line[start..end]).size > 1
      else => false
    }
  }

  scores = line[start..end]
  is_spaced = unicode.words(scores).size > 1
  var marks = List<Mark>(), offsets = List<Size>()
  var next = start
  for c in scores.chars {
    invariant start <= next <= end and _rest == line.bytes[next..end]
    invariant offsets == marks_between(line, start, next)
    invariant marks.size == offsets.size
    invariant every i, at in offsets { marks[i] == mark_for(line.get(at) else ' ') }
    invariant every at in start..next { line[at] != '*' }
    invariant every at in start..next { not is_stray(line, at) }
    invariant if is_spaced {
      every at in start..next - 1 { not are_run_together(line, at) }
    }

    offset = next
    prove utf8_whole(line, offset) and Int(c) == utf8_point(line, offset)
    next += c.utf8_size()

    proof marks_join(line, start, offset, next)
    if c.is_space() { continue }
    marks.push(parse_mark(c) else fail Mistake { offset, problem: :not_a_score })

    // Otherwise the "10" in "2 10 0" would be read as two ends.
    if is_spaced and offsets.last() == offset - 1 {
      fail Mistake { offset: offset - 1, problem: :run_together }
    }

    offsets.push(offset)
  }

  (marks, offsets)
}

proof fn no_mark_follows_the_scores(line: [u8], start: Int) {
  require line.find_last(':') == start - 1

  spec end = scores_end(line, start)
  claim typed_offsets(line) == marks_between(line, start, end)

  prove every at in end..line.size { not is_mark(line[at]) }

  prove marks_between(line, end, line.size).is_empty()
  marks_join(line, start, end, line.size)
}

proof fn marks_join(line: [u8], from: Int, middle: Int, to: Int) {
  require from <= middle <= to
  claim marks_between(line, from, to)
    == marks_between(line, from, middle) + marks_between(line, middle, to)

  range_list_join(from, middle, to)
}

fn parse_mark(c: Char) -> Mark? {
  claim (result == :unplayed) == (c is 'X' | 'x')
  claim (result == :points(0)) == (c == '0')

  if c is 'X' | 'x' { :unplayed } else { :points(Int(try c.to_digit(10))) }
}
