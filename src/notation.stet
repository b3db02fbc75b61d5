// Reads a game from its paragraph, or fails with a Refusal that points to the mistake.
import ./game { Game }
import ./input_line { Line, Refusal }
import ./linescore { Impossible, Linescore, Mark, Side }
import ./team_line { TeamLine }
import ./title_line

// A team's line, as it was typed and as it was understood.
pub type Team { pub readonly line: read Line, pub readonly parsed: TeamLine }
  // What was understood is what's on the line.
  claim @parsed.marks == team_line.typed_marks(@line.bytes)
  claim @parsed.mark_offsets == team_line.typed_offsets(@line.bytes)
  claim @parsed.star_offset == @line.bytes.find('*')
  claim @parsed.forfeit_offset == team_line.typed_f(@line.bytes)

  // Every spot that a refusal may point to is on the line.
  claim @parsed.mark_offsets.size > 0 and every at in @parsed.mark_offsets { at < @line.bytes.size }
  claim @parsed.colon_offset < @line.bytes.size
  claim if @parsed.star_offset is some(at) { at < @line.bytes.size }
  claim if @parsed.forfeit_offset is some(at) { at < @line.bytes.size }

// A game, and the lines that its teams were read from, so that a later rule can point to a spot.
pub data TypedGame { game: Game, top: Team, bottom: Team }

// A game's teams are on its last two lines, whether or not it has a title.
pub spec fn line_of(side: Side, paragraph: [Line]) -> Line {
  require paragraph.size >= 2

  paragraph[paragraph.size - if side is :top { 2 } else { 1 }]
}

pub spec fn marks_of(side: Side, paragraph: [Line]) -> [Mark] {
  require paragraph.size >= 2

  team_line.typed_marks(line_of(side, paragraph).bytes)
}

// A line can be read if it's UTF-8, and has no line break inside it.
spec fn text_of(line: Line) -> Str? {
  if input_line.is_one_line(line.bytes) { line.bytes.utf8() } else { none }
}

spec fn is_title(line: Line) -> Bool { text_of(line) is some(text) and title_line.is_title(text) }

spec fn is_team(line: Line) -> Bool {
  text_of(line) is some(text) and not is_title(line) and team_line.has_no_problem(text)
}

spec fn has_f(line: Line) -> Bool { team_line.typed_f(line.bytes) is not none }

spec fn is_all_x(line: Line) -> Bool {
  every mark in team_line.typed_marks(line.bytes) { mark is :unplayed }
}

// One team has a star, though a forfeit in which every end is X needs none.
spec fn has_right_stars(top: Line, bottom: Line) -> Bool {
  match (top.bytes.has('*'), bottom.bytes.has('*')) {
    (true, true) => false
    (false, false) => (has_f(top) or has_f(bottom)) and is_all_x(top) and is_all_x(bottom)
    else => true
  }
}

// Whether a paragraph follows the notation, whatever its scores are.
pub spec fn is_well_typed(paragraph: [Line]) -> Bool {
  if not (paragraph.size == 2 or (paragraph.size == 3 and is_title(paragraph[0]))) { return false }
  (top, bottom) = (line_of(:top, paragraph), line_of(:bottom, paragraph))
  is_team(top)
    and is_team(bottom)
    and has_right_stars(top, bottom)
    and not (has_f(top) and has_f(bottom))
}

pub spec fn is_good_game(paragraph: [Line]) -> Bool {
  is_well_typed(paragraph)
    and linescore.is_possible_game(marks_of(:top, paragraph), marks_of(:bottom, paragraph))
}

// Whether a refusal is on the line of the team at fault, and under its mark for the impossible end
// or just past a row that stops short. When both teams scored, that's the second team.
spec fn points_to_end(refusal: Refusal, paragraph: [Line], impossible: Impossible) -> Bool {
  require paragraph.size >= 2

  side = match impossible.fault {
    :both_scored => Side.bottom
    :missing(row) | :out_of_range(row) | :lone_unplayed(row) | :play_after_concession(row) => row
  }

  offsets = team_line.typed_offsets(line_of(side, paragraph).bytes)
  refusal.line == line_of(side, paragraph)
    and refusal.offset == (offsets.get(impossible.index) else (offsets.last() else 0) + 1)
    and refusal.message.bytes.starts_with(
      "end ".bytes + signed_decimal(impossible.index + 1) + ": ".bytes
    )
}

// Whether a refusal's line can't be a team's, because of what's at its spot.
spec fn points_to_bad_team(refusal: Refusal) -> Bool {
  text = text_of(refusal.line)
    else return input_line.is_unreadable_at(refusal.line.bytes, refusal.offset)
  if is_title(refusal.line) { return refusal.offset == 0 }
  any problem: team_line.Problem {
    team_line.has_problem(text, refusal.offset, problem) and refusal.message == problem.message
  }
}

// Whether there's really a typing mistake at a refusal's spot.
spec fn points_to_typing_mistake(refusal: Refusal, paragraph: [Line]) -> Bool {
  require paragraph.size >= 1

  (line, at) = (refusal.line, refusal.offset)
  teams = if is_title(paragraph[0]) { paragraph[1..] } else { paragraph }
  if teams.has(line) and points_to_bad_team(refusal) { return true }
  if teams.size < 2 { return line == paragraph[paragraph.size - 1] and at == 0 }
  if teams.size > 2 { return line == teams[2] and at == 0 }
  if has_right_stars(teams[0], teams[1]) {
    has_f(teams[0]) and line == teams[1] and team_line.typed_f(line.bytes) == at
  } else if teams[0].bytes.has('*') {
    line == teams[1] and line.bytes.find('*') == at
  } else {
    line == teams[0] and line.bytes.find_last(':') == at
  }
}

pub fn read_game(paragraph: [Line]) -> TypedGame {
  require not paragraph.is_empty()

  // Every possible game that follows the notation is accepted, and nothing else is.
  claim succeeds == is_good_game(paragraph)

  // An impossible score is refused at its spot, with the number of its end.
  claim if is_well_typed(paragraph) {
    if Linescore.new(marks_of(:top, paragraph), marks_of(:bottom, paragraph)) fails Impossible(
      impossible
    ) {
      fails Refusal(refusal) and points_to_end(refusal, paragraph, impossible)
    }
  }

  // Any other refusal points to a typing mistake.
  claim if not is_well_typed(paragraph) {
    fails Refusal(refusal) and points_to_typing_mistake(refusal, paragraph)
  }

  // No line is left over.
  claim if succeeds {
    paragraph.size == if result.game.title is none { 2 } else { 3 }
  }

  // No line or game is hidden inside a title, a name or a row of scores.
  claim if succeeds {
    every line in paragraph { input_line.is_one_line(line.bytes) }
  }

  // The hammer begins with the team whose line has a star, and the other team's line has none.
  claim if succeeds {
    every side: Side {
      (result.game.first_hammer == side) == line_of(side, paragraph).bytes.has('*')
    }
  }

  // A team forfeited exactly when it has an F after its colon.
  claim if succeeds {
    every side: Side {
      (result.game.forfeited_by == side) == has_f(line_of(side, paragraph))
    }
  }

  // Each team has the scores and the name from its own line.
  claim if succeeds {
    every side: Side { result.game.score.row(side) == marks_of(side, paragraph) }
  }

  claim if succeeds {
    every side: Side {
      result.game.name(side) == team_line.parse(line_of(side, paragraph).text()).name
    }
  }

  // The lines that are kept are the teams' own.
  claim if succeeds {
    result.top.line == line_of(:top, paragraph)
      and result.bottom.line == line_of(:bottom, paragraph)
  }

  title = title_line.parse(paragraph[0].text())
  lines = if title is none { paragraph } else { paragraph[1..] }
  if lines.is_empty() {
    fail paragraph[0].refusal_at_byte(
      0,
      "a title needs its game's two teams on the lines right below it",
    )
  }

  top = read_team(lines[0])
  if lines.size == 1 {
    fail top.line.refusal_at_byte(0, "a game needs two teams, with no blank line between them")
  }

  bottom = read_team(lines[1])
  if lines.size > 2 {
    fail lines[2].refusal_at_byte(
      0,
      "a game has only two teams, so leave a blank line before the next",
    )
  }

  first_hammer = starred_side(top, bottom)
  forfeited_by = forfeiting_side(top, bottom)
  score = Linescore.new(top.parsed.marks, bottom.parsed.marks) catch impossible {
    fail explain(impossible, top, bottom)
  }

  game = Game {
    title,
    top_name: top.parsed.name,
    bottom_name: bottom.parsed.name,
    first_hammer,
    score,
    forfeited_by,
  }

  TypedGame { game, top, bottom }
}

fn read_team(line: Line) -> Team {
  claim succeeds == is_team(line)
  claim if fails Refusal(refusal) { refusal.line == line and points_to_bad_team(refusal) }

  text = line.text()

  // Otherwise a title such as "# Draw at 19:30" could be read as a team with two ends.
  if title_line.is_title(text) {
    fail line.refusal_at_byte(0, "a line that begins with # is a title, and goes first in its game")
  }

  parsed = team_line.parse(text) catch mistake {
    fail line.refusal_at_byte(mistake.offset, mistake.problem.message)
  }

  Team { line, parsed }
}

fn starred_side(top: Team, bottom: Team) -> Side? {
  claim succeeds == has_right_stars(top.line, bottom.line)

  match (top.parsed.star_offset, bottom.parsed.star_offset) {
    (some(_), none) => :top
    (none, some(_)) => :bottom
    (some(_), some(offset)) => fail bottom.line.refusal_at_byte(
      offset,
      "both teams have a *, but only one begins with the hammer",
    )
    (none, none) if is_forfeit_before_play(top.parsed, bottom.parsed) => none
    (none, none) => fail top.line.refusal_at_byte(
      top.parsed.colon_offset,
      "put a * after the name of the team that began with the hammer",
    )
  }
}

fn is_forfeit_before_play(top: TeamLine, bottom: TeamLine) -> Bool {
  (top.forfeit_offset is not none or bottom.forfeit_offset is not none)
    and top.marks.all(mark => mark is :unplayed)
    and bottom.marks.all(mark => mark is :unplayed)
}

fn forfeiting_side(top: Team, bottom: Team) -> Side? {
  match (top.parsed.forfeit_offset, bottom.parsed.forfeit_offset) {
    (none, none) => none
    (some(_), none) => :top
    (none, some(_)) => :bottom
    (some(_), some(offset)) =>
      fail bottom.line.refusal_at_byte(offset, "both teams have an F, but only one can forfeit")
  }
}

fn explain(impossible: Impossible, top: Team, bottom: Team) -> Refusal {
  index = impossible.index
  match impossible.fault {
    :both_scored =>
      bottom.refusal_at_end(index, "both teams scored, but only one can score in an end")
    :out_of_range(side) => pick(side, top, bottom)
      .refusal_at_end(index, "a team can't score more than its {linescore.stones_per_team} stones")
    :missing(side) =>
      pick(side, top, bottom).refusal_at_end(index, "this row is shorter than the other team's")
    :lone_unplayed(side) => pick(side, top, bottom)
      .refusal_at_end(index, "an end that wasn't played needs an X for both teams")
    :play_after_concession(side) =>
      pick(side, top, bottom).refusal_at_end(index, "no end can be played after an X")
  }
}

fn pick(side: Side, top: Team, bottom: Team) -> read Team {
  if side is :top { top } else { bottom }
}

// Points to the team's mark for an end, or just past its last mark if its row stops short.
fn Team.refusal_at_end(self, index: Size, message: Str) -> Refusal {
  offsets = @parsed.mark_offsets
  offset = if index < offsets.size { offsets[index] } else { offsets[offsets.size - 1] + 1 }
  @line.refusal_at_byte(offset, "end {index + 1}: {message}")
}
