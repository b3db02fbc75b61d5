// A plain model of one game, from the text that's typed to its sheet or its message. It's written
// from SPEC.md, NOTES.md and README.md, and calls none of the real code. It knows only the names
// and titles in the tables below, none of which is right-to-left. The standings are in
// league_model.

pub table Name  | typed: Str               | shown: Str {
  plain         | "Red"                    | "Red"
  short         | "B"                      | "B"
  like_scores   | "X 0: 2"                 | "X 0: 2"
  like_a_sheet  | "End | #1"               | "End | #1"
  loosely_typed | " Team \t Edin "         | "Team Edin"
  wide          | "北見"                   | "北見"
  accented      | "Mu\u{308}ller Sørensen" | "Mu\u{308}ller Sørensen"
  pasted        | "\u{200b} Ro\u{2060}cks" | "Rocks"
  escape        | "\u{1b}[2J"              | "\u{fffd}[2J"
}

pub table Title | typed: Str           | shown: Str {
  plain         | "# Final"            | "Final"
  like_a_team   | "#Draw*: 19"         | "Draw*: 19"
  loosely_typed | " \t# Sheet   B\t"   | "Sheet B"
  pasted        | "\u{200b}#A\u{2060}" | "A"
}

// What's typed before each end.
pub table Gap | text: Str {
  nothing     | ""
  space       | " "
  tab         | " \t"
  no_break    | "\u{a0}"
}

// A team's line. It has one character in `marks` for each end.
pub data Team {
  name: Name = :plain,
  has_star: Bool,
  gap: Gap = :space,
  marks: Text,
  has_f: Bool = false,
}

pub data Typed { title: Title? = none, top: Team, bottom: Team }

// A spot is given by its line in the game, and the text on that line that comes before it.
data Mistake { is_on_top: Bool, before: Text, message: Text }

pub fn Typed.lines(self) -> List<Text> {
  teams: List<Text> = [@top.line(), @bottom.line()]
  if @title is some(title) { ["{title.typed}"] + teams } else { teams }
}

fn Team.label(self) -> Text {
  @name.typed + if @has_star { "*" } else { "" }
}

fn Team.up_to(self, end: Int) -> Text {
  "{@label()}:" + @marks[..end].char_list().map(c => "{@gap.text}{c}").join("")
}

fn Team.line(self) -> Text {
  @up_to(@marks.size) + if @has_f { "{@gap.text}F" } else { "" }
}

fn scores(c: u8) -> Bool { c is '1'..='9' }

// The spot is that end's mark, or the place after a row that stops short.
fn Typed.at_end(self, is_on_top: Bool, end: Int, message: Str) -> Mistake {
  team = if is_on_top { @top } else { @bottom }
  gap = if end < team.marks.size { team.gap.text } else { "" }
  Mistake { is_on_top, before: team.up_to(end) + gap, message }
}

fn Typed.at_f(self, is_on_top: Bool, message: Str) -> Mistake {
  team = if is_on_top { @top } else { @bottom }
  Mistake { is_on_top, before: team.line().trim_suffix("F"), message }
}

fn Typed.is_all_x(self) -> Bool { (@top.marks + @bottom.marks).bytes.all(c => c is 'X' | 'x') }

const not_a_score = "expected a score from 0 to 8, or X for an end that wasn't played"

fn Typed.typing_mistake(self) -> Mistake? {
  for is_on_top in [true, false] {
    team = if is_on_top { @top } else { @bottom }
    if team.marks.is_empty() {
      if team.has_f { return @at_f(is_on_top, not_a_score) }
      return @at_end(is_on_top, 0, "expected the team's scores after the colon")
    }

    if team.marks.bytes.find_where(c => c is not '0'..='9' | 'X' | 'x') is some(end) {
      return @at_end(is_on_top, end, not_a_score)
    }
  }

  if @top.has_star != @bottom.has_star { return none }
  if @top.has_star {
    message = "both teams have a *, but only one begins with the hammer"
    Mistake { is_on_top: false, before: @bottom.name.typed, message }
  } else if (@top.has_f or @bottom.has_f) and @is_all_x() {
    none
  } else {
    message = "put a * after the name of the team that began with the hammer"
    Mistake { is_on_top: true, before: @top.name.typed, message }
  }
}

// Returns whether the fault is on the top row, and the reason, given that earlier ends have none.
fn fault_in(top: Str, bottom: Str, end: Int) -> (Bool, Text)? {
  if end == top.size or end == bottom.size {
    return (end == top.size, "this row is shorter than the other team's")
  }

  (a, b) = (top[end], bottom[end])
  if a == 'X' and b == 'X' { return none }
  if top[..end].contains("X") { return (a != 'X', "no end can be played after an X") }
  if a == 'X' or b == 'X' {
    return (a == 'X', "an end that wasn't played needs an X for both teams")
  }

  if a == '9' or b == '9' {
    return (a == '9', "a team can't score more than its 8 stones")
  }

  if scores(a) and scores(b) {
    return (false, "both teams scored, but only one can score in an end")
  }

  none
}

fn Typed.mistake(self) -> Mistake? {
  if @typing_mistake() is some(mistake) { return mistake }
  if @top.has_f and @bottom.has_f {
    return @at_f(is_on_top: false, "both teams have an F, but only one can forfeit")
  }

  for end in 0..max(@top.marks.size, @bottom.marks.size) {
    if fault_in(@top.marks.upper_ascii(), @bottom.marks.upper_ascii(), end)
        is some((is_on_top, why)) {
      return @at_end(is_on_top, end, "end {end + 1}: {why}")
    }
  }

  none
}

// This knows just the characters that the tables above use.
fn width(text: Str) -> Int {
  text.char_list().sum(c => match c {
    '北' | '見' => 2
    '\u{308}' | '\u{200b}' | '\u{2060}' => 0
    else => 1
  })
}

// The message for a game that begins on the given line of standard input, or none if it's possible.
pub fn Typed.message(self, first_line: Int) -> Text? {
  mistake = try @mistake()
  lines = @lines()
  index = lines.size - if mistake.is_on_top { 2 } else { 1 }
  quoted = lines[index].replace("\t", " ").replace("\u{1b}", "\u{fffd}")
  place = "<stdin>:{first_line + index}:{mistake.before.char_count() + 1}"
  "{place}: {mistake.message}\n  {quoted}\n  {" ".repeat(width(mistake.before))}^"
}

// Looks back for the latest score, where the real code carries the hammer forward.
fn has_hammer(team: Team, opponent: Team, end: Int) -> Bool {
  for i in reverse 0..end {
    if scores(team.marks[i]) { return false }
    if scores(opponent.marks[i]) { return true }
  }

  team.has_star
}

fn cell(team: Team, opponent: Team, end: Int) -> Text {
  if team.marks[end] is 'X' | 'x' { return "X " }
  "{Char(team.marks[end])}{if has_hammer(team, opponent, end) { "*" } else { " " }}"
}

fn total(team: Team) -> Int { team.marks.bytes.filter(scores).sum(c => Int(c) - Int('0')) }

// Builds the sheet a column at a time, where the real code builds it a line at a time.
pub fn Typed.sheet(self) -> Text {
  var lines: List<Text> = ["End", "", @top.name.shown, @bottom.name.shown]
  line_up(edit lines)
  add_column(edit lines, [" |", "-+", " |", " |"])
  for end in 0..@top.marks.size {
    add_column(edit lines, ["  {end + 1} ", "", cell(@top, @bottom, end), cell(@bottom, @top, end)])
  }

  add_column(edit lines, [" | ", "-+-", " | ", " | "])
  add_column(edit lines, ["Total", "", "{total(@top)}", "{total(@bottom)}"])
  is_conceded = @top.marks.upper_ascii().contains("X")
  lines.push(if is_conceded { "* hammer   X not played" } else { "* hammer" })
  if @top.has_f { lines.push("{@top.name.shown} forfeited") }
  if @bottom.has_f { lines.push("{@bottom.name.shown} forfeited") }
  if @title is some(title) { lines.insert(0, title.shown) }
  lines.map(line => "{line}\n").join("")
}

// The second line is the rule under the heading.
fn padding(line_index: Int, count: Int) -> Text {
  (if line_index == 1 { "-" } else { " " }).repeat(count)
}

fn line_up(edit lines: List<Text>) {
  widest = lines.map(line => width(line)).max() else 0
  for i in 0..lines.size { lines[i].add(padding(i, widest - width(lines[i]))) }
}

fn add_column(edit lines: List<Text>, cells: [Text]) {
  widest = cells.map(text => text.size).max() else 0
  for i, text in cells { lines[i].add(padding(i, widest - text.size) + text) }
}
