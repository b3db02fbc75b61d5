// Compares the command with the model, on random files that have titles, awkward names and slips.
import server/scenarios { CommandResult }
import /src/main { run_tool }
import ./support/outcomes { Conceded, Outcome }
import ./support/sheet_model { Gap, Name, Team, Title, Typed }

with scenarios

table Key  | text: Str {
  zero     | "0"
  two      | "2"
  nine     | "9"
  x        | "x"
  letter_o | "O"
}

type Outcomes = List<Outcome> where it.size <= 12
type Slip = wrong_key(position: u8, Key) | dropped_end | wrong_star | added_f

table BlankLines | lines: Int {
  one            | 1
  many           | 3
}

// How one team's line gets typed. A slip may or may not make the game a bad one.
data Typing { name: Name, gap: Gap, slip: Slip? }

data Entry {
  title: Title?,
  ends: Outcomes,
  conceded: Conceded,
  top_starts: Bool,
  top: Typing,
  bottom: Typing,
  after: BlankLines,
}

type Entries = List<Entry> where 1 <= it.size <= 8

fn Typing.team(self, marks: Str, has_star: Bool) -> Team {
  var team = Team { name: @name, has_star, gap: @gap, marks }
  match @slip {
    none => {}
    some(:wrong_key(position, key)) => if not marks.is_empty() {
      at = Int(position) % marks.size
      team.marks = marks[..at] + key.text + marks[at + 1..]
    }
    some(:dropped_end) => _ = team.marks.pop()
    some(:wrong_star) => team.has_star = not has_star
    some(:added_f) => team.has_f = true
  }

  team
}

fn Entry.typed(self) -> Typed {
  (top, bottom) = outcomes.marks(@ends, @conceded)
  Typed {
    title: @title,
    top: @top.team(top, has_star: @top_starts),
    bottom: @bottom.team(bottom, has_star: not @top_starts),
  }
}

fn check_against_model(games: [(Typed, BlankLines)], line_end: Str) {
  var lines = List<Text>(), sheets = List<Text>(), stderr = ""
  for (game, after) in games {
    if game.message(first_line: lines.size + 1) is some(message) {
      stderr.add("{message}\n")
    } else {
      sheets.push(game.sheet())
    }

    lines.append(game.lines())
    lines.grow_by(after.lines, "")
  }

  exit_code = if stderr.is_empty() { 0 } else { 1 }
  expect run_tool("", input: lines.join(line_end))
    == CommandResult { exit_code, stdout: sheets.join("\n"), stderr }
}

test "a whole file matches the model" (entries: Entries, is_from_windows: Bool) {
  games = entries.map(entry => (entry.typed(), entry.after))
  check_against_model(games, if is_from_windows { "\r\n" } else { "\n" })
}

test "the sheets, and then the messages, come in the order of their games" {
  // No two of these are alike, and the odd ones have a mistake.
  games = List.filled_by(8, i => {
    top = Team { has_star: true, marks: "{8 - i}" }
    bottom = Team { has_star: false, marks: "{i % 2}" }
    (Typed { top, bottom }, BlankLines.one)
  })

  check_against_model(games, "\n")
}
