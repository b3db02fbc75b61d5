// Tests the command itself, by running the real main on a simulated machine.
import server/scenarios { CommandResult, run_command, start_command }
import ./model { Gap, Name, Team, Title, Typed }

with scenarios

// Runs the command once, on a new machine that has just these files.
pub fn run_tool(arguments: Str, input: [u8] = [], files: [(Str, [u8])] = []) -> CommandResult {
  var outcome: CommandResult? = none
  scenarios.run(main, autostart: false, files: files, () => {
    outcome = run_command(arguments, input)
  })

  outcome else panic("the scene runs once")
}

const good_game = "Red*: 0 2 X\nBlue: 1 0 X\n"
const bad_game = "Red*: 0 2\nBlue: 0 1\n"

const good_sheet = """
  End  |  1   2   3  | Total
  -----+-------------+------
  Red  |  0*  2*  X  |     2
  Blue |  1   0   X  |     1
  * hammer   X not played

  """

test "a file and standard input give the same sheet" {
  expect run_tool("good", files: [("good", good_game)]) == CommandResult { stdout: good_sheet }
  expect run_tool("", input: good_game) == CommandResult { stdout: good_sheet }
  expect run_tool("-", input: good_game) == CommandResult { stdout: good_sheet }
}

test "a refused game gets a message and no sheet" {
  message = """
    bad:2:9: end 2: both teams scored, but only one can score in an end
      Blue: 0 1
              ^

    """
  expect run_tool("bad", files: [("bad", bad_game)])
    == CommandResult { exit_code: 1, stderr: message }
}

test "the games around a refused one still get their sheets" {
  outcome = run_tool("", input: [good_game, bad_game, good_game, bad_game].join("\n"))
  expect outcome.exit_code == 1
  expect outcome.stdout == "{good_sheet}\n{good_sheet}"
  expect outcome.stderr.contains("<stdin>:5:9: end 2: both teams scored")
  expect outcome.stderr.contains("<stdin>:11:9: end 2: both teams scored")
}

test "an input with no games, or one that can't be read, isn't a success" {
  expect run_tool("", input: "\n")
    == CommandResult { exit_code: 1, stderr: "linescore: the input has no games\n" }
  expect run_tool("x")
    == CommandResult { exit_code: 2, stderr: "linescore: \"x\": no such file or folder\n" }
  expect run_tool("good bad", files: [("good", good_game), ("bad", bad_game)]).exit_code == 2
}

test "the help shows the notation" {
  help = run_tool("--help").stdout
  for words in ["Red*: 0 2 0 1 X X", "--standings", "An F after", "a title", "starts with #"] {
    expect help.contains(words)
  }
}

test "a reader that goes away ends the tool with 141" {
  scenarios.run(main, autostart: false, files: [("good", good_game)], () => {
    process = start_command("good")
    process.close_output()
    expect process.wait_for_exit(1m) == 141
  })
}

test "a refused game is reported even if the reader goes away" {
  scenarios.run(main, autostart: false, () => {
    process = start_command("")
    process.close_output()
    process.type_text("{good_game}\n{bad_game}")
    process.close_input()
    expect process.wait_for_exit(1m) == 141
    expect process.stderr() == """
      <stdin>:5:9: end 2: both teams scored, but only one can score in an end
        Blue: 0 1
                ^

      """
  })
}

type Stones = Int where 1 <= it <= 8
type Outcome = blank | top(Stones) | bottom(Stones)
type Outcomes = List<Outcome> where it.size <= 12
type Conceded = Int where 0 <= it <= 2

table Key  | text: Str {
  zero     | "0"
  two      | "2"
  nine     | "9"
  x        | "x"
  letter_o | "O"
}

type Slip = wrong_key(position: u8, Key) | dropped_end | wrong_star | added_f

table BlankLines | lines: Int {
  one            | 1
  many           | 3
}

// How one team's line gets typed. A slip may or may not make the game a bad one.
data Typing { name: Name, gap: Gap, slip: Slip? }

data Entry {
  title: Title?,
  ends: Outcomes,
  conceded: Conceded,
  top_starts: Bool,
  top: Typing,
  bottom: Typing,
  after: BlankLines,
}

type Entries = List<Entry> where 1 <= it.size <= 8

fn Typing.team(self, marks: Str, has_star: Bool) -> Team {
  var team = Team { name: @name, has_star, gap: @gap, marks }
  match @slip {
    none => {}
    some(:wrong_key(position, key)) => if not marks.is_empty() {
      at = Int(position) % marks.size
      team.marks = marks[..at] + key.text + marks[at + 1..]
    }
    some(:dropped_end) => _ = team.marks.pop()
    some(:wrong_star) => team.has_star = not has_star
    some(:added_f) => team.has_f = true
  }

  team
}

fn Entry.typed(self) -> Typed {
  unplayed = "X".repeat(@conceded)
  top = @ends.map(end => if end is :top(n) { "{n}" } else { "0" }).join("") + unplayed
  bottom = @ends.map(end => if end is :bottom(n) { "{n}" } else { "0" }).join("") + unplayed
  Typed {
    title: @title,
    top: @top.team(top, has_star: @top_starts),
    bottom: @bottom.team(bottom, has_star: not @top_starts),
  }
}

fn check_against_model(games: [(Typed, BlankLines)], line_end: Str) {
  var lines = List<Text>(), sheets = List<Text>(), stderr = ""
  for (game, after) in games {
    if game.message(first_line: lines.size + 1) is some(message) {
      stderr.add("{message}\n")
    } else {
      sheets.push(game.sheet())
    }

    lines.append(game.lines())
    lines.grow_by(after.lines, "")
  }

  exit_code = if stderr.is_empty() { 0 } else { 1 }
  expect run_tool("", input: lines.join(line_end))
    == CommandResult { exit_code, stdout: sheets.join("\n"), stderr }
}

test "a whole file matches the model" (entries: Entries, is_from_windows: Bool) {
  games = entries.map(entry => (entry.typed(), entry.after))
  check_against_model(games, if is_from_windows { "\r\n" } else { "\n" })
}

test "the sheets, and then the messages, come in the order of their games" {
  // No two of these are alike, and the odd ones have a mistake.
  games = List.filled_by(8, i => {
    top = Team { has_star: true, marks: "{8 - i}" }
    bottom = Team { has_star: false, marks: "{i % 2}" }
    (Typed { top, bottom }, BlankLines.one)
  })

  check_against_model(games, "\n")
}

test "a line that isn't UTF-8 refuses only its own game" {
  input = concat([good_game, "\nM", [0xfc], "ller*: 1\nB: 0\n\n", good_game])
  expect run_tool("", input) == CommandResult {
    exit_code: 1,
    stdout: "{good_sheet}\n{good_sheet}",
    stderr: "<stdin>:4:2: this isn't UTF-8 text\n  M\u{fffd}ller*: 1\n   ^\n",
  }
}

test "a message keeps its direction marks on the way to standard error" {
  expect run_tool("", input: "קטר*: 9\nB: 0").stderr.lines()[1] == "  \u{200e}קטר\u{200e}*: 9"
}

test "a sheet shows its names as they were typed, and Ann may play ANN" {
  stdout = """
    End |  1   2  | Total
    ----+---------+------
    Ann |  1*  0  |     1
    ANN |  0   2* |     2
    * hammer

    End |  1  | Total
    ----+-----+------
    ann |  X  |     0
    Ann |  X  |     0
    * hammer   X not played
    ann forfeited

    """
  expect run_tool("", input: "Ann*: 1 0\nANN: 0 2\n\nann: X F\nAnn: X\n")
    == CommandResult { stdout }
}

test "a slip in capitals doesn't add a team" {
  input = """
    # Week 1
    Macdonald*: 2 0 0 1 0 3 X X
    Patel:      0 1 0 0 1 0 X X

    # Week 2
    Tanaka*:   1 0 2 0
    MacDonald: 0 2 0 0

    # Week 3
    MacDonald*: 0 1 1
    Patel:      1 0 0

    """
  stdout = """
    Rank  Team       GP  W  L  T  Pts  PF  PA  Steals  Forces  Hammer
    -----------------------------------------------------------------
       1  MacDonald   3  2  1  0    4  10   6       1       3     50%
       2  Tanaka      1  1  0  0    2   3   2       0       0     50%
       3  Patel       2  0  2  0    0   3   8       1       2      0%

    """
  expect run_tool("--standings league.txt", files: [("league.txt", input)])
    == CommandResult { stdout }
}

test "capitals are ignored letter for letter, in any alphabet" {
  input = """
    Müller*: 2 0
    Muller: 0 1

    MÜLLER*: 1
    Weiß: 0

    Weiss*: 3
    Müller: 0

    Орлов*: 1
    Weiss: 0

    ОРЛОВ*: 0
    Weiß: 2

    Орлов*: 0
    Muller: 0

    """
  stdout = """
    Rank  Team    GP  W  L  T  Pts  PF  PA  Steals  Forces  Hammer
    --------------------------------------------------------------
       1  Müller   3  2  1  0    4   3   4       0       1     50%
       2  Орлов    3  1  1  1    3   1   2       0       0      0%
       3  Weiss    2  1  1  0    2   3   1       0       1    100%
       3  Weiß     2  1  1  0    2   2   1       1       1       -
       5  Muller   2  0  1  1    1   1   2       0       0      0%

    """
  expect run_tool("--standings", input) == CommandResult { stdout }
}

test "spellings are counted once their spaces are tidied, and in forfeits too" {
  input = """
    RED  ROCKS: X
    Ann: X F

    Ann*: 4
    Cy: 0

    Ann*: 2
    Di: 0

    Red Rocks*: 1
    Cy: 0

    Di*: 1
    Red   Rocks: 0

    """
  stdout = """
    Rank  Team       GP  W  L  T  Pts  PF  PA  Steals  Forces  Hammer
    -----------------------------------------------------------------
       1  Red Rocks   3  2  1  0    4   1   1       0       1      0%
       2  Ann         3  2  1  0    4   6   0       0       0    100%
       3  Di          2  1  1  0    2   1   2       0       0      0%
       4  Cy          2  0  2  0    0   0   5       0       1       -

    """
  expect run_tool("--standings", input) == CommandResult { stdout }
}

test "a capital settles which of two equally common spellings is shown" {
  input = """
    北見*: 2
    ann: 0

    ann*: 3
    Red  Rocks: 0

    Red Rocks*: 1
    北見: 0

    Ann*: 3 0 X F
    Zed:  0 0 X

    Zed*: 0 0
    Ann:  0 0

    """
  stdout = """
    Rank  Team       GP  W  L  T  Pts  PF  PA  Steals  Forces  Hammer
    -----------------------------------------------------------------
       1  Zed         2  1  0  1    3   0   3       0       0       -
       2  Ann         4  1  2  1    3   6   2       0       0    100%
       3  Red Rocks   2  1  1  0    2   1   3       0       0      0%
       4  北見        2  1  1  0    2   2   1       0       1    100%

    """
  expect run_tool("--standings", input) == CommandResult { stdout }
}

test "the kind of apostrophe and an accent's encoding don't add a team" {
  input = """
    O’Neil*: 2 0
    Müller: 0 1

    Mu\u{308}ller*: 3
    O'Neil: 0

    O’Neil*: 1
    Muller: 0

    MU\u{308}LLER*: 0 2
    ONeil: 0 0

    Müller*: 1
    Muller: 0

    """
  stdout = """
    Rank  Team    GP  W  L  T  Pts  PF  PA  Steals  Forces  Hammer
    --------------------------------------------------------------
       1  Müller   4  3  1  0    6   7   2       0       0     50%
       2  O’Neil   3  2  1  0    4   3   4       0       1     50%
       3  Muller   2  0  2  0    0   0   2       0       2       -
       3  ONeil    1  0  1  0    0   0   2       0       0       -

    """
  expect run_tool("--standings", input) == CommandResult { stdout }
}

test "a team can't play itself under another apostrophe or encoding" {
  input = "Ann*: 1\nBob: 0\n\nRock 'n' Café*: 1 0\nrock ‘n’ cafe\u{301}: 0 2\n"
  outcome = run_tool("--standings", input)
  expect outcome.exit_code == 1 and outcome.stdout == ""
  expect outcome.stderr.starts_with("<stdin>:5:1: both teams have the same name")
}

test "an invisible character doesn't add a team" {
  input = """
    חיפה 2*: 2 0
    Ann\u{200b}: 0 1

    \u{200e}חיפה 2\u{200e}*: 3
    Red \u{2060} Rocks: 0

    \u{202a}Ann\u{202c}*: 1
    Red Ro\u{ad}cks\u{feff}: 0

    """
  stdout = """
    Rank  Team       GP  W  L  T  Pts  PF  PA  Steals  Forces  Hammer
    -----------------------------------------------------------------
       1  \u{200e}חיפה 2\u{200e}      2  2  0  0    4   5   1       0       1    100%
       2  Ann         2  1  1  0    2   2   2       0       0      0%
       3  Red Rocks   2  0  2  0    0   0   4       0       1       -

    """
  expect run_tool("--standings", input) == CommandResult { stdout }
}

test "a sheet drops invisible characters, and a name needs more than those" {
  input = """
    # Week\u{200e} 3
    \u{200f}O’Neil \u{200b}*: 1 0
    O'Neil: 0 2

    Bob*: 1
    \u{200b} \u{200e}: 0

    """
  stdout = """
    Week 3
    End    |  1   2  | Total
    -------+---------+------
    O’Neil |  1*  0  |     1
    O'Neil |  0   2* |     2
    * hammer

    """
  outcome = run_tool("", input)
  expect outcome.exit_code == 1 and outcome.stdout == stdout
  expect outcome.stderr.starts_with("<stdin>:6:1: the team has no name\n")
}

test "a doubled colon is refused, and doesn't make a team" {
  outcome = run_tool("--standings", input: "Ann*: 2\nCy: 0\n\nAnn:: 1 0\nBob*: 0 0\n")
  expect outcome.exit_code == 1 and outcome.stdout == ""
  expect outcome.stderr.starts_with("<stdin>:4:4: ")
}

test "a name may have a colon inside it, but not at its end" {
  input = "Club 2: B*: 1 0\nBob: 0 2\n\nBob: 0 1\nA\u{200b}nn: *: 1 Q\n"
  stdout = """
    End       |  1   2  | Total
    ----------+---------+------
    Club 2: B |  1*  0  |     1
    Bob       |  0   2* |     2
    * hammer

    """
  stderr = """
    <stdin>:5:5: a name can't end in a colon, so type just one before the scores
      A\u{200b}nn: *: 1 Q
         ^

    """
  expect run_tool("", input) == CommandResult { exit_code: 1, stdout, stderr }
}

test "a sheet has no marks inside a right-to-left name with a number or a colon" {
  input = "نادي 6 أكتوبر*: 2 0 1\nBob: 0 1 0\n\nמכבי: חיפה*: 1 X\nחיפה 2: 0 X F\n"
  stdout = """
    End           |  1   2   3  | Total
    --------------+-------------+------
    \u{200e}نادي 6 أكتوبر\u{200e} |  2*  0   1* |     3
    Bob           |  0   1*  0  |     1
    * hammer

    End        |  1   2  | Total
    -----------+---------+------
    \u{200e}מכבי: חיפה\u{200e} |  1*  X  |     1
    \u{200e}חיפה 2\u{200e}     |  0   X  |     0
    * hammer   X not played
    \u{200e}חיפה 2\u{200e} forfeited

    """
  expect run_tool("", input) == CommandResult { stdout }
}

test "a message has no marks inside a right-to-left name" {
  outcome = run_tool("", input: "Bob*: 2 1\nמכבי 2 חיפה: 0 1\n")
  expect outcome.exit_code == 1 and outcome.stdout == ""
  expect outcome.stderr.lines()[1..] == ["  \u{200e}מכבי 2 חיפה\u{200e}: 0 1", "{" ".repeat(17)}^"]
}
