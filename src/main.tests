// Tests the command itself, by running the real main on a simulated machine.
import server/scenarios { CommandResult, run_command, start_command }

with scenarios

// Runs the command once, on a new machine that has just these files.
pub fn run_tool(arguments: Str, input: [u8] = [], files: [(Str, [u8])] = []) -> CommandResult {
  var outcome: CommandResult? = none
  scenarios.run(main, autostart: false, files: files, () => {
    outcome = run_command(arguments, input)
  })

  outcome else panic("the scene runs once")
}

const good_game = "Red*: 0 2 X\nBlue: 1 0 X\n"
const bad_game = "Red*: 0 2\nBlue: 0 1\n"

const good_sheet = """
  End  |  1   2   3  | Total
  -----+-------------+------
  Red  |  0*  2*  X  |     2
  Blue |  1   0   X  |     1
  * hammer   X not played

  """

test "a file and standard input give the same sheet" {
  expect run_tool("good", files: [("good", good_game)]) == CommandResult { stdout: good_sheet }
  expect run_tool("", input: good_game) == CommandResult { stdout: good_sheet }
  expect run_tool("-", input: good_game) == CommandResult { stdout: good_sheet }
}

test "a refused game gets a message and no sheet" {
  message = """
    bad:2:9: end 2: both teams scored, but only one can score in an end
      Blue: 0 1
              ^

    """
  expect run_tool("bad", files: [("bad", bad_game)])
    == CommandResult { exit_code: 1, stderr: message }
}

test "the games around a refused one still get their sheets" {
  outcome = run_tool("", input: [good_game, bad_game, good_game, bad_game].join("\n"))
  expect outcome.exit_code == 1
  expect outcome.stdout == "{good_sheet}\n{good_sheet}"
  expect outcome.stderr.contains("<stdin>:5:9: end 2: both teams scored")
  expect outcome.stderr.contains("<stdin>:11:9: end 2: both teams scored")
}

test "an input with no games, or one that can't be read, isn't a success" {
  expect run_tool("", input: "\n")
    == CommandResult { exit_code: 1, stderr: "linescore: the input has no games\n" }
  expect run_tool("x")
    == CommandResult { exit_code: 2, stderr: "linescore: \"x\": no such file or folder\n" }
  expect run_tool("--standings missing.txt") == CommandResult {
    exit_code: 2,
    stderr: "linescore: \"missing.txt\": no such file or folder\n",
  }

  expect run_tool("good bad", files: [("good", good_game), ("bad", bad_game)]).exit_code == 2
}

test "the help shows the notation" {
  help = run_tool("--help").stdout
  for words in ["Red*: 0 2 0 1 X X", "--standings", "An F after", "a title", "starts with #"] {
    expect help.contains(words)
  }
}

test "a reader that goes away ends the tool with 141" {
  scenarios.run(main, autostart: false, files: [("good", good_game)], () => {
    process = start_command("good")
    process.close_output()
    expect process.wait_for_exit(1m) == 141
  })
}

test "a refused game is reported even if the reader goes away" {
  scenarios.run(main, autostart: false, () => {
    process = start_command("")
    process.close_output()
    process.type_text("{good_game}\n{bad_game}")
    process.close_input()
    expect process.wait_for_exit(1m) == 141
    expect process.stderr() == """
      <stdin>:5:9: end 2: both teams scored, but only one can score in an end
        Blue: 0 1
                ^

      """
  })
}

test "a line that isn't UTF-8 refuses only its own game" {
  input = concat([good_game, "\nM", [0xfc], "ller*: 1\nB: 0\n\n", good_game])
  expect run_tool("", input) == CommandResult {
    exit_code: 1,
    stdout: "{good_sheet}\n{good_sheet}",
    stderr: "<stdin>:4:2: this isn't UTF-8 text\n  M\u{fffd}ller*: 1\n   ^\n",
  }
}

test "a file from Windows gives the same sheet, with its title and an extra end" {
  input = "\u{feff}# Club final\r\nEdin*: 0 0 0 2 0 0 0 1 0 1 0\r\nMouat: 0 0 1 0 0 0 3 0 0 0 2\r\n"
  stdout = """
    Club final
    End   |  1   2   3   4   5   6   7   8   9   10   11  | Total
    ------+-----------------------------------------------+------
    Edin  |  0*  0*  0*  2*  0   0   0   1*  0    1    0  |     4
    Mouat |  0   0   1   0   0*  0*  3*  0   0*   0*   2* |     6
    * hammer

    """
  expect run_tool("-", input) == CommandResult { stdout }
}

test "a message gives the name of the file, and the line's number in the whole of it" {
  input = "Ann*: 1 0\nBob: 0 2\n\nCy*: 0 2 0\nDi:  1 1 0\n\nEd: 8x\nFay*: 0x\n"
  stdout = """
    End |  1   2  | Total
    ----+---------+------
    Ann |  1*  0  |     1
    Bob |  0   2* |     2
    * hammer

    End |  1   2  | Total
    ----+---------+------
    Ed  |  8   X  |     8
    Fay |  0*  X  |     0
    * hammer   X not played

    """
  stderr = """
    week.txt:5:8: end 2: both teams scored, but only one can score in an end
      Di:  1 1 0
             ^

    """
  expect run_tool("week.txt", files: [("week.txt", input)])
    == CommandResult { exit_code: 1, stdout, stderr }
}

test "play after a concession gets a message and no sheet" {
  stderr = """
    <stdin>:1:11: end 3: no end can be played after an X
      Ann*: 3 X 1
                ^

    """
  expect run_tool("", input: "Ann*: 3 X 1\nBob: 0 X 0\n") == CommandResult { exit_code: 1, stderr }
}
