// Tests the command itself, by running the real main on a simulated machine.
import server/scenarios { CommandResult, run_command, start_command }

with scenarios

// Runs the command once, on a new machine that has just these files.
pub fn run_tool(arguments: Str, input: [u8] = [], files: [(Str, [u8])] = []) -> CommandResult {
  var outcome: CommandResult? = none
  scenarios.run(main, autostart: false, files: files, () => {
    outcome = run_command(arguments, input)
  })

  outcome else panic("the scene runs once")
}

const good_game = "Red*: 0 2 X\nBlue: 1 0 X\n"
const bad_game = "Red*: 0 2\nBlue: 0 1\n"

const good_sheet = """
  End  |  1   2   3  | Total
  -----+-------------+------
  Red  |  0*  2*  X  |     2
  Blue |  1   0   X  |     1
  * hammer   X not played

  """

test "a file and standard input give the same sheet" {
  expect run_tool("good", files: [("good", good_game)]) == CommandResult { stdout: good_sheet }
  expect run_tool("", input: good_game) == CommandResult { stdout: good_sheet }
  expect run_tool("-", input: good_game) == CommandResult { stdout: good_sheet }
}

test "a refused game gets a message and no sheet" {
  message = """
    bad:2:9: end 2: both teams scored, but only one can score in an end
      Blue: 0 1
              ^

    """
  expect run_tool("bad", files: [("bad", bad_game)])
    == CommandResult { exit_code: 1, stderr: message }
}

test "the games around a refused one still get their sheets" {
  outcome = run_tool("", input: [good_game, bad_game, good_game, bad_game].join("\n"))
  expect outcome.exit_code == 1
  expect outcome.stdout == "{good_sheet}\n{good_sheet}"
  expect outcome.stderr.contains("<stdin>:5:9: end 2: both teams scored")
  expect outcome.stderr.contains("<stdin>:11:9: end 2: both teams scored")
}

test "an input with no games, or one that can't be read, isn't a success" {
  expect run_tool("", input: "\n")
    == CommandResult { exit_code: 1, stderr: "linescore: the input has no games\n" }
  expect run_tool("x")
    == CommandResult { exit_code: 2, stderr: "linescore: \"x\": no such file or folder\n" }
  expect run_tool("good bad", files: [("good", good_game), ("bad", bad_game)]).exit_code == 2
}

test "the help shows the notation" {
  help = run_tool("--help").stdout
  for words in ["Red*: 0 2 0 1 X X", "--standings", "An F after", "a title", "starts with #"] {
    expect help.contains(words)
  }
}

test "a reader that goes away ends the tool with 141" {
  scenarios.run(main, autostart: false, files: [("good", good_game)], () => {
    process = start_command("good")
    process.close_output()
    expect process.wait_for_exit(1m) == 141
  })
}

test "a refused game is reported even if the reader goes away" {
  scenarios.run(main, autostart: false, () => {
    process = start_command("")
    process.close_output()
    process.type_text("{good_game}\n{bad_game}")
    process.close_input()
    expect process.wait_for_exit(1m) == 141
    expect process.stderr() == """
      <stdin>:5:9: end 2: both teams scored, but only one can score in an end
        Blue: 0 1
                ^

      """
  })
}

test "a line that isn't UTF-8 refuses only its own game" {
  input = concat([good_game, "\nM", [0xfc], "ller*: 1\nB: 0\n\n", good_game])
  expect run_tool("", input) == CommandResult {
    exit_code: 1,
    stdout: "{good_sheet}\n{good_sheet}",
    stderr: "<stdin>:4:2: this isn't UTF-8 text\n  M\u{fffd}ller*: 1\n   ^\n",
  }
}
