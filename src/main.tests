// These tests run the real main on a simulated machine.
import server/scenarios { CommandResult, run_command, start_command }

const good_game = "Red*: 0 2 X\nBlue: 1 0 X\n"
const bad_game = "Red*: 0 2\nBlue: 0 1\n"

const good_sheet = """
  End  |  1   2   3  | Total
  -----+-------------+------
  Red  |  0*  2*  X  |     2
  Blue |  1   0   X  |     1
  * hammer   X not played

  """

fn with_tool(scene: fn()) {
  scenarios.run(main, autostart: false, files: [("good", good_game), ("bad", bad_game)], scene)
}

test "a file and standard input give the same sheet" with scenarios {
  with_tool(() => {
    expect run_command("good") == CommandResult { stdout: good_sheet }
    expect run_command("", input: good_game) == CommandResult { stdout: good_sheet }
    expect run_command("-", input: good_game) == CommandResult { stdout: good_sheet }
  })
}

test "a refused game gets a message and no sheet" with scenarios {
  message = """
    bad:2:9: end 2: both teams scored, but only one can score in an end
      Blue: 0 1
              ^

    """
  with_tool(() => {
    expect run_command("bad") == CommandResult { exit_code: 1, stderr: message }
  })
}

test "the games around a refused one still get their sheets" with scenarios {
  with_tool(() => {
    outcome = run_command("", input: [good_game, bad_game, good_game, bad_game].join("\n"))
    expect outcome.exit_code == 1
    expect outcome.stdout == "{good_sheet}\n{good_sheet}"
    expect outcome.stderr.contains("<stdin>:5:9: end 2: both teams scored")
    expect outcome.stderr.contains("<stdin>:11:9: end 2: both teams scored")
  })
}

test "an input with no games, or one that can't be read, isn't a success" with scenarios {
  with_tool(() => {
    expect run_command("", input: "\n")
      == CommandResult { exit_code: 1, stderr: "linescore: the input has no games\n" }
    expect run_command("x")
      == CommandResult { exit_code: 2, stderr: "linescore: \"x\": no such file or folder\n" }
    expect run_command("good bad").exit_code == 2
  })
}

test "the help shows the notation" with scenarios {
  with_tool(() => {
    expect run_command("--help").stdout.contains("Red*: 0 2 0 1 X X")
  })
}

test "a reader that goes away ends the tool with 141" with scenarios {
  with_tool(() => {
    process = start_command("good")
    process.close_output()
    expect process.wait_for_exit(1m) == 141
  })
}
