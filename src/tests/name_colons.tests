// Colons in a name, and slips between a name and its scores.
import server/scenarios { CommandResult }
import /src/main { run_tool }

with scenarios

test "a doubled colon is refused, and doesn't make a team" {
  outcome = run_tool("--standings", input: "Ann*: 2\nCy: 0\n\nAnn:: 1 0\nBob*: 0 0\n")
  expect outcome.exit_code == 1 and outcome.stdout == ""
  expect outcome.stderr.starts_with("<stdin>:4:4: ")
}

test "a name may have a colon inside it, but not at its end" {
  input = "Club 2: B*: 1 0\nBob: 0 2\n\nBob: 0 1\nA\u{200b}nn: *: 1 Q\n"
  stdout = """
    End       |  1   2  | Total
    ----------+---------+------
    Club 2: B |  1*  0  |     1
    Bob       |  0   2* |     2
    * hammer

    """
  stderr = """
    <stdin>:5:5: a name can't end in a colon, so type just one before the scores
      A\u{200b}nn: *: 1 Q
         ^

    """
  expect run_tool("", input) == CommandResult { exit_code: 1, stdout, stderr }
}
