// Colons in a name, and slips between a name and its scores.
import server/scenarios { CommandResult }
import /src/main { run_tool }
import /src/report

test "a doubled colon is refused, and doesn't make a team" with scenarios {
  outcome = run_tool("--standings", input: "Ann*: 2\nCy: 0\n\nAnn:: 1 0\nBob*: 0 0\n")
  expect outcome.exit_code == 1 and outcome.stdout == ""
  expect outcome.stderr.starts_with("<stdin>:4:4: ")
}

test "a name may have a colon inside it, but not at its end" with scenarios {
  input = "Club 2: B*: 1 0\nBob: 0 2\n\nBob: 0 1\nA\u{200b}nn: *: 1 Q\n"
  stdout = """
    End       |  1   2  | Total
    ----------+---------+------
    Club 2: B |  1*  0  |     1
    Bob       |  0   2* |     2
    * hammer

    """
  stderr = """
    <stdin>:5:5: a name can't end in a colon, so type just one before the scores
      A\u{200b}nn: *: 1 Q
         ^

    """
  expect run_tool("", input) == CommandResult { exit_code: 1, stdout, stderr }
}

table Stray | text: Str {
  colon     | ":"
  star      | "*"
  space     | " "
  wide      | "\u{3000}"
  hidden    | "\u{200b}"
}

test "no slip between a name and its scores makes another team" (strays: List<Stray>) {
  name = each("Ann", "Club 2: B")
  line = name + strays.map(stray => stray.text).join("") + ": 2"
  opponent = if line.contains("*") { "Zed" } else { "Zed*" }
  outcome = report.of_standings("{name}*: 2\nZed: 0\n\n{line}\n{opponent}: 0")

  // The table has a heading, a rule and two rows.
  if outcome.output is some(printed) { expect printed.lines().size == 4 }
  if not strays.has(:star) { expect outcome.refusals.is_empty() == not strays.has(:colon) }
}
