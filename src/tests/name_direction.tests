// Right-to-left names, which must read as they were typed and leave the scores in order.
import server/scenarios { CommandResult }
import /src/main { run_tool }

with scenarios

test "a sheet has no marks inside a right-to-left name with a number or a colon" {
  input = "نادي 6 أكتوبر*: 2 0 1\nBob: 0 1 0\n\nמכבי: חיפה*: 1 X\nחיפה 2: 0 X F\n"
  stdout = """
    End           |  1   2   3  | Total
    --------------+-------------+------
    \u{200e}نادي 6 أكتوبر\u{200e} |  2*  0   1* |     3
    Bob           |  0   1*  0  |     1
    * hammer

    End        |  1   2  | Total
    -----------+---------+------
    \u{200e}מכבי: חיפה\u{200e} |  1*  X  |     1
    \u{200e}חיפה 2\u{200e}     |  0   X  |     0
    * hammer   X not played
    \u{200e}חיפה 2\u{200e} forfeited

    """
  expect run_tool("", input) == CommandResult { stdout }
}

test "a message has no marks inside a right-to-left name" {
  outcome = run_tool("", input: "Bob*: 2 1\nמכבי 2 חיפה: 0 1\n")
  expect outcome.exit_code == 1 and outcome.stdout == ""
  expect outcome.stderr.lines()[1..] == ["  \u{200e}מכבי 2 חיפה\u{200e}: 0 1", "{" ".repeat(17)}^"]
}

test "a message keeps its direction marks on the way to standard error" {
  expect run_tool("", input: "קטר*: 9\nB: 0").stderr.lines()[1] == "  \u{200e}קטר\u{200e}*: 9"
}
