// What's dropped from a name or a title, and that all the rest is shown.
import server/scenarios { CommandResult }
import /src/main { run_tool }

with scenarios

test "an invisible character doesn't add a team" {
  input = """
    חיפה 2*: 2 0
    Ann\u{200b}: 0 1

    \u{200e}חיפה 2\u{200e}*: 3
    Red \u{2060} Rocks: 0

    \u{202a}Ann\u{202c}*: 1
    Red Ro\u{ad}cks\u{feff}: 0

    """
  stdout = """
    Rank  Team       GP  W  L  T  Pts  PF  PA  Steals  Forces  Hammer
    -----------------------------------------------------------------
       1  \u{200e}חיפה 2\u{200e}      2  2  0  0    4   5   1       0       1    100%
       2  Ann         2  1  1  0    2   2   2       0       0      0%
       3  Red Rocks   2  0  2  0    0   0   4       0       1       -

    """
  expect run_tool("--standings", input) == CommandResult { stdout }
}

test "a sheet drops invisible characters, and a name needs more than those" {
  input = """
    # Week\u{200e} 3
    \u{200f}O’Neil \u{200b}*: 1 0
    O'Neil: 0 2

    Bob*: 1
    \u{200b} \u{200e}: 0

    """
  stdout = """
    Week 3
    End    |  1   2  | Total
    -------+---------+------
    O’Neil |  1*  0  |     1
    O'Neil |  0   2* |     2
    * hammer

    """
  outcome = run_tool("", input)
  expect outcome.exit_code == 1 and outcome.stdout == stdout
  expect outcome.stderr.starts_with("<stdin>:6:1: the team has no name\n")
}
