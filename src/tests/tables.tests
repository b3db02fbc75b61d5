// When the command prints a table, and the figures in it.
import server/scenarios { CommandResult }
import /src/main { run_tool }
import /src/report

test "a file's standings are printed in place of its sheets" with scenarios {
  input = """
    # Week 1
    Red Rocks*: 0 2 0 0 0 1 X X
    Sweepers:   0 0 0 3 4 0 X X

    # Week 2
    Ann:        10020
    Red Rocks*: 01002

    # Week 3
    Sweepers: X
    Ann:      X F

    """
  stdout = """
    Rank  Team       GP  W  L  T  Pts  PF  PA  Steals  Forces  Hammer
    -----------------------------------------------------------------
       1  Sweepers    2  2  0  0    4   7   3       1       1    100%
       2  Ann         2  0  1  1    1   3   3       1       1    100%
       2  Red Rocks   2  0  1  1    1   6  10       0       0     33%

    """
  expect run_tool("--standings league.txt", files: [("league.txt", input)])
    == CommandResult { stdout }
}

test "a table counts steals and forces, and rounds a half percent up" with scenarios {
  input = """
    Red*: 0 0 2 0 1 0 1 0 0 0 0 0 1 X
    Blue: 0 0 0 2 0 2 0 1 1 1 1 1 0 X

    """
  stdout = """
    Rank  Team  GP  W  L  T  Pts  PF  PA  Steals  Forces  Hammer
    ------------------------------------------------------------
       1  Blue   1  1  0  0    2   9   5       4       3     67%
       2  Red    1  0  1  0    0   5   9       0       1     13%

    """
  expect run_tool("--standings", input) == CommandResult { stdout }
}

test "there's no table if a game can't be counted, or there are none" with scenarios {
  (input, message) = each(
    ("Red*: 1 0\nBlue: 0 2\n\nRed  Rocks*: 1 0\nRed Rocks: 0 2\n", "<stdin>:5:1: both teams"),
    ("Ann*: 1 0\nBob: 0 2\n\nRed Rocks*: 1 0\nRED  rocks: 0 2\n", "<stdin>:5:1: both teams"),
    ("Émile*: X X\némile: X X\n", "<stdin>:2:1: both teams"),
    ("Red*: X X\nBlue: X X\n\nAnn*: 1 0\nBob: 0 2\n", "<stdin>:1:7: no end was played"),
    ("\n", "linescore: the input has no games\n"),
  )
  outcome = run_tool("--standings", input)
  expect outcome.exit_code == 1 and outcome.stdout == ""
  expect outcome.stderr.starts_with(message)
}

test "the standings give every message in order, and no table" {
  outcome =
    report.of_standings("A*: X\nB: X\n\nA*: 1\nB: 0\n\nA*: 1\nB: 1\n\nA*: 1\nA: 0\n\nA*: 1\nB: 0")
  expect outcome.output is none
  expect outcome.refusals.map(refusal => refusal.line.number) == [1, 8, 11]
}

test "a game with no result is reported along with an impossible one" with scenarios {
  input = "Ann*: 1\nBob: 0\n\n# Week 2\nCy*:   x X\nDi: X X\n\nEd*: 9\nFay: 0\n"
  stderr = """
    <stdin>:5:8: no end was played, so add an F for the team that forfeited, or leave the game out
      Cy*:   x X
             ^
    <stdin>:8:6: end 1: a team can't score more than its 8 stones
      Ed*: 9
           ^

    """
  expect run_tool("--standings", input) == CommandResult { exit_code: 1, stderr }
}
