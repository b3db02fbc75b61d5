// Forfeits, from the text that's typed to the text that's printed.
import server/scenarios { CommandResult }
import /src/main { run_tool }

with scenarios

test "a sheet ends by saying who forfeited" {
  input = """
    Red*: 2 0 3 X F
    Blue: 0 1 0 X

    Ann: XX
    Bob: XX f

    Cy:  01
    Di*: 10F

    """
  stdout = """
    End  |  1   2   3   4  | Total
    -----+-----------------+------
    Red  |  2*  0   3*  X  |     5
    Blue |  0   1*  0   X  |     1
    * hammer   X not played
    Red forfeited

    End |  1   2  | Total
    ----+---------+------
    Ann |  X   X  |     0
    Bob |  X   X  |     0
    * hammer   X not played
    Bob forfeited

    End |  1   2  | Total
    ----+---------+------
    Cy  |  0   1* |     1
    Di  |  1*  0  |     1
    * hammer
    Di forfeited

    """
  expect run_tool("", input) == CommandResult { stdout }
}

test "two forfeits are refused, but a sheet may be all X with one name twice" {
  input = """
    Red*: 1 X F
    Blue: 0 X F

    Ann*: X
    Ann: X

    """
  stdout = """
    End |  1  | Total
    ----+-----+------
    Ann |  X  |     0
    Ann |  X  |     0
    * hammer   X not played

    """
  outcome = run_tool("", input)
  expect outcome.exit_code == 1 and outcome.stdout == stdout
  expect outcome.stderr.starts_with("<stdin>:2:11: both teams have an F")
}

test "a line with two Fs is refused at the first, after games with odd titles" {
  input = "\u{200b}# Draw at 19:30\nAnn*: 1\nBob: 0\n\n#\nCy: 0\nDi*: 2\n\nEd*: 1 F F\nFay: 0\n"
  stdout = """
    Draw at 19:30
    End |  1  | Total
    ----+-----+------
    Ann |  1* |     1
    Bob |  0  |     0
    * hammer


    End |  1  | Total
    ----+-----+------
    Cy  |  0  |     0
    Di  |  2* |     2
    * hammer

    """
  outcome = run_tool("", input)
  expect outcome.exit_code == 1 and outcome.stdout == stdout
  expect outcome.stderr.starts_with("<stdin>:9:8: expected a score")
}
