// The order of teams that are level on Pts.
import server/scenarios { CommandResult }
import /src/main { run_tool }

with scenarios

test "a tie is broken again among the teams that are still level" {
  input = """
    Di*: 1
    Cy: 0

    Di*: 1
    Bob: 0

    Cy*: 5
    Bob: 0

    Cy*: 5
    Ann: 0

    Bob*: 1
    Ann: 0

    Ann*: 2
    Di: 0

    Ann*: 6
    Ed: 0

    Bob*: 1
    Ed: 0

    """
  stdout = """
    Rank  Team  GP  W  L  T  Pts  PF  PA  Steals  Forces  Hammer
    ------------------------------------------------------------
       1  Di     3  2  1  0    4   2   2       0       0      0%
       2  Cy     3  2  1  0    4  10   1       0       1    100%
       3  Bob    4  2  2  0    4   2   6       0       1      0%
       4  Ann    4  2  2  0    4   8   6       0       1    100%
       5  Ed     2  0  2  0    0   0   7       0       1       -

    """
  expect run_tool("--standings", input) == CommandResult { stdout }
}

test "teams that beat each other in a circle share a rank" {
  input = """
    北見*: 2
    amy: 0

    amy*: 3
    Red  Rocks: 0

    Red Rocks*: 1
    北見: 0

    Ann*: 3 0 X F
    Zed:  0 0 X

    Zed*: 0 0
    Ann:  0 0

    """
  stdout = """
    Rank  Team       GP  W  L  T  Pts  PF  PA  Steals  Forces  Hammer
    -----------------------------------------------------------------
       1  Zed         2  1  0  1    3   0   3       0       0       -
       2  Red Rocks   2  1  1  0    2   1   3       0       0      0%
       2  amy         2  1  1  0    2   3   2       0       0    100%
       2  北見        2  1  1  0    2   2   1       0       1    100%
       5  Ann         2  0  1  1    1   3   0       0       0    100%

    """
  expect run_tool("--standings", input) == CommandResult { stdout }
}

test "teams that share a rank are listed by the names shown" {
  input = """
    De Vries*: 1
    zed: 0

    Zed*: 1
    de Vries: 0

    de Vries*: 0
    bo: 0

    bo*: 0
    Al: 0

    Al*: 1
    Ed: 0

    """
  stdout = """
    Rank  Team      GP  W  L  T  Pts  PF  PA  Steals  Forces  Hammer
    ----------------------------------------------------------------
       1  Al         2  1  0  1    3   1   0       0       0      0%
       1  de Vries   3  1  1  1    3   1   1       0       1      0%
       3  Zed        2  1  1  0    2   1   1       0       1      0%
       3  bo         2  0  0  2    2   0   0       0       0       -
       5  Ed         1  0  1  0    0   0   1       0       1       -

    """
  expect run_tool("--standings", input) == CommandResult { stdout }
}
