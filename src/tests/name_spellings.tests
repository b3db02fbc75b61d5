// Which names are one team in the standings, and how that team is spelled there.
import server/scenarios { CommandResult }
import /src/main { run_tool }

with scenarios

test "a sheet shows its names as they were typed, and Ann may play ANN" {
  stdout = """
    End |  1   2  | Total
    ----+---------+------
    Ann |  1*  0  |     1
    ANN |  0   2* |     2
    * hammer

    End |  1  | Total
    ----+-----+------
    ann |  X  |     0
    Ann |  X  |     0
    * hammer   X not played
    ann forfeited

    """
  expect run_tool("", input: "Ann*: 1 0\nANN: 0 2\n\nann: X F\nAnn: X\n")
    == CommandResult { stdout }
}

test "a slip in capitals doesn't add a team" {
  input = """
    # Week 1
    Macdonald*: 2 0 0 1 0 3 X X
    Patel:      0 1 0 0 1 0 X X

    # Week 2
    Tanaka*:   1 0 2 0
    MacDonald: 0 2 0 0

    # Week 3
    MacDonald*: 0 1 1
    Patel:      1 0 0

    """
  stdout = """
    Rank  Team       GP  W  L  T  Pts  PF  PA  Steals  Forces  Hammer
    -----------------------------------------------------------------
       1  MacDonald   3  2  1  0    4  10   6       1       3     50%
       2  Tanaka      1  1  0  0    2   3   2       0       0     50%
       3  Patel       2  0  2  0    0   3   8       1       2      0%

    """
  expect run_tool("--standings league.txt", files: [("league.txt", input)])
    == CommandResult { stdout }
}

test "capitals are ignored letter for letter, in any alphabet" {
  input = """
    Müller*: 2 0
    Muller: 0 1

    MÜLLER*: 1
    Weiß: 0

    Weiss*: 3
    Müller: 0

    Орлов*: 1
    Weiss: 0

    ОРЛОВ*: 0
    Weiß: 2

    Орлов*: 0
    Muller: 0

    """
  stdout = """
    Rank  Team    GP  W  L  T  Pts  PF  PA  Steals  Forces  Hammer
    --------------------------------------------------------------
       1  Müller   3  2  1  0    4   3   4       0       1     50%
       2  Орлов    3  1  1  1    3   1   2       0       0      0%
       3  Weiss    2  1  1  0    2   3   1       0       1    100%
       3  Weiß     2  1  1  0    2   2   1       1       1       -
       5  Muller   2  0  1  1    1   1   2       0       0      0%

    """
  expect run_tool("--standings", input) == CommandResult { stdout }
}

test "the kind of apostrophe and an accent's encoding don't add a team" {
  input = """
    O’Neil*: 2 0
    Müller: 0 1

    Mu\u{308}ller*: 3
    O'Neil: 0

    O’Neil*: 1
    Muller: 0

    MU\u{308}LLER*: 0 2
    ONeil: 0 0

    Müller*: 1
    Muller: 0

    """
  stdout = """
    Rank  Team    GP  W  L  T  Pts  PF  PA  Steals  Forces  Hammer
    --------------------------------------------------------------
       1  Müller   4  3  1  0    6   7   2       0       0     50%
       2  O’Neil   3  2  1  0    4   3   4       0       1     50%
       3  Muller   2  0  2  0    0   0   2       0       2       -
       3  ONeil    1  0  1  0    0   0   2       0       0       -

    """
  expect run_tool("--standings", input) == CommandResult { stdout }
}

test "a team can't play itself under another apostrophe or encoding" {
  input = "Ann*: 1\nBob: 0\n\nRock 'n' Café*: 1 0\nrock ‘n’ cafe\u{301}: 0 2\n"
  outcome = run_tool("--standings", input)
  expect outcome.exit_code == 1 and outcome.stdout == ""
  expect outcome.stderr.starts_with("<stdin>:5:1: both teams have the same name")
}

test "spellings are counted once their spaces are tidied, and in forfeits too" {
  input = """
    RED  ROCKS: X
    Ann: X F

    Ann*: 4
    Cy: 0

    Ann*: 2
    Di: 0

    Red Rocks*: 1
    Cy: 0

    Di*: 1
    Red   Rocks: 0

    """
  stdout = """
    Rank  Team       GP  W  L  T  Pts  PF  PA  Steals  Forces  Hammer
    -----------------------------------------------------------------
       1  Red Rocks   3  2  1  0    4   1   1       0       1      0%
       2  Ann         3  2  1  0    4   6   0       0       0    100%
       3  Di          2  1  1  0    2   1   2       0       0      0%
       4  Cy          2  0  2  0    0   0   5       0       1       -

    """
  expect run_tool("--standings", input) == CommandResult { stdout }
}

test "a capital settles which of two equally common spellings is shown" {
  input = """
    北見*: 2
    ann: 0

    ann*: 3
    Red  Rocks: 0

    Red Rocks*: 1
    北見: 0

    Ann*: 3 0 X F
    Zed:  0 0 X

    Zed*: 0 0
    Ann:  0 0

    """
  stdout = """
    Rank  Team       GP  W  L  T  Pts  PF  PA  Steals  Forces  Hammer
    -----------------------------------------------------------------
       1  Zed         2  1  0  1    3   0   3       0       0       -
       2  Ann         4  1  2  1    3   6   2       0       0    100%
       3  Red Rocks   2  1  1  0    2   1   3       0       0      0%
       4  北見        2  1  1  0    2   2   1       0       1    100%

    """
  expect run_tool("--standings", input) == CommandResult { stdout }
}
