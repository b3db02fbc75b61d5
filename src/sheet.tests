import ./linescore { Linescore }
import ./tests/support/compact_marks { marks }

fn sheet(top_name: Str, top: Str, bottom_name: Str, bottom: Str, first_hammer: Side) -> Text {
  score = Linescore.new(marks(top), marks(bottom))
  render(Game { top_name, bottom_name, first_hammer, score })
}

test "a full game, with an extra end" {
  expect sheet("Edin", "02000030010", "Mouat", "00120000301", :top) == """
    End   |  1   2   3   4   5   6   7   8   9   10   11  | Total
    ------+-----------------------------------------------+------
    Edin  |  0*  2*  0   0*  0*  0*  3*  0   0    1*   0  |     6
    Mouat |  0   0   1*  2   0   0   0   0*  3*   0    1* |     7
    * hammer

    """
}

test "the ends after a concession have an X and no hammer" {
  expect sheet("A", "0840XX", "B", "0000XX", :bottom) == """
    End |  1   2   3   4   5   6  | Total
    ----+-------------------------+------
    A   |  0   8   4   0   X   X  |    12
    B   |  0*  0*  0*  0*  X   X  |     0
    * hammer   X not played

    """
}

test "names are padded by their width on screen" {
  expect sheet("ロコ・ソラーレ", "1", "Tirinzo\u{301}ni", "0", :top).lines()[..4] == [
    "End            |  1  | Total",
    "---------------+-----+------",
    "ロコ・ソラーレ |  1* |     1",
    "Tirinzo\u{301}ni      |  0  |     0",
  ]
}

test "a name can't send commands to the terminal" {
  expect sheet("\u{1b}[2J", "1", "B", "0", :top).lines()[2] == "\u{fffd}[2J |  1* |     1"
}

test "the table's lines are all as wide as each other" (
  top_name: Text,
  bottom_name: Text,
  ends: u8,
) {
  lines = sheet(top_name, "8".repeat(ends), bottom_name, "0".repeat(ends), :top).lines()
  expect lines.size == 5
  expect lines[..4].all(line => width(line) == lines[0].size)
}

test "a title goes above the table, and is made safe to print" {
  score = Linescore.new(marks("1"), marks("0"))
  game = Game { title: "Final\u{7}", top_name: "A", bottom_name: "B", first_hammer: :top, score }
  expect render(game).lines()[..2] == ["Final\u{fffd}", "End |  1  | Total"]
}

fn total_column(text: Str) -> List<Text> { text.lines()[..4].map(line => copy line.last_bytes(8)) }

test "a total that's wider than its heading widens the column" {
  (eights, zeros) = ("8".repeat(12_500), "0".repeat(12_500))
  expect total_column(sheet("A", eights, "B", zeros, :top))
    == ["|  Total", "+-------", "| 100000", "|      0"]
  expect total_column(sheet("A", zeros, "B", eights, :top))
    == ["|  Total", "+-------", "|      0", "| 100000"]
}
