// What's dropped from a name or a title, and that all the rest is shown.
import server/scenarios { CommandResult }
import /src/conversion
import /src/display
import /src/main { run_tool }
import /src/report
import ./support/names { Piece, rows_for }
import ./support/tidy_model { tidied }

test "an invisible character doesn't add a team" with scenarios {
  input = """
    חיפה 2*: 2 0
    Ann\u{200b}: 0 1

    \u{200e}חיפה 2\u{200e}*: 3
    Red \u{2060} Rocks: 0

    \u{202a}Ann\u{202c}*: 1
    Red Ro\u{ad}cks\u{feff}: 0

    """
  stdout = """
    Rank  Team       GP  W  L  T  Pts  PF  PA  Steals  Forces  Hammer
    -----------------------------------------------------------------
       1  \u{200e}חיפה 2\u{200e}      2  2  0  0    4   5   1       0       1    100%
       2  Ann         2  1  1  0    2   2   2       0       0      0%
       3  Red Rocks   2  0  2  0    0   0   4       0       1       -

    """
  expect run_tool("--standings", input) == CommandResult { stdout }
}

test "a sheet drops invisible characters, and a name needs more than those" with scenarios {
  input = """
    # Week\u{200e} 3
    \u{200f}O’Neil \u{200b}*: 1 0
    O'Neil: 0 2

    Bob*: 1
    \u{200b} \u{200e}: 0

    """
  stdout = """
    Week 3
    End    |  1   2  | Total
    -------+---------+------
    O’Neil |  1*  0  |     1
    O'Neil |  0   2* |     2
    * hammer

    """
  outcome = run_tool("", input)
  expect outcome.exit_code == 1 and outcome.stdout == stdout
  expect outcome.stderr.starts_with("<stdin>:6:1: the team has no name\n")
}

// A piece of a name, and the invisible character that comes before it, if there is one.
data Pasted { hidden: u8?, piece: Piece? }

fn with_hidden(parts: [Pasted]) -> Text {
  var text = ""
  for part in parts {
    if part.hidden is some(n) {
      text.push_char(tidy_model.dropped[Int(n) % tidy_model.dropped.size])
    }

    if part.piece is some(piece) { text.add(piece.text) }
  }

  text
}

fn without_hidden(parts: [Pasted]) -> Text {
  with_hidden(parts.map(part => Pasted { ..part, hidden: none }))
}

fn check_same_output(a: Str, b: Str) {
  expect conversion.convert(a).sheets == conversion.convert(b).sheets
  expect report.of_standings(a).output == report.of_standings(b).output
  expect conversion.convert(a).refusals.map(refusal => copy refusal.message)
    == conversion.convert(b).refusals.map(refusal => copy refusal.message)
}

test "invisible characters in a name change no sheet, table or refusal" (parts: List<Pasted>) {
  (pasted, clean) = (with_hidden(parts), without_hidden(parts))
  check_same_output(
    "{pasted}*: 2\nZed: 0\n\nZed*: 1\n{clean}: 0",
    "{clean}*: 2\nZed: 0\n\nZed*: 1\n{clean}: 0",
  )
}

test "each invisible character is dropped from a title, even before its #" {
  c = each(tidy_model.dropped)
  check_same_output("{c} {c}#{c} Week {c} 3{c}\nA*: 1\nB: 0", "# Week 3\nA*: 1\nB: 0")
  check_same_output("{c}# Draw 19:30\nA*: 0 1", "# Draw 19:30\nA*: 0 1")
}

test "a name that's copied from a sheet or a table is the same team" (parts: List<Pasted>) {
  name = with_hidden(parts)
  sheets = conversion.convert("{name}*: 2\nZed: 0").sheets
  sheet = sheets.first() else return

  // Each copy has the padding that follows the name.
  (from_sheet, _) = sheet.lines()[2].cut('|')
  (from_table, _) = rows_for([name])[0].trim_prefix("   1  ").cut_text("1  1  0  0")
  expect rows_for([name, from_sheet, from_table]) == rows_for([name, name, name])
}

// Leaves out what the notation reserves, and the text that the tests of direction cover.
fn plain_text(drawn: Str) -> Text {
  var text = ""
  for c in drawn.chars {
    is_reserved = c is '*' | '\n'..='\r' | '\u{85}' | '\u{2028}' | '\u{2029}'
    if not is_reserved and not display.is_right_to_left(c) { text.push_char(c) }
  }

  text
}

fn check_shown_in_full(title: Str, top_name: Str, bottom_name: Str) {
  converted = conversion.convert("#{title}\n{top_name}*: 1\n{bottom_name}: 0")
  if tidied(top_name).ends_with(":") or tidied(bottom_name).ends_with(":") {
    expect converted.refusals[0].message.starts_with("a name can't end in a colon")
    return
  }

  lines = converted.sheets[0].lines()
  expect lines[0] == tidied(title)
  expect lines[3].strip_suffix(" |  1* |     1")?.trim_end() == tidied(top_name)
  expect lines[4].strip_suffix(" |  0  |     0")?.trim_end() == tidied(bottom_name)
}

test "a title and the names are shown in full, whatever they are" (title: Text, a: Text, b: Text) {
  check_shown_in_full(plain_text(title), "A{plain_text(a)}", "B{plain_text(b)}")
}

test "just the listed characters are dropped from a title or a name" {
  for block in 0..0x110 {
    var text = ""
    for code in block * 0x1000..(block + 1) * 0x1000 {
      if Char.of(u32(code)) is some(c) { text.push_char(c) }
    }

    text = plain_text(text)
    check_shown_in_full(text, "A{text}A", "B")
  }
}

test "long titles and names are shown in full, with any kind of space tidied" {
  text = "Royal\u{a0}\u{a0}Caledonian\u{3000}#2: ".repeat(200)
  check_shown_in_full("{text}*", "A{text}A ", "B{text}B ")
}
