// Right-to-left names, which must read as they were typed and leave the scores in order.
import printf
import unicode
import server/scenarios { CommandResult }
import /src/conversion
import /src/main { run_tool }
import /src/message
import /src/report
import ./support/names { Piece, joined, rows_for }
import ./support/tidy_model { tidied }

test "a sheet has no marks inside a right-to-left name with a number or a colon" with scenarios {
  input = "نادي 6 أكتوبر*: 2 0 1\nBob: 0 1 0\n\nמכבי: חיפה*: 1 X\nחיפה 2: 0 X F\n"
  stdout = """
    End           |  1   2   3  | Total
    --------------+-------------+------
    \u{200e}نادي 6 أكتوبر\u{200e} |  2*  0   1* |     3
    Bob           |  0   1*  0  |     1
    * hammer

    End        |  1   2  | Total
    -----------+---------+------
    \u{200e}מכבי: חיפה\u{200e} |  1*  X  |     1
    \u{200e}חיפה 2\u{200e}     |  0   X  |     0
    * hammer   X not played
    \u{200e}חיפה 2\u{200e} forfeited

    """
  expect run_tool("", input) == CommandResult { stdout }
}

test "a message has no marks inside a right-to-left name" with scenarios {
  outcome = run_tool("", input: "Bob*: 2 1\nמכבי 2 חיפה: 0 1\n")
  expect outcome.exit_code == 1 and outcome.stdout == ""
  expect outcome.stderr.lines()[1..] == ["  \u{200e}מכבי 2 חיפה\u{200e}: 0 1", "{" ".repeat(17)}^"]
}

test "a message keeps its direction marks on the way to standard error" with scenarios {
  expect run_tool("", input: "קטר*: 9\nB: 0").stderr.lines()[1] == "  \u{200e}קטר\u{200e}*: 9"
}

// A name that's printed whole between two marks reads as it would alone on a left-to-right line,
// and can't affect what follows it.
fn marked(name: Str) -> Text { "\u{200e}{name}\u{200e}" }

// A tidy name that has right-to-left text among any other pieces.
fn mixed_name(before: [Piece], after: [Piece]) -> Text {
  name = joined((before + [Piece.hebrew] + after).filter(piece => piece != :override))
  unicode.words(unicode.trim_where(name, c => c.is_space() or c is '#' | ':')).join(" ")
}

test "a right-to-left name is whole and between two marks, on a sheet and in a table" (
  before: List<Piece>,
  after: List<Piece>,
) {
  name = mixed_name(before, after)
  lines = conversion.convert("{name}*: 2 F\nZ: 0").sheets[0].lines()
  expect lines[2].starts_with("{marked(name)} ") and lines[2].count("\u{200e}") == 2
  expect lines[5] == "{marked(name)} forfeited"

  row = rows_for([name])[0]
  expect row.starts_with("   1  {marked(name)} ") and row.count("\u{200e}") == 2
}

fn message_for(text: Str, input_name: Str = "in") -> List<Text> {
  message.render(conversion.convert(text).refusals[0], input_name).lines().map(line => copy line)
}

test "a right-to-left name is whole and between two marks in a message, whatever the mistake" (
  before: List<Piece>,
  after: List<Piece>,
) {
  name = mixed_name(before, after)
  for rest in ["*: 9 0", ": 2 0", "*:", "**: 2 0", "*: 2 O", "*: 2 0 B: 0 1"] {
    expect message_for("{name}{rest}\nZ: 0 1")[1] == "  {marked(name)}{rest}"
  }

  // The star is misplaced, or the colon is doubled or missing.
  expect message_for("* {name}: 2 0")[1] == "  {marked("* {name}")}: 2 0"
  expect message_for("{name}:: 2 0")[1] == "  {marked("{name}:")}: 2 0"
  if not name.contains(":") {
    expect message_for("{name}* 2 0")[1] == "  {marked(name)}* 2 0"
  }

  // A lone CR joins two teams' lines.
  expect message_for("{name}: 2 0\r{name}*: 0 1")[1]
    == "  {marked(name)}: 2 0\u{fffd}{marked(name)}*: 0 1"

  // It's in a title, or it's the file's name.
  expect message_for("# {name}")[1] == "  {marked("# {name}")}"
  expect message_for("Z", input_name: name)[0].starts_with("{marked(name)}:1:1: expected")
}

test "with no colon or star to end it, a name goes as far as its right-to-left text"
    with scenarios {
  expect message_for("نادي 6 أكتوبر 2 0 1")[1] == "  {marked("نادي 6 أكتوبر ")}2 0 1"

  outcome = run_tool("", input: "نادي 6 أكتوبر 2 0 1\nBob*: 0 1 0\n")
  expect outcome.exit_code == 1 and outcome.stdout == ""
  expect outcome.stderr.lines()[1] == "  {marked("نادي 6 أكتوبر ")}2 0 1"
}

test "scores after a right-to-left name are kept in order by invisible marks" {
  mark = "\u{200e}"
  expect conversion.convert("קטר*: 2 0\nB: 0 1").sheets[0].lines()[2]
    == "{mark}קטר{mark} |  2*  0  |     2"
  expect message.render(conversion.convert("קטר*: 9 0\nB: 0 1").refusals[0], "in").lines()[1..]
    == ["  {mark}קטר{mark}*: 9 0", "        ^"]
}

const right_to_left_scripts: List<unicode.Script> = [
  :adlam,
  :arabic,
  :garay,
  :hanifi_rohingya,
  :hebrew,
  :mandaic,
  :nko,
  :syriac,
  :thaana,
]

// By Unicode's bidirectional rules, a line takes its direction from its first letter, and a number
// takes it from the last letter before it. The mark U+200E counts as a left-to-right letter.
fn shows_numbers_in_order(line: Str) -> Bool {
  var is_reversed: Bool? = none
  for c in line.chars {
    if c is '0'..='9' and is_reversed == true { return false }
    if not (unicode.is_letter(c) or c == '\u{200e}') { continue }
    is_right_to_left = right_to_left_scripts.has(unicode.script(c))
    if is_right_to_left and is_reversed is none { return false }
    is_reversed = is_right_to_left
  }

  true
}

// A name's own numbers follow its direction. It's tidied on a sheet, but not in a message.
fn without_own_numbers(line: Str, name: Str) -> Text {
  var masked: Text = line
  for shown in [tidied(name), printf.replace_control_chars(name)] {
    masked = masked.replace("\u{200e}{shown}\u{200e}", "\u{200e}{shown.replace("2", "_")}\u{200e}")
  }

  masked
}

// Tries the text as a name, as a slip among the scores and as the name of the file.
fn check_order(text: Str) {
  converted = conversion.convert("{text}*: 2 0\nB: 0 1\n\n{text}*: 2 {text} 9\nB: 0 1 0")
  for printed in converted.sheets
      + converted.refusals.map(refusal => message.render(refusal, text)) {
    for line in printed.lines() {
      expect shows_numbers_in_order(without_own_numbers(line, text))
      expect line.chars.all(c => c == '\u{200e}' or not c.is_unsafe_to_print())
    }
  }
}

test "no right-to-left letter changes the order of the numbers after a name" {
  for code in 0..0x2_0000 {
    if Char.of(u32(code)) is some(c) and right_to_left_scripts.has(unicode.script(c)) {
      check_order("{c}")
    }
  }
}

test "no mix of directions changes the order of the numbers after a name" (pieces: List<Piece>) {
  check_order(joined(pieces))
}
