// Compares the whole conversion, from text to text, with a plain model of the spec.

// A game as it's typed. Each row has one character for each end.
data Typed { red: Text, blue: Text, red_starts: Bool }

fn Typed.input(self, gap: Str) -> Text {
  (red_star, blue_star) = if @red_starts { ("*", " ") } else { (" ", "*") }
  "Red{red_star}:{spread(@red, gap)}\nBlu{blue_star}:{spread(@blue, gap)}\n"
}

fn spread(row: Str, gap: Str) -> Text { row.char_list().map(c => "{gap}{c}").join("") }

fn scores(c: u8) -> Bool { c is '1'..='9' }

fn Typed.first_bad_end(self) -> Int? {
  for i in 0..max(@red.size, @blue.size) {
    if i >= @red.size or i >= @blue.size { return i }
    (red, blue) = (@red[i], @blue[i])
    if red == '9' or blue == '9' or (scores(red) and scores(blue)) { return i }
    if (red == 'X') != (blue == 'X') or (red != 'X' and @red[..i].contains("X")) { return i }
  }

  none
}

// Looks back for the latest score, where the real code carries the hammer forward.
fn Typed.red_has_hammer(self, end: Int) -> Bool {
  for i in reverse 0..end {
    if scores(@red[i]) { return false }
    if scores(@blue[i]) { return true }
  }

  @red_starts
}

// The words of a team's line on the sheet.
fn Typed.expected_words(self, is_red: Bool) -> Text {
  var words = if is_red { "Red |" } else { "Blu |" }, total = 0
  for i, c in (if is_red { @red } else { @blue }).bytes {
    words.add(" {Char(c)}")
    if c != 'X' and @red_has_hammer(i) == is_red { words.add("*") }
    if scores(c) { total += Int(c) - Int('0') }
  }

  "{words} | {total}"
}

fn check_against_model(typed: Typed, gap: Str) {
  converted = convert(typed.input(gap))
  if typed.first_bad_end() is some(end) {
    expect converted.sheets.is_empty()
    refusal = converted.refusals[0]
    expect refusal.message.starts_with("end {end + 1}:")

    // The caret is under that end's mark, or in the place after a row that stops short.
    start_of_end = "Red*:".size + end * (gap.size + 1)
    is_short = end == min(typed.red.size, typed.blue.size)
    expect refusal.offset == if is_short { start_of_end } else { start_of_end + gap.size }
  } else {
    expect converted.refusals.is_empty()
    rows = converted.sheets[0].lines()[2..4].map(line => line.words().list().join(" "))
    expect rows == [typed.expected_words(is_red: true), typed.expected_words(is_red: false)]
  }
}

test "every game of up to three ends matches the model" {
  var rows: List<Text> = ["0", "2", "9", "X"]
  for at in 0..4 + 16 {
    for last in ["0", "2", "9", "X"] { rows.push(rows[at] + last) }
  }

  red_starts = each(true, false)
  gap = each("", " ")
  for red in rows {
    for blue in rows { check_against_model(Typed { red, blue, red_starts }, gap) }
  }
}

type Stones = Int where 1 <= it <= 8
type Outcome = blank | red(Stones) | blue(Stones)
type Conceded = Int where 0 <= it <= 10

test "longer games match the model" (ends: List<Outcome>, conceded: Conceded, red_starts: Bool) {
  if ends.is_empty() and conceded == 0 { return }
  red = ends.map(end => if end is :red(n) { "{n}" } else { "0" }).join("") + "X".repeat(conceded)
  blue = ends.map(end => if end is :blue(n) { "{n}" } else { "0" }).join("") + "X".repeat(conceded)
  check_against_model(Typed { red, blue, red_starts }, " ")
}

test "no damage to the input causes a panic" (changes: List<(u8, u8)>, cut: u8) {
  var input = copy "\u{feff}# Final\r\nMüller*: 0 2 X\n北見:\t1 0 x\n\nA:08X\nB*:00X\n".bytes
  for (position, byte) in changes { input[Int(position) % input.size] = byte }
  for size in [input.size, Int(cut) % input.size] {
    for refusal in convert(input[..size]).refusals { expect refusal.render("in").lines().size == 3 }
  }
}
