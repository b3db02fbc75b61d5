// Follows names from the text that's typed to the text that's printed.
import unicode
import ./tests/support/names { Piece, joined, rows_for }
import ./report

// Each row has ways to type one thing, with spaces between them. No two rows are the same thing,
// though many look alike.
table Letter   | forms: Str {
  u            | "u U"
  u_umlaut     | "ü Ü u\u{308} U\u{308}"
  a_ring       | "å Å \u{212b} a\u{30a} A\u{30a}"
  two_accents  | "ệ Ệ ê\u{323} ẹ\u{302} e\u{323}\u{302} E\u{302}\u{323}"
  j_caron      | "ǰ j\u{30c} J\u{30c}"
  i            | "i I"
  dotted_i     | "İ I\u{307} i\u{307}"
  dotless_i    | "ı"
  sharp_s      | "ß ẞ"
  double_s     | "ss SS"
  wide_u       | "\u{ff55} \u{ff35}"
  short_i      | "й Й и\u{306} И\u{306}"
  alpha        | "ᾴ ά\u{345} ᾼ\u{301} α\u{345}\u{301} Α\u{301}\u{345}"
  hangul       | "한 \u{1112}\u{1161}\u{11ab} 하\u{11ab}"
  apostrophe   | "' \u{2018} \u{2019}"
  like_a_quote | "\u{2bc}"
  backtick     | "`"
}

data Keystroke { letter: Letter, form: u8 }

fn Keystroke.text(self) -> Text {
  forms = @letter.forms.words().list()
  forms[Int(@form) % forms.size]
}

fn typed(keys: [Keystroke]) -> Text { "N" + keys.map(key => key.text()).join("") }

// Also checks that a game between the two names is refused exactly when they get one row.
fn are_one_team(a: Text, b: Text) -> Bool {
  has_one_row = rows_for([a, b]).size == 2
  expect report.tabulate("{a}*: 1\n{b}: 0").sheets.is_empty() == has_one_row
  has_one_row
}

test "two letters are one team's exactly when they're ways to type the same thing" {
  (a, b) = (each(Letter.all), each(Letter.all))
  for a_form in a.forms.words() {
    for b_form in b.forms.words() { expect are_one_team(a_form, b_form) == (a == b) }
  }
}

test "however a name is retyped it's the same team, and one more letter makes another" (
  letters: List<(Letter, u8, u8)>,
  extra: Keystroke,
  position: u8,
) {
  first = letters.map(((letter, form, _)) => Keystroke { letter, form })
  var second = letters.map(((letter, _, form)) => Keystroke { letter, form })
  expect are_one_team(typed(first), typed(second))

  second.insert(Int(position) % (second.size + 1), extra)
  expect not are_one_team(typed(first), typed(second))
}

test "every character is the same team when it's decomposed, and when its case is folded" {
  for code in 0x41..0x3_0000 {
    c = Char.of(u32(code)) else continue
    for other in [unicode.nfd("{c}"), unicode.fold_simple("{c}")] {
      if other != "{c}" { expect are_one_team("N{c}", "N{other}") }
    }
  }
}

table Stray | text: Str {
  colon     | ":"
  star      | "*"
  space     | " "
  wide      | "\u{3000}"
  hidden    | "\u{200b}"
}

test "no slip between a name and its scores makes another team" (strays: List<Stray>) {
  name = each("Ann", "Club 2: B")
  line = name + strays.map(stray => stray.text).join("") + ": 2"
  opponent = if line.contains("*") { "Zed" } else { "Zed*" }
  converted = report.tabulate("{name}*: 2\nZed: 0\n\n{line}\n{opponent}: 0")

  // The table has a heading, a rule and two rows.
  expect converted.sheets.all(printed => printed.lines().size == 4)
  if not strays.has(:star) {
    expect converted.refusals.is_empty() == not strays.has(:colon)
  }
}
