// Which names are one team in the standings, and how that team is spelled there.
import unicode
import server/scenarios { CommandResult }
import /src/main { run_tool }
import /src/report
import ./support/names { rows_for }

test "a sheet shows its names as they were typed, and Ann may play ANN" with scenarios {
  stdout = """
    End |  1   2  | Total
    ----+---------+------
    Ann |  1*  0  |     1
    ANN |  0   2* |     2
    * hammer

    End |  1  | Total
    ----+-----+------
    ann |  X  |     0
    Ann |  X  |     0
    * hammer   X not played
    ann forfeited

    """
  expect run_tool("", input: "Ann*: 1 0\nANN: 0 2\n\nann: X F\nAnn: X\n")
    == CommandResult { stdout }
}

test "a slip in capitals doesn't add a team" with scenarios {
  input = """
    # Week 1
    Macdonald*: 2 0 0 1 0 3 X X
    Patel:      0 1 0 0 1 0 X X

    # Week 2
    Tanaka*:   1 0 2 0
    MacDonald: 0 2 0 0

    # Week 3
    MacDonald*: 0 1 1
    Patel:      1 0 0

    """
  stdout = """
    Rank  Team       GP  W  L  T  Pts  PF  PA  Steals  Forces  Hammer
    -----------------------------------------------------------------
       1  MacDonald   3  2  1  0    4  10   6       1       3     50%
       2  Tanaka      1  1  0  0    2   3   2       0       0     50%
       3  Patel       2  0  2  0    0   3   8       1       2      0%

    """
  expect run_tool("--standings league.txt", files: [("league.txt", input)])
    == CommandResult { stdout }
}

test "capitals are ignored letter for letter, in any alphabet" with scenarios {
  input = """
    Müller*: 2 0
    Muller: 0 1

    MÜLLER*: 1
    Weiß: 0

    Weiss*: 3
    Müller: 0

    Орлов*: 1
    Weiss: 0

    ОРЛОВ*: 0
    Weiß: 2

    Орлов*: 0
    Muller: 0

    """
  stdout = """
    Rank  Team    GP  W  L  T  Pts  PF  PA  Steals  Forces  Hammer
    --------------------------------------------------------------
       1  Müller   3  2  1  0    4   3   4       0       1     50%
       2  Орлов    3  1  1  1    3   1   2       0       0      0%
       3  Weiss    2  1  1  0    2   3   1       0       1    100%
       3  Weiß     2  1  1  0    2   2   1       1       1       -
       5  Muller   2  0  1  1    1   1   2       0       0      0%

    """
  expect run_tool("--standings", input) == CommandResult { stdout }
}

test "the kind of apostrophe and an accent's encoding don't add a team" with scenarios {
  input = """
    O’Neil*: 2 0
    Müller: 0 1

    Mu\u{308}ller*: 3
    O'Neil: 0

    O’Neil*: 1
    Muller: 0

    MU\u{308}LLER*: 0 2
    ONeil: 0 0

    Müller*: 1
    Muller: 0

    """
  stdout = """
    Rank  Team    GP  W  L  T  Pts  PF  PA  Steals  Forces  Hammer
    --------------------------------------------------------------
       1  Müller   4  3  1  0    6   7   2       0       0     50%
       2  O’Neil   3  2  1  0    4   3   4       0       1     50%
       3  Muller   2  0  2  0    0   0   2       0       2       -
       3  ONeil    1  0  1  0    0   0   2       0       0       -

    """
  expect run_tool("--standings", input) == CommandResult { stdout }
}

test "a Greek iota subscript is the same as an iota" with scenarios {
  input = "Ann*: 2 0\nΘρᾳξ: 0 1\n\nΘραιξ*: 0 3\nANN: 1 0\n\nΘρᾳξ*: 1\nBob: 0\n"
  stdout = """
    Rank  Team  GP  W  L  T  Pts  PF  PA  Steals  Forces  Hammer
    ------------------------------------------------------------
       1  Θρᾳξ   3  2  1  0    4   5   3       0       0     25%
       2  ANN    2  1  1  0    2   3   4       1       1    100%
       3  Bob    1  0  1  0    0   0   1       0       1       -

    """
  expect run_tool("--standings", input) == CommandResult { stdout }
}

test "an iota subscript that's typed before another accent counts as coming after it" {
  expect are_one_team("α\u{345}\u{301}", "α\u{301}ι")
  expect not are_one_team("α\u{345}\u{301}", "αι\u{301}")
}

test "a team can't play itself under another apostrophe or encoding" with scenarios {
  input = "Ann*: 1\nBob: 0\n\nRock 'n' Café*: 1 0\nrock ‘n’ cafe\u{301}: 0 2\n"
  outcome = run_tool("--standings", input)
  expect outcome.exit_code == 1 and outcome.stdout == ""
  expect outcome.stderr.starts_with("<stdin>:5:1: both teams have the same name")
}

test "spellings are counted once their spaces are tidied, and in forfeits too" with scenarios {
  input = """
    RED  ROCKS: X
    Ann: X F

    Ann*: 4
    Cy: 0

    Ann*: 2
    Di: 0

    Red Rocks*: 1
    Cy: 0

    Di*: 1
    Red   Rocks: 0

    """
  stdout = """
    Rank  Team       GP  W  L  T  Pts  PF  PA  Steals  Forces  Hammer
    -----------------------------------------------------------------
       1  Red Rocks   3  2  1  0    4   1   1       0       1      0%
       2  Ann         3  2  1  0    4   6   0       0       0    100%
       3  Di          2  1  1  0    2   1   2       0       0      0%
       4  Cy          2  0  2  0    0   0   5       0       1       -

    """
  expect run_tool("--standings", input) == CommandResult { stdout }
}

test "a capital settles which of two equally common spellings is shown" with scenarios {
  input = """
    北見*: 2
    ann: 0

    ann*: 3
    Red  Rocks: 0

    Red Rocks*: 1
    北見: 0

    Ann*: 3 0 X F
    Zed:  0 0 X

    Zed*: 0 0
    Ann:  0 0

    """
  stdout = """
    Rank  Team       GP  W  L  T  Pts  PF  PA  Steals  Forces  Hammer
    -----------------------------------------------------------------
       1  Zed         2  1  0  1    3   0   3       0       0       -
       2  Ann         4  1  2  1    3   6   2       0       0    100%
       3  Red Rocks   2  1  1  0    2   1   3       0       0      0%
       4  北見        2  1  1  0    2   2   1       0       1    100%

    """
  expect run_tool("--standings", input) == CommandResult { stdout }
}

// Each row has ways to type one thing, with spaces between them. No two rows are the same thing,
// though many look alike.
table Letter   | forms: Str {
  u            | "u U"
  u_umlaut     | "ü Ü u\u{308} U\u{308}"
  a_ring       | "å Å \u{212b} a\u{30a} A\u{30a}"
  two_accents  | "ệ Ệ ê\u{323} ẹ\u{302} e\u{323}\u{302} E\u{302}\u{323}"
  j_caron      | "ǰ j\u{30c} J\u{30c}"
  i            | "i I"
  dotted_i     | "İ I\u{307} i\u{307}"
  dotless_i    | "ı"
  sharp_s      | "ß ẞ"
  double_s     | "ss SS"
  wide_u       | "\u{ff55} \u{ff35}"
  short_i      | "й Й и\u{306} И\u{306}"
  alpha        | "ᾴ ά\u{345} ᾼ\u{301} α\u{345}\u{301} Α\u{301}\u{345}"
  hangul       | "한 \u{1112}\u{1161}\u{11ab} 하\u{11ab}"
  apostrophe   | "' \u{2018} \u{2019}"
  like_a_quote | "\u{2bc}"
  backtick     | "`"
}

data Keystroke { letter: Letter, form: u8 }

fn Keystroke.text(self) -> Text {
  forms = @letter.forms.words().list()
  forms[Int(@form) % forms.size]
}

fn typed(keys: [Keystroke]) -> Text { "N" + keys.map(key => key.text()).join("") }

// Also checks that a game between the two names is refused exactly when they get one row.
fn are_one_team(a: Text, b: Text) -> Bool {
  has_one_row = rows_for([a, b]).size == 2
  expect (report.of_standings("{a}*: 1\n{b}: 0").output is none) == has_one_row
  has_one_row
}

test "two letters are one team's exactly when they're ways to type the same thing" {
  (a, b) = (each(Letter.all), each(Letter.all))
  for a_form in a.forms.words() {
    for b_form in b.forms.words() { expect are_one_team(a_form, b_form) == (a == b) }
  }
}

test "however a name is retyped it's the same team, and one more letter makes another" (
  letters: List<(Letter, u8, u8)>,
  extra: Keystroke,
  position: u8,
) {
  first = letters.map(((letter, form, _)) => Keystroke { letter, form })
  var second = letters.map(((letter, _, form)) => Keystroke { letter, form })
  expect are_one_team(typed(first), typed(second))

  second.insert(Int(position) % (second.size + 1), extra)
  expect not are_one_team(typed(first), typed(second))
}

test "every character is the same team when it's decomposed, and when its case is folded" {
  for code in 0x41..0x3_0000 {
    c = Char.of(u32(code)) else continue
    for other in [unicode.nfd("{c}"), unicode.fold_simple("{c}")] {
      if other != "{c}" { expect are_one_team("N{c}", "N{other}") }
    }
  }
}
