// Compares the conversion of one game, from text to text, with the model.
import random
import ./tests/support/league_model
import ./tests/support/outcomes { Conceded, Outcome }
import ./tests/support/sheet_model { Gap, Team, Title, Typed }

fn check_against_model(typed: Typed) {
  converted = convert(typed.lines().join("\n"))
  messages = converted.refusals.map(refusal => refusal.render("<stdin>"))
  if typed.message(first_line: 1) is some(message) {
    expect converted.sheets.is_empty()
    expect messages == [message]
  } else {
    expect messages.is_empty()
    expect converted.sheets == [typed.sheet()]
  }
}

fn game(title: Title?, top: Str, bottom: Str, top_starts: Bool, gap: Gap) -> Typed {
  Typed {
    title,
    top: Team { has_star: top_starts, gap, marks: top },
    bottom: Team { name: :short, has_star: not top_starts, gap, marks: bottom },
  }
}

test "every game of up to three ends matches the model" {
  var rows: List<Text> = ["0", "2", "9", "X"]
  for at in 0..4 + 16 {
    for last in ["0", "2", "9", "X"] { rows.push(rows[at] + last) }
  }

  title = each(none, some(Title.plain))
  top_starts = each(true, false)
  gap = each(Gap.nothing, :space)
  for top in rows {
    for bottom in rows {
      check_against_model(game(title, top, bottom, top_starts, gap))
    }
  }
}

test "every short game matches the model, whichever teams have a star or an F" {
  rows: List<Text> = ["", "0", "2", "9", "X", "0X", "2X", "X0", "Xx"]
  (top_star, bottom_star) = (each(true, false), each(true, false))
  (top_f, bottom_f) = (each(true, false), each(true, false))
  gap = each(Gap.nothing, :space)
  for top in rows {
    for bottom in rows {
      check_against_model(Typed {
        top: Team { name: :escape, has_star: top_star, gap, marks: top, has_f: top_f },
        bottom: Team { has_star: bottom_star, gap, marks: bottom, has_f: bottom_f },
      })
    }
  }
}

test "longer games match the model" (
  title: Title?,
  ends: List<Outcome>,
  conceded: Conceded,
  top_starts: Bool,
) {
  (top, bottom) = outcomes.marks(ends, conceded)
  check_against_model(game(title, top, bottom, top_starts, :space))
}

test "each score stays under its end's number as the numbers gain digits" {
  // The scores repeat every seven ends, so a column that's out by 10 or 100 would show.
  (top, bottom) = ("1002300".repeat(150), "0040005".repeat(150))
  check_against_model(game(none, top + "XX", bottom + "XX", top_starts: false, gap: :nothing))
}

test "every pair of names matches the model, on a sheet and in a message" {
  for top_name in sheet_model.Name.all {
    for bottom_name in sheet_model.Name.all {
      for (top, bottom) in [("10x", "02X"), ("19", "00"), ("12", "01")] {
        check_against_model(Typed {
          top: Team { name: top_name, has_star: false, gap: :tab, marks: top },
          bottom: Team { name: bottom_name, has_star: true, gap: :no_break, marks: bottom },
        })
      }
    }
  }
}

test "no damage to the input causes a panic" (changes: List<(u8, u8)>, cut: u8) {
  var input =
    copy "\u{feff}# Final\r\nMüller*: 0 2 X\n北見:\t1 0 x\n\nA:08X\nB*:00X\n\nC*:1 F\nD:0\n".bytes
  for (position, byte) in changes { input[Int(position) % input.size] = byte }
  for size in [input.size, Int(cut) % input.size] {
    for refusal in convert(input[..size]).refusals + tabulate(input[..size]).refusals {
      expect refusal.render("in").lines().size == 3
    }
  }
}

test "a mistake far along a line is quoted in full, with the caret under it" {
  (top, bottom) = ("1002300".repeat(150), "0040005".repeat(150))
  check_against_model(game(none, top + "10", bottom + "20", top_starts: true, gap: :space))
}

test "the standings give every message in order, and no table" {
  converted = tabulate("A*: X\nB: X\n\nA*: 1\nB: 0\n\nA*: 1\nB: 1\n\nA*: 1\nA: 0\n\nA*: 1\nB: 0")
  expect converted.sheets.is_empty()
  expect converted.refusals.map(refusal => refusal.line.number) == [1, 8, 11]
}

const league_names: List<Text> = ["Ann", "anne", "B", "F", "Sweepers", "X", "2", "Zed"]

// Often leaves the name alone, and otherwise changes all of its letters or just one.
fn draw_spelling(edit rng: random.Rng, name: Str) -> Text {
  at = rng.below(name.size)
  match rng.below(6) {
    0 => name.upper_ascii()
    1 => name.lower_ascii()
    2 => name[..at] + name[at..at + 1].upper_ascii() + name[at + 1..]
    else => name
  }
}

// Returns the lines of a game that the standings accept. It's short, so that ties are common.
fn draw_game(edit rng: random.Rng, names: [Text]) -> List<Text> {
  first = rng.below(names.size)
  second = (first + 1 + rng.below(names.size - 1)) % names.size
  played = rng.below(6)
  star = if played == 0 and rng.below(2) == 0 { "" } else { "*" }
  (top, bottom) = (draw_spelling(edit rng, names[first]), draw_spelling(edit rng, names[second]))
  var lines: List<Text> = ["{top}{star}:", "{bottom}:"]
  for _ in 0..played {
    scorer = rng.below(2)
    lines[scorer].add([" 0", " 1", " 1", " 2", " 3", " 8"][rng.below(6)])
    lines[1 - scorer].add(" 0")
  }

  if played == 0 or rng.below(3) == 0 {
    for edit line in lines { line.add(" X") }
  }

  if played == 0 or rng.below(6) == 0 { lines[rng.below(2)].add(" F") }
  lines
}

fn league_text(games: [List<Text>]) -> Text { games.map(lines => lines.join("\n")).join("\n\n") }

test "a table is what the model counts from the sheets, in whatever order it's typed" (seed: u64) {
  var rng = random.new(seed), games = List<List<Text>>()
  names = league_names[..2 + rng.below(league_names.size - 1)]
  for _ in 0..=rng.below(16) { games.push(draw_game(edit rng, names)) }
  expected = Report { sheets: [league_model.table_from(convert(league_text(games)).sheets)] }
  expect tabulate(league_text(games)) == expected

  rng.shuffle(edit games)
  for edit lines in games { rng.shuffle(edit lines) }
  expect tabulate(league_text(games)) == expected
}
