// Compares the conversion of one game, from text to text, with the model.
import ./message
import ./tests/support/outcomes { Conceded, Outcome }
import ./tests/support/sheet_model { Gap, Team, Title, Typed }

fn check_against_model(typed: Typed) {
  converted = convert(typed.lines().join("\n"))
  messages = converted.refusals.map(refusal => message.render(refusal, "<stdin>"))
  if typed.message(first_line: 1) is some(expected) {
    expect converted.sheets.is_empty()
    expect messages == [expected]
  } else {
    expect messages.is_empty()
    expect converted.sheets == [typed.sheet()]
  }
}

fn game(title: Title?, top: Str, bottom: Str, top_starts: Bool, gap: Gap) -> Typed {
  Typed {
    title,
    top: Team { has_star: top_starts, gap, marks: top },
    bottom: Team { name: :short, has_star: not top_starts, gap, marks: bottom },
  }
}

test "every game of up to three ends matches the model" {
  var rows: List<Text> = ["0", "2", "9", "X"]
  for at in 0..4 + 16 {
    for last in ["0", "2", "9", "X"] { rows.push(rows[at] + last) }
  }

  title = each(none, some(Title.plain))
  top_starts = each(true, false)
  gap = each(Gap.nothing, :space)
  for top in rows {
    for bottom in rows {
      check_against_model(game(title, top, bottom, top_starts, gap))
    }
  }
}

test "every short game matches the model, whichever teams have a star or an F" {
  rows: List<Text> = ["", "0", "2", "9", "X", "0X", "2X", "X0", "Xx"]
  (top_star, bottom_star) = (each(true, false), each(true, false))
  (top_f, bottom_f) = (each(true, false), each(true, false))
  gap = each(Gap.nothing, :space)
  for top in rows {
    for bottom in rows {
      check_against_model(Typed {
        top: Team { name: :escape, has_star: top_star, gap, marks: top, has_f: top_f },
        bottom: Team { has_star: bottom_star, gap, marks: bottom, has_f: bottom_f },
      })
    }
  }
}

test "longer games match the model" (
  title: Title?,
  ends: List<Outcome>,
  conceded: Conceded,
  top_starts: Bool,
) {
  (top, bottom) = outcomes.marks(ends, conceded)
  check_against_model(game(title, top, bottom, top_starts, :space))
}

test "each score stays under its end's number as the numbers gain digits" {
  // The scores repeat every seven ends, so a column that's out by 10 or 100 would show.
  (top, bottom) = ("1002300".repeat(150), "0040005".repeat(150))
  check_against_model(game(none, top + "XX", bottom + "XX", top_starts: false, gap: :nothing))
}

test "every pair of names matches the model, on a sheet and in a message" {
  for top_name in sheet_model.Name.all {
    for bottom_name in sheet_model.Name.all {
      for (top, bottom) in [("10x", "02X"), ("19", "00"), ("12", "01")] {
        check_against_model(Typed {
          top: Team { name: top_name, has_star: false, gap: :tab, marks: top },
          bottom: Team { name: bottom_name, has_star: true, gap: :no_break, marks: bottom },
        })
      }
    }
  }
}

test "a mistake far along a line is quoted in full, with the caret under it" {
  (top, bottom) = ("1002300".repeat(150), "0040005".repeat(150))
  check_against_model(game(none, top + "10", bottom + "20", top_starts: true, gap: :space))
}
