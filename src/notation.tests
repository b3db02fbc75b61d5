import ./message
import ./source
import ./tests/support/compact_marks { marks }

fn read_text(text: Str) -> Game { read_game(source.paragraphs(text)[0]).game }

// Returns the line, the column and the reason that `reader` refuses a game with.
pub fn refusal_by(reader: fn([Line]) -> Game fails Refusal, text: Str) -> Text {
  _ = reader(source.paragraphs(text)[0]) catch refusal {
    return message.render(refusal, "").lines()[0].trim_prefix(":")
  }

  "accepted"
}

pub fn refusal_of(text: Str) -> Text { refusal_by(lines => read_game(lines).game, text) }

test "a game has its teams, its scores and the side with the star" {
  expect read_text("Red: 0 2 X\nBlue*: 10X") == Game {
    top_name: "Red",
    bottom_name: "Blue",
    first_hammer: :bottom,
    score: Linescore.new(marks("02X"), marks("10X")),
  }

  expect read_text("Red*: 0\nBlue: 1").first_hammer == :top
}

test "an impossible end is refused at its spot" {
  expect refusal_of("A*: 0 2\nB: 0 1")
    == "2:6: end 2: both teams scored, but only one can score in an end"
  expect refusal_of("A*: 09\nB: 00") == "1:6: end 2: a team can't score more than its 8 stones"
  expect refusal_of("A*: 00\nB: 09") == "2:5: end 2: a team can't score more than its 8 stones"
  expect refusal_of("A*: 1\nB: 00") == "1:6: end 2: this row is shorter than the other team's"
  expect refusal_of("A*: 1X\nB: 0") == "2:5: end 2: this row is shorter than the other team's"
}

test "a concession has an X for both teams in every end that's left" {
  expect refusal_of("A*: 1X\nB: 00")
    == "1:6: end 2: an end that wasn't played needs an X for both teams"
  expect refusal_of("A*: 10\nB: 0X")
    == "2:5: end 2: an end that wasn't played needs an X for both teams"
  expect refusal_of("A*: 1X0\nB: 0X0") == "1:7: end 3: no end can be played after an X"
  expect refusal_of("A*: 1XX\nB: 0X2") == "2:6: end 3: no end can be played after an X"
}

test "exactly one team begins with the hammer" {
  expect refusal_of("A: 1\nB: 0")
    == "1:2: put a * after the name of the team that began with the hammer"
  expect refusal_of("A*: 1\nB*: 0")
    == "2:2: both teams have a *, but only one begins with the hammer"
}

test "a game has exactly two teams" {
  expect refusal_of("A*: 1") == "1:1: a game needs two teams, with no blank line between them"
  expect refusal_of("A*: 1\nB: 0\nC*: 1\nD: 0")
    == "3:1: a game has only two teams, so leave a blank line before the next"
}

test "a typing mistake is refused on its own line" {
  expect refusal_of("A*: 1 0\nB: 0 O")
    == "2:6: expected a score from 0 to 8, or X for an end that wasn't played"
}

test "each mistake in a team's line has its own wording" {
  expect refusal_of("A* 1\nB: 0")
    == "1:1: expected a team's name, a colon and its scores, as in \"Red*: 0 2 1\""
  expect refusal_of("*: 1\nB: 0") == "1:1: the team has no name"
  expect refusal_of("*A: 1\nB: 0")
    == "1:1: the hammer's * goes once, between the name and the colon"
  expect refusal_of("A*:\nB: 0") == "1:4: expected the team's scores after the colon"
  expect refusal_of("A*: 2 10\nB: 0 0")
    == "1:7: each end is one digit or X, with spaces between all of the ends or none"
}

test "a game may begin with a title" {
  expect read_text(" #  Draw at 19:30\nA*: 1\nB: 0").title == "Draw at 19:30"
  expect read_text("A*: 1\nB: 0").title is none
}

test "a title anywhere else is refused" {
  expect refusal_of("# Final")
    == "1:1: a title needs its game's two teams on the lines right below it"
  expect refusal_of("A*: 01\n# Draw at 19:30")
    == "2:1: a line that begins with # is a title, and goes first in its game"
}

test "a line break that isn't LF or CR LF is refused, and doesn't hide a line" {
  message = "this line break isn't a Unix or Windows line ending"

  // A file from an old Mac, joined to the front of another. Both teams score in its game.
  expect refusal_of("# One\rA*: 1\rB: 1\r\r# Two\nC*: 1\nD: 0") == "1:6: {message}"

  // The same kind of file by itself, and a break from a word processor.
  expect refusal_of("A*: 1 0\rB: 0 1\r") == "1:8: {message}"
  expect refusal_of("C: 1 0\nA: 2 0\u{b}B*: 0 1") == "2:7: {message}"
}

test "either team may forfeit" {
  expect read_text("A*: 1 F\nB: 0").forfeited_by == :top
  expect read_text("A*: 1\nB: 0f").forfeited_by == :bottom
}

test "a second forfeit is refused after other typing mistakes, and before impossible scores" {
  expect refusal_of("A*: 1 F\nB: 1 F") == "2:6: both teams have an F, but only one can forfeit"
  expect refusal_of("A: 1 F\nB: 0 F").starts_with("1:2: put a *")
  expect refusal_of("A*: 1 F\nB*: 0 F").starts_with("2:2: both teams have a *")
  expect refusal_of("A*: 1 F\nB: 0 F\nC: 0").starts_with("3:1: a game has only two teams")
}

test "an F doesn't fill out a short row" {
  expect refusal_of("A*: 1 F\nB: 0 0") == "1:6: end 2: this row is shorter than the other team's"
}

test "only a forfeit in which every end is X needs no star" {
  expect read_text("A: X X\nB: xxF").first_hammer is none
  expect read_text("A*: X F\nB: X").first_hammer == :top
  expect refusal_of("A*: X F\nB*: X").starts_with("2:2: both teams have a *")
  expect refusal_of("A: X F\nB: X F").starts_with("2:6: both teams have an F")
  for text in ["A: X\nB: X", "A: 0 X F\nB: 0 X", "A: X F\nB: 0"] {
    expect refusal_of(text).starts_with("1:2: put a *")
  }
}
