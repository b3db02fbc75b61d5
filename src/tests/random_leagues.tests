// Compares the standings with their model, on random leagues that have many ties and slips in
// capitals.
import random
import /src/conversion
import /src/report { Report }
import ./support/league_model

const league_names: List<Text> = ["Ann", "anne", "B", "F", "Sweepers", "X", "2", "Zed"]

// Often leaves the name alone, and otherwise changes all of its letters or just one.
fn draw_spelling(edit rng: random.Rng, name: Str) -> Text {
  at = rng.below(name.size)
  match rng.below(6) {
    0 => name.upper_ascii()
    1 => name.lower_ascii()
    2 => name[..at] + name[at..at + 1].upper_ascii() + name[at + 1..]
    else => name
  }
}

// Returns the lines of a game that the standings accept. It's short, so that ties are common.
fn draw_game(edit rng: random.Rng, names: [Text]) -> List<Text> {
  first = rng.below(names.size)
  second = (first + 1 + rng.below(names.size - 1)) % names.size
  played = rng.below(6)
  star = if played == 0 and rng.below(2) == 0 { "" } else { "*" }
  (top, bottom) = (draw_spelling(edit rng, names[first]), draw_spelling(edit rng, names[second]))
  var lines: List<Text> = ["{top}{star}:", "{bottom}:"]
  for _ in 0..played {
    scorer = rng.below(2)
    lines[scorer].add([" 0", " 1", " 1", " 2", " 3", " 8"][rng.below(6)])
    lines[1 - scorer].add(" 0")
  }

  if played == 0 or rng.below(3) == 0 {
    for edit line in lines { line.add(" X") }
  }

  if played == 0 or rng.below(6) == 0 { lines[rng.below(2)].add(" F") }
  lines
}

fn league_text(games: [List<Text>]) -> Text { games.map(lines => lines.join("\n")).join("\n\n") }

test "a table is what the model counts from the sheets, in whatever order it's typed" (seed: u64) {
  var rng = random.new(seed), games = List<List<Text>>()
  names = league_names[..2 + rng.below(league_names.size - 1)]
  for _ in 0..=rng.below(16) { games.push(draw_game(edit rng, names)) }
  sheets = conversion.convert(league_text(games)).sheets
  expected = Report { output: league_model.table_from(sheets) }
  expect report.of_standings(league_text(games)) == expected

  rng.shuffle(edit games)
  for edit lines in games { rng.shuffle(edit lines) }
  expect report.of_standings(league_text(games)) == expected
}
