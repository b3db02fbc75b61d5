// Turns a whole input into sheets and refusals.
import ./notation
import ./sheet
import ./source { Refusal }

pub data Report { sheets: List<Text> = [], refusals: List<Refusal> = [] }

pub fn convert(input: [u8]) -> Report {
  // Each paragraph gets either a sheet or a refusal.
  claim result.sheets.size + result.refusals.size == source.paragraphs(input).size

  var report = Report {}
  for lines in source.paragraphs(input) {
    game = notation.read_game(lines) catch refusal {
      report.refusals.push(refusal)
      continue
    }

    report.sheets.push(sheet.render(game))
  }

  report
}
