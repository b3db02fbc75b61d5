// Input with any of its bytes changed, or cut off anywhere.
import /src/conversion
import /src/message
import /src/report

test "no damage to the input causes a panic" (changes: List<(u8, u8)>, cut: u8) {
  var input =
    copy "\u{feff}# Final\r\nMüller*: 0 2 X\n北見:\t1 0 x\n\nA:08X\nB*:00X\n\nC*:1 F\nD:0\n".bytes
  for (position, byte) in changes { input[Int(position) % input.size] = byte }
  for size in [input.size, Int(cut) % input.size] {
    damaged = input[..size]
    for refusal in report.of_sheets(damaged).refusals + report.of_standings(damaged).refusals {
      expect message.render(refusal, "in").lines().size == 3
    }
  }
}
