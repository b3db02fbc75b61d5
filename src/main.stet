// The command: reads the input, prints the report on it, and chooses the exit code.

// A panic over one game would lose the sheets and the messages of the others.
must not panic

import cli
import io
import unix { Stderr }
import ./message
import ./report { Report }

// Prints a score sheet for each curling linescore, showing who held the hammer in each end.
//
// Write a line for each team, and leave a blank line between games:
//
//     Red*: 0 2 0 1 X X
//     Blue: 0 0 3 0 X X
//
// The * marks the team that began with the hammer, and X is an end that wasn't played.
// The spaces may be left out, as in Red*:0201XX.
// An F after a team's last end means that it forfeited, as in Blue: 0 0 3 X F.
// A game may begin with a title, on a line that starts with #.
data Options {
  file: cli.FileOrDash?,  // the linescores, which are read from standard input if this is left out
  standings: Bool,        // print one table of the league's standings in place of the sheets
}

Options is cli.Cli { file as "FILE" }

const exit_refused: u8 = 1
const exit_unreadable: u8 = 2
const exit_output_lost: u8 = 3
const exit_reader_gone: u8 = 141  // This is what a shell expects of a command before `| head`.

fn main() -> u8 {
  // What's printed is the report on the input that was read, and it decides the exit code.
  claim before print_report(outcome, _) {
    any read_options() returned options {
      any io.Reader.read_all(_) returned input {
        outcome
          == if options.standings { report.of_standings(input) } else { report.of_sheets(input) }
      }
    }
  }

  claim after io.Reader.read_all(_) returned _ { print_report called }
  claim every print_report(_, _) returned code { result == code }
  claim print_report.calls.size <= 1
  claim never uses Stdout except [print_report, cli.read, cli.report]

  // Only --help, a wrong command line or input that can't be read stops the conversion.
  claim if io.reader_or_stdin failed or io.Reader.read_all failed {
    result == 2
  } else {
    print_report called or cli.report called
  }

  options = read_options() catch e { return cli.report(e) }
  file = options.file?.file()
  input = io.reader_or_stdin(file?.path()).read_all() catch e {
    return io.report(exit_unreadable, "linescore: {e}")
  }

  outcome = if options.standings { report.of_standings(input) } else { report.of_sheets(input) }
  print_report(outcome, input_name: file?.text() else "<stdin>")
}

fn read_options() -> Options { cli.read<Options>("linescore") }

// Returns the exit code.
fn print_report(outcome: Report, input_name: Str) -> u8 {
  // Unless the output is lost, it's printed whole, with nothing added.
  claim io.write_stdout failed or io.printed() == (outcome.output else "").bytes

  // Each refusal is reported once, in order, whatever happens to the output.
  claim before Stderr.write(written) {
    outcome.refusals.get(Stderr.write.calls.size) is some(refusal)
      and written == message.render(refusal, input_name).bytes + ['\n']
  }

  claim Stderr.write.calls.size == outcome.refusals.size

  // The messages come after all of the output.
  claim before Stderr.write(_) { io.write_stdout called }
  claim before io.write_stdout(_) { Stderr.write never called }

  // Any other way of printing ends the program on the spot if the reader has gone.
  claim never uses Stdout except [io.write_stdout]

  // Success means that there were games, and that none of them was refused.
  claim if not (io.write_stdout failed) {
    result == if outcome.output is not none and outcome.refusals.is_empty() { 0 } else { 1 }
  }

  claim if io.write_stdout failed { result is 3 | 141 }

  if outcome.output is none and outcome.refusals.is_empty() {
    return io.report(exit_refused, "linescore: the input has no games")
  }

  var exit_code = if outcome.refusals.is_empty() { 0 } else { exit_refused }
  io.write_stdout(outcome.output else "") catch e {
    exit_code = if e.reason is :closed {
      exit_reader_gone
    } else {
      io.report(exit_output_lost, "linescore: the output is incomplete: {e}")
    }
  }

  // These come last, so that they don't scroll away behind the output. They're already safe to
  // print, and io.print_error would spell out their direction marks. A failure has nowhere to go.
  for refusal in outcome.refusals { _ = Stderr.write(message.render(refusal, input_name) + "\n") }

  exit_code
}
