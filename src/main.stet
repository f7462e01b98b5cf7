// The command, which reads a shelf file, runs it and writes the results.
import cli
import io
import system
import ./output { Clash, Outputs, ReportLost }
import ./plan { Plan }
import ./report
import ./script
import ./shelf

// Every file is written by the one function that cleans up after a signal.
claim never uses files except [files.read, output.save]

// Simulates a shelf of toys that find one another by infrared and sing a round, and prints who
// sang what.
data Options {
  file: cli.File,
  sound: cli.File?,  // write the sound to this WAV file
  chart: cli.File?,  // draw the chart in this SVG file
  groups: Bool,      // also report which toys were linked by sight, and who led them
  seed: Int = 1,     // choose the toys' random timings, and any clock errors that FILE leaves out
}

Options is cli.Cli { file as "FILE" }

// Each case holds the message for the user.
type BadInput = mistake(Text) | unreadable(Text)

fn read_plan(path: Path, name: Str) -> Plan {
  text = io.read_text(path) catch e { fail BadInput.unreadable("{e}") }
  script.parse(text) catch mistake {
    line = if mistake.line is some(number) { ":{number}" } else { "" }
    fail BadInput.mistake("{name}{line}: {mistake.message}")
  }
}

fn run(options: Options) {
  plan = read_plan(options.file.path(), options.file.text())
  outputs = Outputs.new(options.file.path(), options.sound?.path(), options.chart?.path())
  diaries = shelf.perform(plan, options.seed)
  outputs.write(plan, diaries)
  output.print_report(report.text(plan, diaries, with_groups: options.groups))
}

fn report_error(exit_code: u8, message: Str) -> u8 {
  io.report(exit_code, "shelf: {system.unquoted_line(message)}")
}

fn main() -> u8 {
  options = cli.read<Options>("shelf") catch e { return cli.report(e) }
  run(options) catch failure {
    return match failure {
      BadInput(:mistake(message)) => report_error(1, message)
      BadInput(:unreadable(message)) => report_error(2, message)
      Clash(clash) => report_error(2, clash.message)
      io.Error(e) => report_error(3, "{e}")
      ReportLost(lost) => report_error(3, "the output is incomplete: {lost.cause}")
    }
  }

  0
}
