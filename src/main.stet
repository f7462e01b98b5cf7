// The command, which reads a shelf file, runs it and writes the results.
import cli
import io
import printf
import system
import ./chart { Chart }
import ./output
import ./report
import ./script
import ./shelf
import ./sound { Sound }

// Every file is written by the one function that cleans up after a signal.
claim never uses files except [files.read, output.save]

// Simulates a shelf of toys that find one another by infrared and sing a round, and prints who
// sang what.
data Options {
  file: cli.File,
  sound: cli.File?,  // write the sound to this WAV file
  chart: cli.File?,  // draw the chart in this SVG file
  groups: Bool,      // also report which toys were linked by sight, and who led them
  seed: Int = 1,     // choose the toys' random timings, and any clock errors that FILE leaves out
}

Options is cli.Cli { file as "FILE" }

// Each case holds the message for the user.
type Failure = mistake(Text) | read_failed(Text) | bad_output(Text) | write_failed(Text)

fn run(options: Options) {
  text = io.read_text(options.file.path()) catch e { fail Failure.read_failed("{e}") }
  plan = script.parse(text) catch mistake {
    line = if mistake.line is some(number) { ":{number}" } else { "" }
    fail Failure.mistake("{options.file.text()}{line}: {mistake.message}")
  }

  sound_path = options.sound?.path()
  chart_path = options.chart?.path()
  protect_shelf_file(options.file.path(), sound_path, "--sound")
  protect_shelf_file(options.file.path(), chart_path, "--chart")
  keep_apart(chart_path, sound_path)
  protect_report(sound_path, "--sound")
  protect_report(chart_path, "--chart")

  diaries = shelf.perform(plan, options.seed)
  if chart_path is some(path) {
    chart = Chart.new(plan, diaries)
    output.save(path, add => chart.write(add)) catch e { fail Failure.write_failed("{e}") }
  }

  if sound_path is some(path) {
    // A link, or a disk that ignores case, can hide a clash until the chart exists.
    keep_apart(chart_path, sound_path)
    sound = Sound.new(diaries, plan.end)
    output.save(path, add => sound.write(add)) catch e { fail Failure.write_failed("{e}") }
  }

  io.with_stdout(add => {
    for line in report.text(plan, diaries, with_groups: options.groups).lines() {
      add(printf.replace_control_chars(line) + "\n")
    }
  }) catch e {
    fail Failure.write_failed("the output is incomplete: {e}")
  }
}

fn protect_shelf_file(file: Path, output: Path?, option: Str) {
  path = output else return
  is_same = io.is_same_file(path, file) catch e { fail Failure.write_failed("{e}") }
  if is_same { fail Failure.bad_output("{option} is the shelf file") }
}

// A save would take the name from the file that the report goes to. /dev/null has nothing to lose.
fn protect_report(output: Path?, option: Str) {
  path = output else return
  is_lost = (io.is_same_file(path, "/dev/stdout")
      and not io.is_same_file(path, "/dev/null")) catch e {
    fail Failure.write_failed("{e}")
  }

  if is_lost { fail Failure.bad_output("{option} is the standard output") }
}

// Refuses outputs that are one file. If it doesn't exist yet, only their names can be compared.
fn keep_apart(chart_path: Path?, sound_path: Path?) {
  (some(first), some(second)) = (chart_path, sound_path) else return
  is_same = (io.is_same_file(first, second) or io.is_within(first, second)) catch e {
    fail Failure.write_failed("{e}")
  }

  if is_same { fail Failure.bad_output("--chart and --sound are one file") }
}

fn report_error(exit_code: u8, message: Str) -> u8 {
  io.report(exit_code, "shelf: {system.unquoted_line(message)}")
}

fn main() -> u8 {
  options = cli.read<Options>("shelf") catch e { return cli.report(e) }
  run(options) catch failure {
    return match failure {
      :mistake(message) => report_error(1, message)
      :read_failed(message) | :bad_output(message) => report_error(2, message)
      :write_failed(message) => report_error(3, message)
    }
  }

  0
}
