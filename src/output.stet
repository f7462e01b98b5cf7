// Writes the chart, the sound and the report. No output replaces the shelf file or another output,
// and a signal that stops the run leaves no unfinished file.
import io
import printf
import tasks
import ./chart { Chart }
import ./diary { Diary }
import ./plan { Plan }
import ./sound { Sound }

pub table Clash       | message: Str {
  sound_is_shelf_file | "--sound is the shelf file"
  chart_is_shelf_file | "--chart is the shelf file"
  chart_is_sound      | "--chart and --sound are one file"
  sound_is_report     | "--sound is the standard output"
  chart_is_report     | "--chart is the standard output"
}

pub data ReportLost { cause: io.Error }

// The files that the user asked for, which have been checked for clashes.
pub type Outputs { sound: Path?, chart: Path? }

pub fn Outputs.new(shelf_file: Path, sound: Path?, chart: Path?) -> Outputs {
  outputs = Outputs { sound, chart }
  if leads_to(sound, shelf_file) { fail Clash.sound_is_shelf_file }
  if leads_to(chart, shelf_file) { fail Clash.chart_is_shelf_file }
  if outputs.are_one_file() { fail Clash.chart_is_sound }
  if replaces_report(sound) { fail Clash.sound_is_report }
  if replaces_report(chart) { fail Clash.chart_is_report }
  outputs
}

fn leads_to(output: Path?, file: Path) -> Bool {
  output is some(path) and io.is_same_file(path, file)
}

// A save would take the name from the file that the report goes to. /dev/null has nothing to lose.
fn replaces_report(output: Path?) -> Bool {
  leads_to(output, "/dev/stdout") and not leads_to(output, "/dev/null")
}

// If the file doesn't exist yet, only the names can be compared.
fn Outputs.are_one_file(self) -> Bool {
  (some(chart), some(sound)) = (@chart, @sound) else return false
  io.is_same_file(chart, sound) or io.is_within(chart, sound)
}

pub fn Outputs.write(self, plan: Plan, diaries: [Diary]) {
  if @chart is some(path) {
    chart = Chart.new(plan, diaries)
    save(path, add => chart.write(add))
  }

  if @sound is some(path) {
    // A link, or a disk that ignores case, can hide a clash until the chart exists.
    if @are_one_file() { fail Clash.chart_is_sound }
    sound = Sound.new(diaries, plan.end)
    save(path, add => sound.write(add))
  }
}

pub fn print_report(text: Str) {
  io.with_stdout(add => {
    for line in text.lines() { add(printf.replace_control_chars(line) + "\n") }
  }) catch cause {
    fail ReportLost { cause }
  }
}

// If the disk hangs, a signal still ends the run after this long.
const grace_ms = 5000

// A signal is noticed only when `fill` adds something, so do any long preparation before this.
// Outside it there's nothing to clean up, and a signal ends the run at once.
fn save(path: Path, fill: fn(fn([u8]) fails io.Error) fails io.Error) {
  // `sockets.until_signal` would start a second task. The file is then flushed all at the end, and
  // not as it's written, which is slower, and holds up a signal for seconds.
  level = match Signals.catch([:int, :term, :hup], mutes: false, ms: grace_ms) {
    :held(held, _) => held
    :failed(reason) => fail io.error(path, reason)
  }

  io.save_with(path, add => fill(bytes => {
    if Signals.received(level, 0) is :ok(_) { fail io.error(path, :canceled) }
    add(bytes)
  })) catch e {
    stop_if_signaled(level)
    fail e
  }

  stop_if_signaled(level)
}

// Stops catching signals, and ends the run by the one that came, if any.
fn stop_if_signaled(level: Int) {
  signal = Signals.release(level, failed: false) else return
  Signals.exit_with_signal(signal)
  tasks.quit(signal.exit_code())
}
