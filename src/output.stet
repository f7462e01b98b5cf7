// Saves an output, and leaves nothing of it behind if a signal stops the run.
import io
import tasks

// If the disk hangs, a signal still ends the run after this long.
const grace_ms = 5000

// A signal is noticed only when `fill` adds something, so do any long preparation before this.
// Outside it there's nothing to clean up, and a signal ends the run at once.
pub fn save(path: Path, fill: fn(fn([u8]) fails io.Error) fails io.Error) {
  // `sockets.until_signal` would start a second task. The file is then flushed all at the end, and
  // not as it's written, which is slower, and holds up a signal for seconds.
  level = match Signals.catch([:int, :term, :hup], mutes: false, ms: grace_ms) {
    :held(held, _) => held
    :failed(reason) => fail io.error(path, reason)
  }

  io.save_with(path, add => fill(bytes => {
    if Signals.received(level, 0) is :ok(_) { fail io.error(path, :canceled) }
    add(bytes)
  })) catch e {
    stop_if_signaled(level)
    fail e
  }

  stop_if_signaled(level)
}

// Stops catching signals, and ends the run by the one that came, if any.
fn stop_if_signaled(level: Int) {
  signal = Signals.release(level, failed: false) else return
  Signals.exit_with_signal(signal)
  tasks.quit(signal.exit_code())
}
