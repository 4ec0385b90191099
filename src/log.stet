// A log that never holds up the watch. A line is written at once if standard error has room for it,
// and otherwise waits in a queue.
import sockets
import system
import tasks
import ./error_stream { ErrorStream }
import ./log_queue { LogQueue }
import ./stop

const max_waiting = 10_000

// How long an exit waits for standard error to take the lines that are left.
const max_wait_at_exit = 5s

// How often waiting lines are offered again. A stream that's broken can't say when it's mended.
const retry_delay = 10ms
const line_is_waiting = tasks.Notify.new()

pub shared port Unwritten = Writer { add, keep, flush, is_empty }

pub type Writer { lines: LogQueue }

// Why a flush ended.
pub type Flow = caught_up | stalled | broken

pub fn Writer.new() -> Writer { Writer { lines: LogQueue.new(max_waiting) } }

fn Writer.is_empty(self) -> Bool { @lines.is_empty() }

fn Writer.add(edit self, line: Str) {
  @lines.add(line)
  @write_now_or_later()
}

fn Writer.keep(edit self, line: Str) {
  @lines.keep(line)
  @write_now_or_later()
}

// What standard error won't take at once is left to `flush_until_stopped`.
fn Writer.write_now_or_later(edit self) {
  if @flush() is not :caught_up { line_is_waiting.wake_all() }
}

spec fn taken() -> Int {
  ErrorStream.offer.calls.sum(call => if call.result is some(:took(count)) { count } else { 0 })
}

fn Writer.flush(edit self) -> Flow {
  // What's offered is what's owed next, after all that standard error has taken.
  claim before ErrorStream.offer(bytes) { (old @lines).owed()[taken()..].starts_with(bytes) }
  claim @lines.owed() == (old @lines).owed()[taken()..]
  claim (result == :caught_up) == @lines.owed().is_empty()

  while @lines.next() is some(bytes) {
    invariant 0 <= taken() <= (old @lines).owed().size
    invariant @lines.owed() == (old @lines).owed()[taken()..]

    :took(count) = ErrorStream.offer(bytes) else return :broken
    if count == 0 { return :stalled }
    @lines.advance(count)
  }

  :caught_up
}

// Sends whatever is logged to the queue, including a library's lines.
pub data Queued {}

pub Queued is Log {
  fn line(self, line: LogLine) { Unwritten.add(line) }
  fn record(self, record: system.LogRecord) { Unwritten.add(record.text()) }
  fn is_enabled(self, _level: system.LogLevel) -> Bool { true }
}

// Logs a line that's never dropped for lack of room.
pub fn keep(line: LogLine) { Unwritten.keep(line) }

// Runs `work`, and writes the waiting lines meanwhile and afterward. Returns its exit code.
pub fn flush_during(work: fn() -> u8) -> u8 {
  exit_code = tasks.cancel_when(work, flush_until_stopped)

  // A signal would lose the last lines, and take the place of the exit code.
  sockets.ignore_signals([:int, :term, :hup], () => tasks.limit_waits(max_wait_at_exit, () => {
    while Unwritten.flush() is :stalled and stop.sleep(retry_delay) {}
  }))

  exit_code
}

fn flush_until_stopped() {
  // If this ended by itself, it would cancel the watch.
  claim stop.was_seen()

  while stop.sleep(retry_delay) {
    _ = Unwritten.flush()
    _ = line_is_waiting.wait_until(forever, () => not Unwritten.is_empty())
  }
}
