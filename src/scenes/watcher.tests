// A watcher that's running in a scene: how to drive its links, and read what it has said.
import unix
import server/scenarios { HostProcess, set_peer, wait }
import ./fakes { Health }

// `interval` is the one that it started with.
pub data Watcher { process: HostProcess, interval: Duration }

// Gives a link one probe for each mark: ^ is answered, _ gets a 503, ! is refused and ~ hangs. The
// site then stays as the last mark left it.
pub fn Watcher.answer(self, name: Str, marks: Str) {
  for mark in marks.bytes {
    health = Health.all.first_where(health => health.mark == mark) else panic("it's a known mark")
    set_peer(name, health.response)
    wait(@interval)
  }
}

// Three switches, which suppress a link that was up, and leave it down.
pub const flapping = "!^!"

// What the team has been told of a link that began up, and went down and came back.
pub const flapped = "up first_probe, down switched, up switched"

pub table StopSignal | kind: unix.SignalKind {
  interrupt          | :int
  terminate          | :term
  hang_up            | :hup
}

// A generated pause after a signal.
pub type Milliseconds = Int where 0 <= it <= 1000

pub fn Watcher.signal(self, kind: unix.SignalKind) { @process.signal(kind) }

pub fn Watcher.exit_code(self) -> Int? { @process.exit_code() }

pub fn Watcher.wait_for_exit(self, timeout: Duration) -> Int? { @process.wait_for_exit(timeout) }

pub fn Watcher.stderr(self) -> Text { @process.stderr() }

// Returns what the log has said about a link, without the causes.
pub fn Watcher.logged_of(self, name: Str) -> Text {
  @stderr()
    .lines()
    .filter_map(line => copy (try line.strip_prefix("\"{name}\" ")).cut(':').0)
    .join(", ")
}

// Returns the states that it listed as unsent for a link as it stopped, in order.
pub fn Watcher.listed(self, name: Str) -> List<Text> {
  @stderr().lines().filter_map(line => {
    rest = try line.strip_prefix("the pager may not know that {name} was ")
    copy rest.cut(' ').0
  })
}
