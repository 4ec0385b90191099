// Reads and checks the file for a reload, so that neither a slow disk nor a long file holds up the
// probes.
import cores
import settings
import system
import ./config { Config, Loaded }
import ./options

// How long a reload may keep the other tasks waiting, while it allows the file's urls.
const longest_hold = 5ms

// If a stop cuts it short, it fails or returns none.
pub fn load() -> Config? {
  (loaded, warnings) = cores.without_blocking(() => {
    var held = HeldLog {}
    read = with Log = edit held { settings.load(() => read_in_stages(options.config_path())) }
    (read, held.lines)
  })

  for line in warnings { Log.line(system.unquoted_line(line)) }
  cores.compute(() => loaded.check())
}

// Stet takes about 1 ms to allow each new url once it has thousands, and probes would time out
// meanwhile.
fn read_in_stages(path: Path) -> Loaded {
  file = config.read(path)
  var held_since = Clock.monotonic()
  file.allow_urls(() => {
    if Clock.monotonic() - held_since > longest_hold {
      let_other_tasks_run(path)
      held_since = Clock.monotonic()
    }
  })
}

// Code inside settings.load can't sleep or yield. But inside cores.without_blocking, other tasks
// run during any call on a file, so this reads none of the file's bytes, just for that wait.
fn let_other_tasks_run(path: Path) {
  // The read is expected to fail, since the file is over that size, or has been replaced by now.
  // Only the two failures that a stop causes matter.
  _ = settings.read_file(path, max_bytes: 0) catch e {
    if e.reason is :canceled | :other { fail e }
  }
}

// Code that runs in cores.without_blocking may not use the log's queue.
type HeldLog { lines: List<Text> = [] }

HeldLog is Log {
  fn line(edit self, line: LogLine) { @lines.push(line) }
  fn record(edit self, record: system.LogRecord) { @lines.push(record.text()) }
  fn is_enabled(self, _level: system.LogLevel) -> Bool { true }
}
