// How a scene writes the watcher's file, and starts or reloads the watcher with it.
import json
import server/scenarios { peer_address, start_command, wait, write_file }
import ./watcher { Watcher }

// A file for the watcher. With these damping numbers, a third quick switch suppresses a link for
// about 30 minutes. A setting that's none is left out, for an interval of 10 s or a timeout of 3 s.
pub data Draft {
  names: List<Text> = ["leeds", "york"],
  moved: List<Text> = [],  // the links whose urls lead to the site "elsewhere"
  windows: List<Text> = [],
  interval: Duration? = none,
  timeout: Duration? = none,
  down_after: Int? = none,
  penalty: Int = 1000,
  half_life: Duration = 15m,
  suppress_above: Int = 2500,
  resume_below: Int = 750,

  // For what those can't say: a part of the file's text, which has no spaces, and what replaces it.
  altered: (Text, Text)? = none,
}

pub const quick = Draft { interval: 1s, timeout: 500ms }

pub fn Draft.write(self) {
  var text = @json()
  if @altered is some((part, replacement)) {
    expect text.count(part) == 1
    text = text.replace(part, replacement)
  }

  write_file("links.json", text)
}

fn Draft.json(self) -> Text {
  links = @names.map(name => {
    peer = if @moved.has(name) { "elsewhere" } else { name[..] }
    json.object().put("name", name).put("url", "{peer_address(peer)}/health").finish()
  })

  damping = json.object()
    .put("penalty", @penalty)
    .put("half_life", "{@half_life}")
    .put("suppress_above", @suppress_above)
    .put("resume_below", @resume_below)
    .finish()

  var file = json.object().raw("damping", damping).raw_list("links", links)
  if @probe() is some(probe) { file = file.raw("probe", probe) }
  file.raw_list("windows", @windows).finish()
}

fn Draft.probe(self) -> Text? {
  if @interval is none and @timeout is none and @down_after is none { return none }

  var probe = json.object()
  if @interval is some(interval) { probe = probe.put("interval", "{interval}") }
  if @timeout is some(timeout) { probe = probe.put("timeout", "{timeout}") }
  if @down_after is some(count) { probe = probe.put("down_after", count) }
  probe.finish()
}

// Starts the watcher, and returns at once.
pub fn Draft.launch(self) -> Watcher {
  @write()
  Watcher { process: start_command("links.json"), interval: @interval else 10s }
}

// Starts the watcher, and returns just before the first link's second turn.
pub fn Draft.start(self) -> Watcher {
  watcher = @launch()
  wait(watcher.interval * 9 / 10)
  watcher
}

pub fn Draft.reload(self, watcher: Watcher) {
  @write()
  watcher.signal(:usr1)
}

// Returns a window for one link, or for all if `name` is none. Its times are from now, or `origin`.
pub fn window(
  start: Duration,
  end: Duration,
  name: Str? = "leeds",
  origin: Moment? = none,
) -> Text {
  zero = origin else Clock.now()
  times = json.object().put("start", zero + start).put("end", zero + end)
  names: List<Text> = [name else return times.finish()]
  times.put("links", names).finish()
}

// A scene's sleeps end on a millisecond, so one could end just before a window that didn't.
pub fn this_millisecond() -> Moment { Moment.from_ms(Clock.now().ms()) }

pub fn site_names(count: Size) -> List<Text> { List.filled_by(count, at => "site{at}") }
