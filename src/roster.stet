// The links that are being watched, and all that's known of each. Nothing here waits, so no task
// can see a change half made.
import tasks
import ./config { Config, Period }
import ./link { Link, Probe, Reason, State }
import ./schedule { Place, Schedule }

pub shared port Links = Roster { next_to_start, pause, start_probe, observe }

// Woken when the links or their schedules have changed.
pub const changed = tasks.Notify.new()

type Entry { url: Url, link: Link, schedule: Schedule }

// `to_start` has the links that have no task to probe them yet.
pub type Roster { config: Config, entries: Map<Text, Entry>, to_start: Deque<Text> }

pub fn Roster.new(config: Config, now: Moment, tick: MonotonicTime) -> Roster {
  var entries = Map<Text, Entry>(), to_start = Deque<Text>()
  for at, site in config.sites {
    place = Place.new(at, config.sites.size, config.interval)
    schedule = Schedule.new(config.interval, config.timeout, place, tick)
    entries[site.name] = Entry { url: site.health_url, link: Link.new(site.windows, now), schedule }
    to_start.push_back(site.name)
  }

  Roster { config, entries, to_start }
}

fn Roster.next_to_start(edit self) -> Text? { @to_start.pop_front() }

// Returns none for a link that isn't on the roster, as the methods below do.
fn Roster.find(self, name: Str) -> edit Entry? { @entries.get(name) }

// Returns how long to wait for a link's next probe.
fn Roster.pause(self, name: Str, now: Moment, tick: MonotonicTime) -> Duration? {
  entry = try @find(name)
  entry.schedule.pause(entry.link.calendar, now, tick)
}

pub data Target { url: Url, timeout: Period }

fn Roster.start_probe(edit self, name: Str, now: Moment, tick: MonotonicTime) -> Target? {
  timeout = @config.timeout
  edit entry = @find(name) else return none
  entry.link.start_probe(now)
  entry.schedule.start_probe(tick)
  Target { url: entry.url, timeout }
}

// Why the team has to be told a probe's finding, if it does, and what the log needs to know.
pub data Verdict { reason: Reason?, last_state: State?, was_suppressed: Bool, is_suppressed: Bool }

fn Roster.observe(edit self, name: Str, probe: Probe) -> Verdict? {
  policy = @config.policy
  edit entry = @find(name) else return none
  (last_state, was_suppressed) = (entry.link.state, entry.link.damper.is_suppressed)
  reason = entry.link.observe(probe, policy)
  Verdict { reason, last_state, was_suppressed, is_suppressed: entry.link.damper.is_suppressed }
}
