// The links that are being watched, and all that's known of each. Nothing here waits, so no task
// can see a change half made.
import tasks
import ./config { Config, Period, Site }
import ./link { Link, Probe, Reason, State }
import ./schedule { Place, Schedule }

pub shared port Links = Roster { reload, next_to_start, has, pause, start_probe, observe }

// Woken when the links or their schedules have changed.
pub const changed = tasks.Notify.new()

// A link that's removed and comes back has a new key, so its old task can't touch it.
pub data Key { name: Text, generation: Int }

type Entry { generation: Int, url: Url, link: Link, schedule: Schedule }

pub type Roster {
  config: Config,
  generation: Int = 0,  // how many different files it has had
  entries: Map<Text, Entry> = Map(),
  to_start: Deque<Key> = Deque(),  // the links that have no task to probe them yet
}

pub fn Roster.new(config: Config, now: Moment, tick: MonotonicTime) -> Roster {
  var roster = Roster { config }
  _ = roster.adopt(config, now, tick)
  roster
}

pub data Changes { added: Int, removed: Int, kept: Int }

fn Roster.reload(edit self, config: Config, now: Moment, tick: MonotonicTime) -> Changes {
  if config == @config {
    return Changes { added: 0, removed: 0, kept: config.sites.size }
  }

  changes = @adopt(config, now, tick)
  changed.wake_all()
  changes
}

fn Roster.adopt(edit self, config: Config, now: Moment, tick: MonotonicTime) -> Changes {
  @generation += 1
  var entries = Map<Text, Entry>(), added = List<(Site, Place)>()
  for at, site in config.sites {
    place = Place.new(at, config.sites.size, config.interval)
    if @entries.get(site.name) is some(kept) {
      var entry = Entry { ..kept, url: site.health_url }
      entry.link.reload(site.windows, @config.policy, config.policy, now, tick)
      entry.schedule.reload(config.interval, config.timeout, place, tick)
      entries[site.name] = entry
    } else {
      added.push((site, place))
    }
  }

  changes = Changes { added: added.size, removed: @entries.size - entries.size, kept: entries.size }

  // New links are spread across the interval among themselves, but follow a window's end in the
  // file's order.
  for at, (site, in_file) in added {
    place = Place { ..in_file, offset: Place.new(at, added.size, config.interval).offset }
    entries[site.name] = Entry {
      generation: @generation,
      url: site.health_url,
      link: Link.new(site.windows, now),
      schedule: Schedule.new(config.interval, config.timeout, place, tick),
    }

    @to_start.push_back(Key { name: site.name, generation: @generation })
  }

  @entries = entries
  @config = config
  changes
}

fn Roster.next_to_start(edit self) -> Key? { @to_start.pop_front() }

// Returns none for a link that has been removed, as the methods below do.
fn Roster.find(self, key: Key) -> edit Entry? {
  edit entry = @entries.get(key.name) else return none
  if entry.generation == key.generation { entry } else { none }
}

fn Roster.has(self, key: Key) -> Bool { @find(key) is not none }

// Returns how long to wait for a link's next probe.
fn Roster.pause(self, key: Key, now: Moment, tick: MonotonicTime) -> Duration? {
  entry = try @find(key)
  entry.schedule.pause(entry.link.calendar, now, tick)
}

pub data Target { url: Url, timeout: Period }

fn Roster.start_probe(edit self, key: Key, now: Moment, tick: MonotonicTime) -> Target? {
  timeout = @config.timeout
  edit entry = @find(key) else return none
  entry.link.start_probe(now)
  entry.schedule.start_probe(tick)
  Target { url: entry.url, timeout }
}

// Why the team has to be told a probe's finding, if it does, and what the log needs to know.
pub data Verdict { reason: Reason?, last_state: State?, was_suppressed: Bool, is_suppressed: Bool }

fn Roster.observe(edit self, key: Key, probe: Probe) -> Verdict? {
  policy = @config.policy
  edit entry = @find(key) else return none
  (last_state, was_suppressed) = (entry.link.state, entry.link.damper.is_suppressed)
  reason = entry.link.observe(probe, policy)
  Verdict { reason, last_state, was_suppressed, is_suppressed: entry.link.damper.is_suppressed }
}
