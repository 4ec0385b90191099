// The links that are being watched, and all that's known of each. Nothing here waits, so no task
// can see a change half made.
import tasks
import ./config { Config, Site }
import ./damping { Policy }
import ./link { Link, Probe, Reason, State }
import ./period { Period }
import ./probe_log
import ./schedule { Place, Schedule }

pub shared port Links = Roster { reload, next_to_start, has, pause, start_probe, observe }

// Woken when the links or their schedules have changed.
pub const changed = tasks.Notify.new()

// A link that's removed and comes back has a new key, so its old task can't touch it.
pub data Key { name: Text, generation: Int }

type Entry { generation: Int, url: Url, link: Link, schedule: Schedule }

pub type Roster {
  config: Config,
  generation: Int = 0,  // how many different files it has had
  entries: Map<Text, Entry> = Map(),
  to_start: Deque<Key> = Deque(),  // the links that have no task to probe them yet
}
  // Each link has the address and the windows that the latest file gives it.
  claim every name, entry in @entries {
    any site in @config.sites { site.name == name and entry.follows(site) }
  }

spec fn Entry.follows(self, site: Site) -> Bool {
  @url == site.health_url and @link.calendar.windows == site.windows
}

// Says whether this is what a reload from `before` to `after` should make of a link that it keeps.
spec fn Entry.continues(
  self,
  kept: Entry,
  before: Policy,
  after: Policy,
  now: Moment,
  tick: MonotonicTime,
) -> Bool {
  var link = kept.link
  link.reload(@link.calendar.windows, before, after, now, tick)
  @generation == kept.generation and identical(@link, link)
}

pub fn Roster.new(config: Config, now: Moment, tick: MonotonicTime) -> Roster {
  var roster = Roster { config }
  _ = roster.adopt(config, now, tick)
  roster
}

pub data Changes { added: Int, removed: Int, kept: Int }

fn Roster.reload(edit self, config: Config, now: Moment, tick: MonotonicTime) -> Changes {
  claim if config == old @config { identical(self, old self) } else { identical(@config, config) }

  if config == @config {
    return Changes { added: 0, removed: 0, kept: config.sites.size }
  }

  changes = @adopt(config, now, tick)
  changed.wake_all()
  changes
}

fn Roster.adopt(edit self, config: Config, now: Moment, tick: MonotonicTime) -> Changes {
  claim identical(@config, config)
  claim every site in config.sites { @entries.has(site.name) }
  claim every name, entry in @entries {
    if (old @entries).get(name) is some(kept) {
      entry.continues(kept, old @config.policy, config.policy, now, tick)
    }
  }

  @generation += 1
  places = @places(config)
  var entries = Map<Text, Entry>(), added = 0
  for at, site in config.sites {
    if @entries.get(site.name) is some(kept) {
      var entry = Entry { ..kept, url: site.health_url }
      entry.link.reload(site.windows, @config.policy, config.policy, now, tick)
      entry.schedule.reload(config.interval, config.timeout, places[at], tick)
      entries[site.name] = entry
    } else {
      entries[site.name] = Entry {
        generation: @generation,
        url: site.health_url,
        link: Link.new(site.windows, now),
        schedule: Schedule.new(config.interval, config.timeout, places[at], tick),
      }

      @to_start.push_back(Key { name: site.name, generation: @generation })
      added += 1
    }
  }

  kept = config.sites.size - added
  changes = Changes { added, removed: @entries.size - kept, kept }
  @entries = entries
  @config = config
  changes
}

// Places a new file's links in its order, but spreads the added ones' turns among themselves.
fn Roster.places(self, config: Config) -> List<Place> {
  claim result.size == config.sites.size

  var places = List<Place>(), added = List<Size>()
  for at, site in config.sites {
    places.push(Place.new(at, config.sites.size, config.interval))
    if not @entries.has(site.name) { added.push(at) }
  }

  for nth, at in added {
    places[at].offset = Place.new(nth, added.size, config.interval).offset
  }

  places
}

fn Roster.next_to_start(edit self) -> Key? { @to_start.pop_front() }

// Returns none for a link that has been removed, as the methods below do.
fn Roster.find(self, key: Key) -> edit Entry? {
  edit entry = @entries.get(key.name) else return none
  if entry.generation == key.generation { entry } else { none }
}

fn Roster.has(self, key: Key) -> Bool { @find(key) is not none }

// Returns how long to wait for a link's next probe.
fn Roster.pause(self, key: Key, now: Moment, tick: MonotonicTime) -> Duration? {
  claim match @find(key) {
    none => result is none
    some(entry) => result == entry.schedule.pause(entry.link.calendar, now, tick)
  }

  entry = try @find(key)
  entry.schedule.pause(entry.link.calendar, now, tick)
}

pub data Target { url: Url, timeout: Period }

fn Roster.start_probe(edit self, key: Key, now: Moment, tick: MonotonicTime) -> Target? {
  claim match (old self).find(key) {
    none => result is none
    some(entry) => result == Target { url: entry.url, timeout: @config.timeout }
      and Link.start_probe(_, now) called
  }

  timeout = @config.timeout
  edit entry = @find(key) else return none
  entry.link.start_probe(now)
  entry.schedule.start_probe(tick)
  Target { url: entry.url, timeout }
}

// A link's state after a probe, and why the team has to be told it, if it does.
pub data Verdict { state: State?, reason: Reason?, for_log: probe_log.Change }
  where reason is none or state is not none

fn Roster.observe(edit self, key: Key, probe: Probe) -> Verdict? {
  claim (result is none) == ((old self).find(key) is none)
  claim before Link.observe(link, judged, numbers, needed) {
    (old self).find(key) is some(entry)
      and identical(link, entry.link)
      and judged == probe
      and numbers == old @config.policy
      and needed == old @config.down_after
  }

  claim Link.observe.calls.size <= 1
  claim if result is some(verdict) {
    last Link.observe returned reason and verdict.reason == reason
  }

  claim if result is some(verdict) {
    @find(key) is some(entry) and verdict.state == entry.link.state
  }

  (policy, down_after) = (@config.policy, @config.down_after)
  edit entry = @find(key) else return none
  before = probe_log.Status.of(entry.link)
  reason = entry.link.observe(probe, policy, down_after)
  for_log = probe_log.Change { before, after: probe_log.Status.of(entry.link), down_after }
  Verdict { state: entry.link.state, reason, for_log }
}
