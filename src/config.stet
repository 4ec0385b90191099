// Reads the operator's file, and checks all of it before any link is probed.
import json { Json }
import settings
import system { Setting }
import time
import web
import ./damping { Points, Policy }
import ./link { DownAfter }
import ./maintenance { Window }
import ./period { Period }
import ./refusal { Refusal }

pub data Config {
  interval: Period,
  timeout: Period,
  down_after: DownAfter,
  policy: Policy,
  sites: List<Site>,
} where sites.size > 0

pub data Site { name: Text, health_url: Url, windows: List<Window> }

// ## The file, as it's written

pub data File is Json {
  probe: ProbeEntry = ProbeEntry {},
  damping: DampingEntry,
  links: List<LinkEntry>,
  windows: List<WindowEntry> = [],
}

data ProbeEntry is Json { interval: Text = "10s", timeout: Text = "3s", down_after: DownAfter = 1 }

data DampingEntry is Json {
  penalty: Points,
  half_life: Text,
  suppress_above: Points,
  resume_below: Points,
}
  where resume_below < suppress_above, "resume_below must be less than suppress_above",
    penalty < suppress_above, "penalty must be less than suppress_above"

type Name = Text where not it.is_blank(), "can't be blank"
data LinkEntry is Json { name: Name, url: Text }

// A window with no `links` is for all of them. A null is refused, as it may be a script's mistake.
data WindowEntry { start: Moment, end: Moment, links: List<Text>? = none }
  where start < end, "a window must end after it starts"

WindowEntry is Json { null_is_none = false }

// A file, and those of its urls that the program may now connect to.
pub data Loaded { file: File, allowed: Map<Text, Setting> }

// Call this and `allow_urls` inside one settings.load.
pub fn read(path: Path) -> File { settings.read_json<File>(path) }

// Lets the program connect to the file's urls. With thousands of them that takes seconds, so it
// calls `after_each` as it goes.
pub fn File.allow_urls<E>(take self, after_each: fn() fails E) -> Loaded {
  var allowed = Map<Text, Setting>()
  for link in @links {
    if Setting.read(link.url) is some(address) { allowed[link.url] = address }
    after_each()
  }

  Loaded { file: self, allowed }
}

pub fn Loaded.check(self) -> Config { @file.check(@allowed) }

// Says whether `windows` cover just the moments that the named link's entries do, and none touch.
spec fn are_windows_of(name: Str, entries: [WindowEntry], windows: [Window]) -> Bool {
  maintenance.are_apart(windows) and every moment: Moment {
    maintenance.is_covered(windows, moment)
      == any entry in entries { entry.is_for(name) and entry.start <= moment < entry.end }
  }
}

spec fn WindowEntry.is_for(self, name: Str) -> Bool {
  if @links is some(names) {
    any listed in names { listed == name }
  } else {
    true
  }
}

fn File.check(self, allowed: Map<Text, Setting>) -> Config {
  // Every link in the file is watched, with its own windows and no other's.
  claim if succeeds {
    result.sites.size == @links.size and every at, site in result.sites {
      site.name == @links[at].name and are_windows_of(site.name, @windows, site.windows)
    }
  }

  claim if succeeds {
    result.down_after == @probe.down_after
      and result.policy.penalty == @damping.penalty
      and result.policy.suppress_above == @damping.suppress_above
      and result.policy.resume_below == @damping.resume_below
  }

  if @links.is_empty() { fail Refusal { reason: "there are no links to watch" } }

  var names = Set<Text>()
  for link in @links {
    if not names.add(link.name) { fail Refusal { reason: "two links are named {link.name}" } }
  }

  for window in @windows { window.check(names) }

  bookings = @windows.map(entry => entry.booking())
  var sites = List<Site>()
  for link in @links {
    health_url = link.health_url(allowed)
    windows = windows_of(link.name, bookings)
    prove are_windows_of(link.name, @windows, windows)
    sites.push(Site { name: link.name, health_url, windows })
  }

  Config {
    interval: parse_period("probe.interval", @probe.interval),
    timeout: parse_period("probe.timeout", @probe.timeout),
    down_after: @probe.down_after,
    policy: Policy {
      penalty: @damping.penalty,
      half_life: parse_period("damping.half_life", @damping.half_life),
      suppress_above: @damping.suppress_above,
      resume_below: @damping.resume_below,
    },
    sites,
  }
}

// The client won't send to every URL that parses, and such a link would always look down.
fn LinkEntry.health_url(self, allowed: Map<Text, Setting>) -> Url {
  url = (if allowed.get(@url) is some(address) { settings.parse_url(address) } else { none })
    else fail Refusal { reason: "the url of {@name} must be an http or https address" }
  _ = web.site(url) catch e {
    fail Refusal { reason: "the url of {@name} can't be probed: {e}" }
  }

  url
}

fn WindowEntry.check(self, known: Set<Text>) {
  names = @links else return
  if names.is_empty() {
    fail Refusal { reason: "the window at {@start} has an empty list of links" }
  }

  if names.first_where(name => not known.has(name)) is some(name) {
    fail Refusal { reason: "the window at {@start} names {name}, which isn't a link" }
  }
}

// A window may name thousands of links, and a reload has a second to look each of them up.
data Booking { window: Window, links: Set<Text>? }

fn WindowEntry.booking(self) -> Booking {
  Booking { window: Window { start: @start, end: @end }, links: @links.map(names => Set.of(names)) }
}

fn windows_of(name: Str, bookings: [Booking]) -> List<Window> {
  own = bookings.filter_map(booking => if booking.links is not some(names) or names.has(name) {
    booking.window
  } else {
    none
  })

  maintenance.merged(own)
}

fn parse_period(field: Str, text: Str) -> Period {
  if time.parse_duration(text) is some(length) and length > 0s { return length }
  fail Refusal { reason: "{field} must be a length of time above 0, such as 30s or 15m" }
}
