import ./damping { Policy }
import ./maintenance { Window }

const policy = Policy { penalty: 1000, half_life: 10m, suppress_above: 2500, resume_below: 800 }

// Each letter is a link.
fn file(names: Str, interval: Period = 12s, windows: List<Window> = []) -> Config {
  sites = names.char_list()
    .map(name => Site { name: "{name}", health_url: "http://old.example/", windows })
  Config { interval, timeout: 3s, down_after: 1, policy, sites }
}

fn second(n: Int) -> Moment { Moment.epoch() + 1s * n }

fn tick(n: Int) -> MonotonicTime { MonotonicTime.distant_past() + 1s * n }

fn Roster.key(self, name: Str) -> Key {
  Key { name, generation: (@entries.get(name) else panic("it's on the roster")).generation }
}

// Returns how long after second 1 each link is next probed.
fn Roster.pauses(self) -> List<Duration?> {
  @config.sites.map(site => @pause(@key(site.name), second(1), tick(1)))
}

test "kept links keep their turns, and added ones are spread among themselves" {
  var roster = Roster.new(file("abc"), second(0), tick(0))
  expect roster.reload(file("cxbyz"), second(1), tick(1))
    == Changes { added: 3, removed: 1, kept: 2 }
  expect roster.pauses() == [7s, 0s, 3s, 4s, 8s]
}

test "a new interval spreads the kept links afresh" {
  var roster = Roster.new(file("abc"), second(0), tick(0))
  _ = roster.reload(file("cba", 1m), second(1), tick(1))
  expect roster.pauses() == [0s, 20s, 40s]
}

test "kept and added links follow a window's end in the new file's order" {
  var roster = Roster.new(file("abc", 1m), second(0), tick(0))
  _ = roster.start_probe(roster.key("a"), second(0), tick(0))
  _ = roster.reload(
    file("xcyab", 1m, [Window { start: second(0), end: second(3) }]),
    second(1),
    tick(1),
  )
  expect roster.pauses() == [2s, 2005ms, 2010ms, 2015ms, 2020ms]
}

test "a link that comes back is a new one, which its old task can't touch" {
  var roster = Roster.new(file("ab"), second(0), tick(0))
  probe = Probe { state: :down, finished: second(1), tick: tick(1) }
  first = roster.key("a")
  expect roster.observe(first, probe)?.reason == :first_probe

  _ = roster.reload(file("b"), second(1), tick(1))
  expect roster.reload(file("ab"), second(1), tick(1)) == Changes { added: 1, removed: 0, kept: 1 }
  expect not roster.has(first)
  expect roster.start_probe(first, second(1), tick(1)) is none
  expect roster.observe(first, probe) is none
  expect roster.observe(roster.key("a"), probe)?.reason == :first_probe
  expect roster.to_start.map(key => key) == [first, roster.key("b"), roster.key("a")]
}
