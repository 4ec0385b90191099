const policy = Policy { penalty: 1000, half_life: 4m, suppress_above: 2000, resume_below: 700 }

fn minute(n: Int) -> Moment { Moment.epoch() + 1m * n }

fn between(start: Int, end: Int) -> Window { Window { start: minute(start), end: minute(end) } }

fn Link.probe(edit self, started: Moment, probe: Probe, down_after: DownAfter = 1) -> Reason? {
  @start_probe(started)
  @observe(probe, policy, down_after)
}

// Probes once a minute, from minute 0. In `history`, ^ is up and _ is down.
fn notices(history: Str, windows: [Window] = [], down_after: DownAfter = 1) -> Text {
  var link = Link.new(windows, minute(0)), sent = List<Text>()
  start = Clock.monotonic()
  for at, mark in history.bytes {
    state: State = if mark == '^' { :up } else { :down }
    probe = Probe { state, finished: minute(at), tick: start + 1m * at }
    if link.probe(minute(at), probe, down_after) is some(reason) {
      told = link.told else panic("a notice has a state")
      sent.push("{at} {told.name} {reason.name}")
    }
  }

  sent.join(", ")
}

// The third switch, at minute 3, takes the penalty to 2,548, which is under 700 by minute 11.
const flapping = "0 up first_probe, 1 down switched, 2 up switched"

test "the first state is sent, and then each switch" {
  expect notices("^^^") == "0 up first_probe"
  expect notices("__^^") == "0 down first_probe, 2 up switched"
}

test "when suppression lifts, the state is sent only if it differs from the last one sent" {
  expect notices("^_^________") == flapping
  expect notices("^_^___________") == "{flapping}, 11 down suppression_lifted"
  expect notices("^_^_^^^^^^^^^^^^^^^^") == flapping
}

test "a switch at the very probe that lifts suppression is sent, and earns its penalty" {
  // The penalty is 661 at minute 13, and 1,661 with that switch, so the next one suppresses it.
  expect notices("^_^_^^^^^^^^^_^^") == "{flapping}, 13 down suppression_lifted"
}

test "a link that keeps flapping stays quiet" { expect notices("^_".repeat(200)) == flapping }

test "flapping in a window sends nothing, and isn't held against the link afterward" {
  expect notices("^_^_^_^_^_^", [between(1, 8)])
    == "0 up first_probe, 9 down switched, 10 up switched"
}

test "an outage that outlasts a window is reported once, even if it was already known" {
  expect notices("^^_____", [between(1, 4)]) == "0 up first_probe, 4 down window_ended"
  expect notices("_______", [between(1, 4)]) == "0 down first_probe, 4 down window_ended"
}

test "an outage that outlasts a window is reported while suppressed, and its end when that lifts" {
  // The switch at minute 7 takes the penalty back to 2,274, which is under 700 by minute 14.
  expect notices("^_^____^^^^^^^^^^^^^", [between(4, 6)])
    == "{flapping}, 6 down window_ended, 14 up suppression_lifted"
}

test "a link that was mended in a window is reported up when it ends" {
  expect notices("__^^^", [between(1, 4)]) == "0 down first_probe, 4 up window_ended"
}

test "suppression that lifts in a window sends nothing until the window ends" {
  expect notices("^_^___________________", [between(5, 20)]) == "{flapping}, 20 down window_ended"
}

test "a watch that begins in a window sends its first state when that ends" {
  expect notices("^^^^", [between(-5, 2)]) == "2 up window_ended"
  expect notices("^^", [between(-5, -2)]) == "0 up first_probe"
}

test "a clock that steps back over a window's end during a probe doesn't lose the report" {
  var link = Link.new([between(1, 5)], minute(0))
  stepped = Probe { state: :down, finished: minute(5) - 100ms, tick: Clock.monotonic() }
  expect link.probe(minute(0), Probe { ..stepped, finished: minute(0) }) == :first_probe
  expect link.probe(minute(5), stepped) is none
  expect link.probe(minute(6), Probe { ..stepped, finished: minute(6) }) == :window_ended
}

// ## Several failures in a row

test "a link goes down at the failure that reaches down_after, and one good probe makes it up" {
  expect notices("^______^", down_after: 3) == "0 up first_probe, 3 down switched, 7 up switched"
}

test "fewer failures than that send nothing and earn nothing, however often they come" {
  // With any penalty from those, the second of these switches would be suppressed.
  expect notices("^__".repeat(50) + "_^", down_after: 3)
    == "0 up first_probe, 150 down switched, 151 up switched"
}

test "a new link sends nothing until a probe succeeds, or enough have failed" {
  expect notices("__", down_after: 3) == ""
  expect notices("__^", down_after: 3) == "2 up first_probe"
  expect notices("____", down_after: 3) == "2 down first_probe"
}

test "suppression lifts at a failure too, and it's the link's state that's sent" {
  // The switch at minute 8 takes the penalty to 3,289, which is under 700 by minute 17.
  expect notices("__^__^__^^^^^^^^^_^", down_after: 2)
    == "1 down first_probe, 2 up switched, 4 down switched, 17 up suppression_lifted"
}

test "failures in a window count, so an outage that began there is reported as it ends" {
  expect notices(each("^_____", "^^____"), [between(1, 4)], 3)
    == "0 up first_probe, 4 down window_ended"
}

test "a few lost probes as a window ends page nobody, and a later outage is an ordinary one" {
  expect notices("^^^^__^___", [between(1, 4)], 3) == "0 up first_probe, 9 down switched"
}

test "an outage that's only beginning as a window ends is reported, and earns no penalty" {
  // With a penalty at minute 6, the switch at minute 10 would be suppressed.
  expect notices("^^^^___^___", [between(1, 4)], 3)
    == "0 up first_probe, 6 down window_ended, 7 up switched, 10 down switched"
}

test "an outage that's only beginning as a window ends is reported while suppressed" {
  expect notices("^__^__^^____", [between(7, 8)], 2)
    == "0 up first_probe, 2 down switched, 3 up switched, 9 down window_ended"
}

test "a link that was mended in a window is reported up, even if the probe for its end is lost" {
  mended = "2 down first_probe, 5 up window_ended"
  expect notices("___^^_^", [between(3, 5)], 3) == mended
  expect notices("___^^____", [between(3, 5)], 3) == "{mended}, 7 down window_ended"
}

test "a link with no state as its window ends is reported once it has one" {
  expect notices("____", [between(-5, 1)], 3) == "2 down window_ended"
  expect notices("__^^", [between(-5, 1)], 3) == "2 up first_probe"
}

test "an outage that's still in doubt as the next window begins is reported when that ends" {
  expect notices("^^______", [between(1, 2), between(3, 6)], 3)
    == "0 up first_probe, 6 down window_ended"
}

// ## A model, written from the spec's words

data Minute { is_up: Bool, is_maintenance: Bool }

// Says whether a link is up after these probes, by the latest good one or the latest run of
// failures.
fn is_up_after(minutes: [Minute], down_after: Int) -> Bool? {
  for end in reverse 0..minutes.size {
    if minutes[end].is_up { return true }
    run = minutes[..end + 1].last_items(down_after)
    if run.size == down_after and run.all(earlier => not earlier.is_up) { return false }
  }

  none
}

// Says whether the failures that these probes end with go back to the first probe after a window.
fn fails_since_window(minutes: [Minute]) -> Bool {
  minutes.find_last_where(earlier => earlier.is_maintenance) is some(at)
    and minutes[at + 1..].all(later => not later.is_up)
}

// Keeps every switch, and adds up what's left of each one's penalty.
fn model(minutes: [Minute], down_after: Int) -> List<(Int, Bool)> {
  var switches = List<Int>(), sent = List<(Int, Bool)>(), is_quiet = false
  for now, this in minutes {
    window_just_ended = now > 0 and minutes[now - 1].is_maintenance and not this.is_maintenance
    var penalty = 0.0
    for then in switches { penalty += 1000.0 / F64(2.0).pow(F64(now - then) / 4.0) }
    if penalty < 700.0 { is_quiet = false }
    if this.is_maintenance { continue }

    is_up = is_up_after(minutes[..now + 1], down_after) else continue
    was_up = is_up_after(minutes[..now], down_after)
    outlasted = not is_up
      and (window_just_ended or (was_up != false and fails_since_window(minutes[..now + 1])))

    if was_up == some(not is_up) and not window_just_ended and not outlasted {
      switches.push(now)
      if penalty + 1000.0 > 2000.0 { is_quiet = true }
    }

    differs = sent.last().map(last => last.1) != is_up
    if outlasted or (differs and not is_quiet) { sent.push((now, is_up)) }
  }

  sent
}

type Length = Int where 1 <= it <= 12

test "a link sends what the model does" (stretches: List<(Minute, Length, Bool)>) {
  down_after = each(1, 2, 3, 5)
  var minutes = List<Minute>(), windows = List<Window>()
  for (kind, length, flaps) in stretches {
    if kind.is_maintenance {
      windows.insert(0, between(minutes.size, minutes.size + length))
    }

    for i in 0..length {
      minutes.push(Minute { ..kind, is_up: kind.is_up != (flaps and i % 2 == 1) })
    }
  }

  var link = Link.new(windows, minute(0)), sent = List<(Int, Bool)>()
  start = Clock.monotonic()
  for at, this in minutes {
    state: State = if this.is_up { :up } else { :down }
    probe = Probe { state, finished: minute(at) + 1s, tick: start + 1m * at }
    if link.probe(minute(at), probe, down_after) is not none { sent.push((at, link.told == :up)) }
  }

  expect sent == model(minutes, down_after)
}
