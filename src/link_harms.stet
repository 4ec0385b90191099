// Proves that two harms never come of a series of probes. It's all specs and lemmas, so none of it
// is built into the program.
import ./damping { Policy }
import ./link { DownAfter, Link, Probe, Reason }
import ./maintenance { Window, has_end_between, is_covered }

// ## What becomes of a link

pub data Attempt { started: Moment, probe: Probe }

spec fn after_probe(link: Link, probe: Probe, policy: Policy, down_after: DownAfter) -> Link {
  var watched = link
  _ = watched.observe(probe, policy, down_after)
  watched
}

spec fn after_attempt(
  link: Link,
  attempt: Attempt,
  policy: Policy,
  down_after: DownAfter,
) -> (Link, Reason?) {
  var watched = link
  watched.start_probe(attempt.started)
  reason = watched.observe(attempt.probe, policy, down_after)
  (watched, reason)
}

spec fn after_reload(
  link: Link,
  windows: [Window],
  before: Policy,
  after: Policy,
  now: Moment,
  tick: MonotonicTime,
) -> Link {
  var watched = link
  watched.reload(windows, before, after, now, tick)
  watched
}

// ## No outage is hidden

spec fn is_clear_outage(windows: [Window], attempts: [Attempt]) -> Bool {
  every attempt in attempts {
    attempt.probe.state is :down
      and not is_covered(windows, attempt.started)
      and not is_covered(windows, attempt.probe.finished)
      and not has_end_between(windows, attempt.started, attempt.probe.finished)
  }
}

// One more failure is enough for a link that's already down, and `down_after` are for any.
spec fn is_enough(link: Link, failed: [Attempt], down_after: DownAfter) -> Bool {
  failed.size > 0 and (link.state == :down or link.failures + failed.size >= down_after)
}

// Says whether one of these probes raises `down`, `window_ended`.
spec fn is_reported(
  link: Link,
  attempts: [Attempt],
  policy: Policy,
  down_after: DownAfter,
) -> Bool {
  first = attempts.first() else return false
  (watched, reason) = after_attempt(link, first, policy, down_after)
  (reason == :window_ended and watched.state == :down)
    or is_reported(watched, attempts[1..], policy, down_after)
}

// The harm, whatever the clock does: a window keeps quiet about a link, and nobody ever hears that
// it's still down.
pub proof fn no_window_hides_an_outage(
  link: Link,
  inside: Probe,
  later: [Attempt],
  policy: Policy,
  down_after: DownAfter,
) {
  require link.calendar.meets_window(inside.finished)
  require is_clear_outage(link.calendar.windows, later)

  spec watched = after_probe(link, inside, policy, down_after)
  claim if is_enough(watched, later, down_after) { is_reported(watched, later, policy, down_after) }

  if is_enough(watched, later, down_after) { end_is_reported(watched, later, policy, down_after) }
}

// The same harm from a reload that ends a window, with or without a probe under way.
pub proof fn no_reload_hides_an_outage(
  link: Link,
  windows: [Window],
  before: Policy,
  after: Policy,
  down_after: DownAfter,
  now: Moment,
  tick: MonotonicTime,
  under_way: Probe?,
  later: [Attempt],
) {
  require is_covered(link.calendar.windows, now) and not is_covered(windows, now)
  require is_clear_outage(windows, later)

  spec reloaded = after_reload(link, windows, before, after, now, tick)
  spec watched = if under_way is some(probe) {
    after_probe(reloaded, probe, after, down_after)
  } else {
    reloaded
  }

  claim if is_enough(watched, later, down_after) { is_reported(watched, later, after, down_after) }

  if is_enough(watched, later, down_after) { end_is_reported(watched, later, after, down_after) }
}

// Both of those leave a link that's owed a report, and the report follows by induction.
proof fn end_is_reported(link: Link, later: [Attempt], policy: Policy, down_after: DownAfter) {
  require link.is_end_in_doubt
    or link.calendar.latest is not :clear
    or link.calendar.owed_end is not none
  require is_clear_outage(link.calendar.windows, later), is_enough(link, later, down_after)
  claim is_reported(link, later, policy, down_after)

  (watched, _) = after_attempt(link, later[0], policy, down_after)
  if watched.state != :down { end_is_reported(watched, later[1..], policy, down_after) }
}

// ## A few lost probes page nobody

// Says whether any `count` of these probes in a row have a good one. `earlier` failures come first.
spec fn never_fails_in_a_row(count: Int, earlier: Int, attempts: [Attempt]) -> Bool {
  every end in 0..attempts.size {
    earlier + end + 1 < count
      or any at in 0..=end { end - at < count and attempts[at].probe.state is :up }
  }
}

// Says whether these probes raise nothing but `up`, and leave the penalty alone.
spec fn is_spared(link: Link, attempts: [Attempt], policy: Policy, down_after: DownAfter) -> Bool {
  first = attempts.first() else return true
  (watched, reason) = after_attempt(link, first, policy, down_after)
  (reason is none or watched.state == :up)
    and identical(watched.damper.last_penalty, link.damper.last_penalty)
    and (link.damper.is_suppressed or not watched.damper.is_suppressed)
    and is_spared(watched, attempts[1..], policy, down_after)
}

// The opposite harm, whatever the windows: a link that only loses a few probes at a time pages us,
// or earns a penalty.
pub proof fn lost_probes_cost_nothing(
  link: Link,
  attempts: [Attempt],
  policy: Policy,
  down_after: DownAfter,
) {
  require link.state != :down, never_fails_in_a_row(down_after, link.failures, attempts)
  claim is_spared(link, attempts, policy, down_after)

  if attempts.first() is some(first) {
    (watched, _) = after_attempt(link, first, policy, down_after)
    rest_never_fails_in_a_row(down_after, link.failures, attempts)
    lost_probes_cost_nothing(watched, attempts[1..], policy, down_after)
  }
}

proof fn rest_never_fails_in_a_row(count: Int, earlier: Int, attempts: [Attempt]) {
  require attempts.size > 0, earlier >= 0, never_fails_in_a_row(count, earlier, attempts)
  claim if attempts[0].probe.state is :up {
    never_fails_in_a_row(count, 0, attempts[1..])
  } else {
    earlier + 1 < count and never_fails_in_a_row(count, earlier + 1, attempts[1..])
  }
}
