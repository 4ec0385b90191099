// Decides, from each probe of a link, whether the team is told. Nothing here reads a clock or calls
// a server. link_harms.stet proves what follows for a series of probes.
import json { Json }
import ./damping { Damper, Policy }
import ./maintenance { Calendar, Phase, Window, is_covered }

pub type State = up | down
pub State is Json

// Why a notice is sent.
pub type Reason = first_probe | switched | suppression_lifted | window_ended
pub Reason is Json

// Windows go by the wall clock. Penalties go by `tick`, so that setting the date can't change them.
pub data Probe { state: State, finished: Moment, tick: MonotonicTime }

// How many probes in a row must fail before a link is down.
pub type DownAfter = Int where it >= 1, "must be at least 1"

pub type Link {
  pub readonly state: State? = none,  // none until a probe succeeds, or enough have failed
  pub readonly failures: Int = 0,     // failures in a row that haven't yet made it down
  pub readonly told: State? = none,   // what the last notice said
  pub readonly damper: Damper,
  pub readonly calendar: Calendar,

  // It has failed every probe since a window ended, but not yet enough of them to be down.
  pub readonly is_end_in_doubt: Bool = false,
}
  claim @failures >= 0

pub fn Link.new(windows: [Window], now: Moment) -> Link {
  // The team knows nothing yet, so the first state is news, and nothing is held against the link.
  claim result.state is none and result.told is none and result.failures == 0
  claim result.damper.last_penalty == 0.0 and not result.damper.is_suppressed
  claim not result.is_end_in_doubt
  claim result.calendar == Calendar.new(windows, now)

  Link { damper: Damper.new(), calendar: Calendar.new(windows, now) }
}

spec fn calendar_after(calendar: Calendar, windows: [Window], now: Moment) -> Calendar {
  var changed = calendar
  changed.reload(windows, now)
  changed
}

// Takes a new file's windows, and its damping numbers, which were `before` and are now `after`.
pub fn Link.reload(
  edit self,
  windows: [Window],
  before: Policy,
  after: Policy,
  now: Moment,
  tick: MonotonicTime,
) {
  claim @state == old @state and @told == old @told and @failures == old @failures
  claim @damper.is_suppressed == old @damper.is_suppressed
  claim @is_end_in_doubt == old @is_end_in_doubt
  claim @calendar == calendar_after(old @calendar, windows, now)

  claim if after.half_life == before.half_life {
    identical(@damper, old @damper)
  } else {
    @damper.as_of == tick and identical(@damper.last_penalty, (old @damper).penalty(before, tick))
  }

  @calendar.reload(windows, now)
  @damper.reload(before, after, tick)
}

pub fn Link.start_probe(edit self, now: Moment) { @calendar.start_probe(now) }

// Takes in the probe that was last started. If the team has to be told the link's state, this
// returns why.
pub fn Link.observe(edit self, probe: Probe, policy: Policy, down_after: DownAfter) -> Reason? {
  spec in_window = (old @calendar).meets_window(probe.finished)
  spec after_window = not in_window and old @calendar.latest is :ended
  spec decides = probe.state is :up or old @state == :down or old @failures + 1 >= down_after
  spec fails_since_window =
    probe.state is :down and (after_window or (not in_window and old @is_end_in_doubt))
  spec outlasted = fails_since_window and decides
  spec earns = decides
    and not in_window
    and not after_window
    and not outlasted
    and (old @state) is some(last)
    and last != probe.state

  // One good probe makes a link up. It keeps its state until `down_after` in a row have failed.
  claim @failures == if decides { 0 } else { old @failures + 1 }
  claim if decides { @state == probe.state } else { @state == old @state }

  // An outage that outlasts a window is reported, whatever else holds, once it's known to be one.
  claim if outlasted { result == :window_ended }
  claim @is_end_in_doubt == (fails_since_window and not outlasted)

  // Nothing is sent during a window, and nothing else while the link is suppressed.
  claim if in_window or (@damper.is_suppressed and not outlasted) { result is none }

  // Otherwise the team is never left with a wrong state, and isn't told what it already knows.
  claim if not in_window and not @damper.is_suppressed { @state is none or @told == @state }
  claim if @state is none or (old @told == @state and not outlasted) { result is none }
  claim @told == if result is none { old @told } else { @state }

  // The reason is true.
  claim (result == :window_ended) == (result is not none and (after_window or outlasted))
  claim if result == :first_probe { (old @told) is none }
  claim if result == :suppression_lifted { old @damper.is_suppressed and not @damper.is_suppressed }
  claim if result == :switched { (old @told) is not none and not old @damper.is_suppressed }

  // Each switch outside a window adds one penalty, and nothing else does.
  claim if earns {
    @damper.as_of == probe.tick
      and identical(
        @damper.last_penalty,
        (old @damper).penalty(policy, probe.tick) + F64(policy.penalty),
      )
  } else {
    @damper.as_of == old @damper.as_of and identical(@damper.last_penalty, old @damper.last_penalty)
  }

  // Suppression begins above one threshold, and ends below the other.
  claim @damper.is_suppressed
    == ((earns and @damper.last_penalty > F64(policy.suppress_above))
      or (old @damper.is_suppressed
        and not ((old @damper).penalty(policy, probe.tick) < F64(policy.resume_below))))

  // The next probe is judged against this one.
  claim @calendar.latest == if in_window { :during } else { :clear }
  claim @calendar.windows == old @calendar.windows
  claim if is_covered(@calendar.windows, probe.finished) {
    @calendar.settled_to == probe.finished and @calendar.owed_end is none
  } else {
    @calendar.settled_to == old @calendar.settled_to
      and @calendar.owed_end == old @calendar.owed_end
  }

  phase = @calendar.finish_probe(probe.finished)
  was_suppressed = @damper.is_suppressed
  has_switched = @count_probe(probe.state, down_after)
  has_outlasted = @track_doubt(probe.state, phase)

  @damper.cool(policy, probe.tick)
  if has_switched and not is_excused(phase, has_outlasted) { @damper.penalize(policy, probe.tick) }

  reason = try @reason_to_tell(phase, has_outlasted, was_suppressed)
  @told = @state
  reason
}

// Counts a failure, or else takes what the probe found as the link's state. Says whether that's a
// switch, which a first state isn't.
fn Link.count_probe(edit self, found: State, down_after: DownAfter) -> Bool {
  if found is :down and @state != :down and @failures < down_after - 1 {
    @failures += 1
    return false
  }

  is_switch = @state is not none and @state != found
  @failures = 0
  @state = found
  is_switch
}

// Follows a link that has failed every probe since a window ended. Says whether it's now down,
// which makes that an outage that outlasted the window.
fn Link.track_doubt(edit self, found: State, phase: Phase) -> Bool {
  is_failing_since_end =
    found is :down and (phase is :ended or (phase is :clear and @is_end_in_doubt))
  has_outlasted = is_failing_since_end and @state == :down
  @is_end_in_doubt = is_failing_since_end and not has_outlasted
  has_outlasted
}

// Says whether a window spares a switch its penalty. One that's found as a window ends happened
// during it, and so did one whose failures had begun by then.
fn is_excused(phase: Phase, has_outlasted: Bool) -> Bool { phase is not :clear or has_outlasted }

// Returns why the team has to be told the link's state, if it does.
fn Link.reason_to_tell(self, phase: Phase, has_outlasted: Bool, was_suppressed: Bool) -> Reason? {
  is_news = @state is not none and @told != @state and not @damper.is_suppressed
  match phase {
    :during => none
    :ended | :clear if has_outlasted => :window_ended
    :ended | :clear if not is_news => none
    :ended => :window_ended
    :clear if @told is none => :first_probe
    :clear if was_suppressed => :suppression_lifted
    :clear => :switched
  }
}
