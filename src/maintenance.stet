// Maintenance windows. A file's may be in any order, and may overlap or touch, so they're merged as
// it's read.

// A window includes its start, and not its end.
pub data Window { start: Moment, end: Moment } where start < end

// How a probe stands to its link's windows. `ended` is for the first probe after one.
pub type Phase = clear | during | ended

pub fn covers(windows: [Window], moment: Moment) -> Bool {
  claim result == any window in windows { window.start <= moment < window.end }

  windows.any(window => window.start <= moment < window.end)
}

// Says whether the windows are in order, with a gap after each.
pub spec fn are_apart(windows: [Window]) -> Bool {
  every later in 0..windows.size {
    every earlier in 0..later { windows[earlier].end < windows[later].start }
  }
}

pub spec fn is_covered(windows: [Window], moment: Moment) -> Bool {
  any window in windows { window.start <= moment < window.end }
}

// Joins the windows that touch or overlap, so that each stretch of maintenance has one end.
pub fn merged(windows: [Window]) -> List<Window> {
  claim every moment: Moment { is_covered(result, moment) == is_covered(windows, moment) }
  claim are_apart(result)

  in_order = windows.sorted_by(window => window.start)
  var joined = List<Window>()
  for at, window in in_order {
    invariant every moment: Moment {
      is_covered(joined, moment) == is_covered(in_order[..at], moment)
    }

    if edit joined.last() is some(last) and window.start <= last.end {
      last.end = max(last.end, window.end)
    } else {
      joined.push(window)
    }
  }

  joined
}

// However the same maintenance is written, it's merged into the same windows, so nothing that
// follows can tell the difference.
pub proof fn has_one_form(a: [Window], b: [Window]) {
  require are_apart(a), are_apart(b)
  require every moment: Moment { is_covered(a, moment) == is_covered(b, moment) }
  claim a == b

  prove if a.size > 0 { is_covered(b, a[0].start) }

  if a.size > 0 and b.size > 0 { has_one_form(a[1..], b[1..]) }
}

// Returns how long it is from `moment` until a window, or `most` if that's less. In one, it's 0.
pub fn time_clear(windows: [Window], moment: Moment, most: Duration) -> Duration {
  require most > 0s
  claim 0s <= result <= most
  claim (result == 0s) == covers(windows, moment)
  claim if result > 0s {
    every window in windows { window.end <= moment or result <= window.start - moment }
  }

  claim if 0s < result < most {
    any window in windows { result == window.start - moment }
  }

  start =
    windows.filter(window => window.end > moment).map(window => window.start).min() else return most
  if start <= moment { 0s } else { min(start - moment, most) }
}

// Returns the earliest end of a window that's later than `moment`.
pub fn next_end(windows: [Window], moment: Moment) -> Moment? {
  claim (result is none) == every window in windows { window.end <= moment }
  claim if result is some(end) {
    end > moment and any window in windows { window.end == end }
  }

  claim if result is some(end) {
    every window in windows { window.end <= moment or end <= window.end }
  }

  windows.map(window => window.end).filter(end => end > moment).min()
}

// A link's windows, and how its probes stand to them.
pub type Calendar {
  pub readonly windows: List<Window>,

  // The start of the watch, the last reload, or the last probe's start, or its finish in a window.
  pub readonly since: Moment,

  // The first end of an earlier file's window that no probe has followed yet.
  pub readonly owed_end: Moment? = none,

  // How the last probe stands. It goes back to clear once that's been judged, outside a window.
  pub readonly latest: Phase = :clear,
}

pub fn Calendar.new(windows: [Window], now: Moment) -> Calendar { Calendar { windows, since: now } }

// Returns the earliest end of a window that no probe has followed yet.
pub fn Calendar.next_end(self) -> Moment? {
  end = next_end(@windows, @since) else return @owed_end
  min(end, @owed_end else end)
}

// Says whether a probe that begins now, outside a window, is the first after one. The times alone
// can't show that, because the clock may have been set back.
pub spec fn Calendar.has_ended(self, now: Moment) -> Bool {
  @latest is not :clear
    or @owed_end is not none
    or any window in @windows { @since < window.end <= now }
}

// Returns the first end that has come by `now`, and that no probe has followed.
fn Calendar.end_by(self, now: Moment) -> Moment? {
  if @owed_end is not none { return @owed_end }
  end = try next_end(@windows, @since)
  if end <= now { end } else { none }
}

pub fn Calendar.start_probe(edit self, now: Moment) {
  claim (@latest is :during) == covers(@windows, now)
  claim (@latest is :ended) == (not covers(@windows, now) and (old self).has_ended(now))
  claim @windows == old @windows and @since == now and @owed_end is none

  has_ended = @latest is not :clear or @end_by(now) is not none
  @latest = if covers(@windows, now) { :during } else if has_ended { :ended } else { :clear }
  @since = now
  @owed_end = none
}

// A probe that was under way at any moment of a window may have been spoiled by the work, and says
// nothing about the link after it. So it counts as `during`. If a probe finds nothing, leave this
// out, and the next one takes its place as the first after a window.
pub fn Calendar.finish_probe(edit self, now: Moment) -> Phase {
  spec met_window = covers(old @windows, now)
    or (old @owed_end) is not none
    or any window in old @windows { old @since < window.end <= now }

  claim result == if met_window { :during } else { old @latest }
  claim @latest == if result is :during { :during } else { :clear }
  claim @windows == old @windows
  claim if covers(@windows, now) {
    @since == now and @owed_end is none
  } else {
    @since == old @since and @owed_end == old @owed_end
  }

  is_in_window = covers(@windows, now)
  phase: Phase = if is_in_window or @end_by(now) is not none { :during } else { @latest }
  @latest = if phase is :during { :during } else { :clear }

  // No probe fitted between this window and any earlier one, so they count as one.
  if is_in_window {
    @since = now
    @owed_end = none
  }

  phase
}

// The old windows count up to `now`, and the new ones from then on.
pub fn Calendar.reload(edit self, windows: [Window], now: Moment) {
  spec had_ended = (old @owed_end) is not none
    or any window in old @windows { old @since < window.end <= now }
  spec is_cut_short = covers(old @windows, now) and not covers(windows, now)

  // An end is owed just if an old window is over, and the probe for it is put no later.
  claim (@owed_end is not none) == (had_ended or is_cut_short)
  claim if had_ended {
    @owed_end == (old self).end_by(now)
  } else if is_cut_short {
    @owed_end == now
  }

  claim @windows == windows and @since == now and @latest == old @latest

  @owed_end = @end_by(now)
  if @owed_end is none and covers(@windows, now) and not covers(windows, now) { @owed_end = now }
  @windows = windows
  @since = now
}
