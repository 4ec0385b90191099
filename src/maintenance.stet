// Maintenance windows. A file's may be in any order, and may overlap or touch, so they're merged as
// it's read.

// A window includes its start, and not its end.
pub data Window { start: Moment, end: Moment } where start < end

// How a probe stands to its link's windows. `ended` is for the first probe after one.
pub type Phase = clear | during | ended

pub spec fn is_covered(windows: [Window], moment: Moment) -> Bool {
  any window in windows { window.start <= moment < window.end }
}

// Says whether a window ends later than `after`, and no later than `until`.
pub spec fn has_end_between(windows: [Window], after: Moment, until: Moment) -> Bool {
  any window in windows { after < window.end <= until }
}

fn covers(windows: [Window], moment: Moment) -> Bool {
  claim result == is_covered(windows, moment)

  windows.any(window => window.start <= moment < window.end)
}

// Says whether the windows are in order, with a gap after each.
pub spec fn are_apart(windows: [Window]) -> Bool {
  every later in 0..windows.size {
    every earlier in 0..later { windows[earlier].end < windows[later].start }
  }
}

// Joins the windows that touch or overlap, so that each stretch of maintenance has one end.
pub fn merged(windows: [Window]) -> List<Window> {
  claim every moment: Moment { is_covered(result, moment) == is_covered(windows, moment) }
  claim are_apart(result)

  in_order = windows.sorted_by(window => window.start)
  var joined = List<Window>()
  for at, window in in_order {
    invariant every moment: Moment {
      is_covered(joined, moment) == is_covered(in_order[..at], moment)
    }

    if edit joined.last() is some(last) and window.start <= last.end {
      last.end = max(last.end, window.end)
    } else {
      joined.push(window)
    }
  }

  joined
}

// However the same maintenance is written, it's merged into the same windows, so nothing that
// follows can tell the difference.
pub proof fn has_one_form(a: [Window], b: [Window]) {
  require are_apart(a), are_apart(b)
  require every moment: Moment { is_covered(a, moment) == is_covered(b, moment) }
  claim a == b

  prove if a.size > 0 { is_covered(b, a[0].start) }

  if a.size > 0 and b.size > 0 { has_one_form(a[1..], b[1..]) }
}

// Returns how long it is from `moment` until a window, or `most` if that's less. In one, it's 0.
pub fn time_clear(windows: [Window], moment: Moment, most: Duration) -> Duration {
  require most > 0s
  claim 0s <= result <= most
  claim (result == 0s) == is_covered(windows, moment)
  claim if result > 0s {
    every window in windows { window.end <= moment or result <= window.start - moment }
  }

  claim if 0s < result < most {
    any window in windows { result == window.start - moment }
  }

  start =
    windows.filter(window => window.end > moment).map(window => window.start).min() else return most
  if start <= moment { 0s } else { min(start - moment, most) }
}

// Returns the earliest end of a window that's later than `moment`.
pub fn next_end(windows: [Window], moment: Moment) -> Moment? {
  claim (result is none) == every window in windows { window.end <= moment }
  claim if result is some(end) {
    end > moment and any window in windows { window.end == end }
  }

  claim if result is some(end) {
    every window in windows { window.end <= moment or end <= window.end }
  }

  windows.map(window => window.end).filter(end => end > moment).min()
}

// A link's windows, and how its probes stand to them. The end of a window calls for a probe, and is
// unsettled until one starts.
pub type Calendar {
  pub readonly windows: List<Window>,

  // The ends of `windows` up to this moment are settled, and only the later ones call for a probe.
  pub readonly settled_to: Moment,

  // The first end that an earlier file's windows left unsettled.
  pub readonly owed_end: Moment? = none,

  // How the last probe stands. It goes back to clear once that's been judged, outside a window.
  pub readonly latest: Phase = :clear,
}

// A window that was over before the watch began calls for no probe.
pub fn Calendar.new(windows: [Window], now: Moment) -> Calendar {
  Calendar { windows, settled_to: now }
}

// Says whether a window, of this file or an earlier one, has ended by `now` with no probe since.
pub spec fn Calendar.has_unsettled_end(self, now: Moment) -> Bool {
  @owed_end is not none or has_end_between(@windows, @settled_to, now)
}

// Says whether a probe that begins now, outside a window, is the first after one. The times alone
// can't show that, because the clock may have been set back.
pub spec fn Calendar.follows_window(self, now: Moment) -> Bool {
  @latest is not :clear or @has_unsettled_end(now)
}

// Says whether the last probe, if it finishes now, was under way at any moment of a window. It
// began in one, finishes in one, or ran across the end of one.
pub spec fn Calendar.meets_window(self, now: Moment) -> Bool {
  @latest is :during or is_covered(@windows, now) or @has_unsettled_end(now)
}

// Returns the earliest end that's unsettled, whether it has come or not.
pub fn Calendar.next_end(self) -> Moment? {
  end = next_end(@windows, @settled_to) else return @owed_end
  min(end, @owed_end else end)
}

// Returns the first unsettled end that has come by `now`.
fn Calendar.end_by(self, now: Moment) -> Moment? {
  if @owed_end is not none { return @owed_end }
  end = try next_end(@windows, @settled_to)
  if end <= now { end } else { none }
}

// Records that no end up to `now` needs a probe any more.
fn Calendar.settle(edit self, now: Moment) {
  @settled_to = now
  @owed_end = none
}

pub fn Calendar.start_probe(edit self, now: Moment) {
  claim (@latest is :during) == is_covered(@windows, now)
  claim (@latest is :ended) == (not is_covered(@windows, now) and (old self).follows_window(now))
  claim @windows == old @windows and @settled_to == now and @owed_end is none

  has_ended = @latest is not :clear or @end_by(now) is not none
  @latest = if covers(@windows, now) { :during } else if has_ended { :ended } else { :clear }
  @settle(now)
}

// A probe that was under way at any moment of a window may have been spoiled by the work, and says
// nothing about the link after it. So it counts as `during`. If a probe finds nothing, leave this
// out, and the next one takes its place as the first after a window.
pub fn Calendar.finish_probe(edit self, now: Moment) -> Phase {
  claim result == if (old self).meets_window(now) { :during } else { old @latest }
  claim @latest == if result is :during { :during } else { :clear }
  claim @windows == old @windows
  claim if is_covered(@windows, now) {
    @settled_to == now and @owed_end is none
  } else {
    @settled_to == old @settled_to and @owed_end == old @owed_end
  }

  finishes_inside = covers(@windows, now)
  phase: Phase = if finishes_inside or @end_by(now) is not none { :during } else { @latest }
  @latest = if phase is :during { :during } else { :clear }

  // No probe fitted between this window and any earlier one, so they count as one.
  if finishes_inside { @settle(now) }

  phase
}

// The old windows count up to `now`, and the new ones from then on. So an end that the old ones
// leave unsettled is still owed, and no end of the new ones up to `now` is.
pub fn Calendar.reload(edit self, windows: [Window], now: Moment) {
  spec had_ended = (old self).has_unsettled_end(now)
  spec is_cut_short = is_covered(old @windows, now) and not is_covered(windows, now)

  // An end is owed just if an old window is over, and the probe for it is put no later.
  claim (@owed_end is not none) == (had_ended or is_cut_short)
  claim if had_ended {
    @owed_end == (old self).end_by(now)
  } else if is_cut_short {
    @owed_end == now
  }

  claim @windows == windows and @settled_to == now and @latest == old @latest

  @owed_end = @end_by(now)
  if @owed_end is none and covers(@windows, now) and not covers(windows, now) { @owed_end = now }
  @windows = windows
  @settled_to = now
}
