// Maintenance windows. They may be in any order, and may overlap or touch.

// A window includes its start, and not its end.
pub data Window { start: Moment, end: Moment } where start < end

// How a probe stands to its link's windows. `ended` is for the first probe after one.
pub type Phase = clear | during | ended

pub fn covers(windows: [Window], moment: Moment) -> Bool {
  claim result == any window in windows { window.start <= moment < window.end }

  windows.any(window => window.start <= moment < window.end)
}

// Returns how long it is from `moment` until a window, or `most` if that's less. In one, it's 0.
pub fn time_clear(windows: [Window], moment: Moment, most: Duration) -> Duration {
  require most > 0s
  claim 0s <= result <= most
  claim (result == 0s) == covers(windows, moment)
  claim if result > 0s {
    every window in windows { window.end <= moment or result <= window.start - moment }
  }

  claim if 0s < result < most {
    any window in windows { result == window.start - moment }
  }

  start =
    windows.filter(window => window.end > moment).map(window => window.start).min() else return most
  if start <= moment { 0s } else { min(start - moment, most) }
}

// Returns the earliest end of a window that's later than `moment`.
pub fn next_end(windows: [Window], moment: Moment) -> Moment? {
  claim (result is none) == every window in windows { window.end <= moment }
  claim if result is some(end) {
    end > moment and any window in windows { window.end == end }
  }

  claim if result is some(end) {
    every window in windows { window.end <= moment or end <= window.end }
  }

  windows.map(window => window.end).filter(end => end > moment).min()
}

// The last probe of a link, or the start of the watch if there hasn't been one.
pub data Previous { started: Moment, was_during: Bool = false }

// A probe that began in a window says nothing about the link after it, and one that finished in a
// window may have been spoiled by the work. So both count as `during`. The times alone can't show
// that a window has ended since, because the clock may have been set back.
pub fn phase(windows: [Window], previous: Previous, started: Moment, finished: Moment) -> Phase {
  claim (result is :during) == (covers(windows, started) or covers(windows, finished))
  claim if result is not :during {
    (result is :ended)
      == (previous.was_during or any window in windows { previous.started < window.end <= started })
  }

  if covers(windows, started) or covers(windows, finished) { return :during }
  if previous.was_during { return :ended }
  if next_end(windows, previous.started) is some(end) and end <= started { :ended } else { :clear }
}
