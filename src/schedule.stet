// Says when a link is next probed: at a steady interval, and also as each of its windows ends.
import ./maintenance { Calendar }
import ./period { Period }

// How far apart the links are probed as a window ends. If they all went at once, their TLS
// handshakes would queue until they timed out, and healthy links would look down.
const window_end_spacing = 5ms

// Where a link comes among the others: how long after the start its first probe is, and how long
// after a window's end.
pub data Place { offset: Duration, lag: Duration } where lag >= 0s

// Spreads the links evenly across the interval.
pub fn Place.new(position: Size, link_count: Size, interval: Period) -> Place {
  require position < link_count
  claim result.lag <= 5ms * position

  spacing = interval / link_count
  Place { offset: spacing * position, lag: min(spacing, window_end_spacing) * position }
}

pub type Schedule { interval: Period, timeout: Period, place: Place, due: MonotonicTime }

pub fn Schedule.new(
  interval: Period,
  timeout: Period,
  place: Place,
  tick: MonotonicTime,
) -> Schedule {
  Schedule { interval, timeout, place, due: tick + place.offset }
}

// Returns how long to wait for the next probe. One that would begin in a window, and might still be
// hanging when that ends, is put off until then, so that the link is seen as the window left it.
pub fn Schedule.pause(self, calendar: Calendar, now: Moment, tick: MonotonicTime) -> Duration {
  // It never sleeps more than its lag past the end of a window that no probe has followed yet.
  claim every window in calendar.windows {
    window.end <= calendar.settled_to or result <= max(window.end - now + @place.lag, 0s)
  }

  claim if calendar.owed_end is some(end) { result <= max(end - now + @place.lag, 0s) }

  // Only the end of a window that has begun by a probe's turn moves it, and by one timeout and its
  // lag at most.
  claim 0s <= result <= max(@due - tick, 0s) + @timeout + @place.lag
  claim result == max(@due - tick, 0s)
    or any window in calendar.windows {
      window.end > calendar.settled_to
        and window.start - now <= max(@due - tick, 0s)
        and result == max(window.end - now + @place.lag, 0s)
    }
    or (calendar.owed_end is some(end) and result == max(end - now + @place.lag, 0s))

  until_due = max(@due - tick, 0s)
  end = calendar.next_end() else return until_due
  could_hang_to_end = end - now <= until_due + @timeout

  // A window that's shorter than the timeout can end that soon and not have begun by the turn, and
  // then it mustn't cost the turn. The end doesn't come with its window, since one that's owed from
  // an earlier file may have none, so that's looked up.
  begins_after_turn =
    calendar.windows.any(window => window.end == end and window.start - now > until_due)

  if could_hang_to_end and not begins_after_turn {
    max(end - now + @place.lag, 0s)
  } else {
    until_due
  }
}

// Records that a probe is starting. Turns that were missed aren't made up.
pub fn Schedule.start_probe(edit self, tick: MonotonicTime) {
  claim identical(self, Schedule { ..old self, due: @due })
  claim if old @due <= tick { @due <= tick + @interval } else { @due == old @due }

  if @due <= tick {
    @due = @due + (tick - @due).round_down(@interval) + @interval
  }
}

// A link keeps its turns, unless the interval has changed.
pub fn Schedule.reload(
  edit self,
  interval: Period,
  timeout: Period,
  place: Place,
  tick: MonotonicTime,
) {
  due = if interval == @interval { @due } else { tick + place.offset }
  self = Schedule { interval, timeout, place, due }
}
