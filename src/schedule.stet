// Says when a link is next probed: at a steady interval, and also as each of its windows ends.
import ./config { Period }
import ./maintenance { Window }

pub type Schedule { interval: Period, timeout: Period, due: MonotonicTime, last_started: Moment }

// The first probe is `offset` from now, so that the links can be spread across the interval.
pub fn Schedule.new(
  interval: Period,
  timeout: Period,
  offset: Duration,
  now: Moment,
  tick: MonotonicTime,
) -> Schedule {
  Schedule { interval, timeout, due: tick + offset, last_started: now }
}

// Returns how long to wait for the next probe. One that might still be hanging when a window ends
// is put off until then, so that the link is seen as it is at that moment.
pub fn Schedule.pause(self, windows: [Window], now: Moment, tick: MonotonicTime) -> Duration {
  // It never sleeps past the end of a window that no probe has followed yet.
  claim every window in windows {
    window.end <= @last_started or result <= max(window.end - now, 0s)
  }

  // Only a window's end moves a probe from its turn, and it's put off by one timeout at most.
  claim 0s <= result <= max(@due - tick, 0s) + @timeout
  claim result == max(@due - tick, 0s) or any window in windows {
    window.end > @last_started and result == max(window.end - now, 0s)
  }

  until_due = max(@due - tick, 0s)
  end = maintenance.next_end(windows, @last_started) else return until_due
  if end - now <= until_due + @timeout { max(end - now, 0s) } else { until_due }
}

// Records that a probe is starting. Turns that were missed aren't made up.
pub fn Schedule.start_probe(edit self, now: Moment, tick: MonotonicTime) {
  claim identical(self, Schedule { ..old self, due: @due, last_started: now })
  claim if old @due <= tick { @due <= tick + @interval } else { @due == old @due }

  @last_started = now
  if @due <= tick {
    @due = @due + (tick - @due).round_down(@interval) + @interval
  }
}
