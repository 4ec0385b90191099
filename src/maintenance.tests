fn minute(n: Int) -> Moment { Moment.epoch() + 1m * n }

fn between(start: Int, end: Int) -> Window { Window { start: minute(start), end: minute(end) } }

fn phase_at(windows: [Window], previous_start: Int, started: Int, finished: Int) -> Phase {
  var calendar = Calendar.new(windows, minute(previous_start))
  calendar.start_probe(minute(started))
  calendar.finish_probe(minute(finished))
}

test "a window includes its start, and not its end" {
  windows = [between(10, 20)]
  expect covers(windows, minute(each(10, 19)))
  expect not covers(windows, minute(each(9, 20)))
}

test "the time that's clear runs to the next window, in whatever order they're listed" {
  windows = [between(50, 60), between(0, 5), between(10, 20)]
  expect time_clear(windows, minute(5), 8m) == 5m
  expect time_clear(windows, minute(each(0, 10, 19)), 8m) == 0s
  expect time_clear(windows, minute(each(20, 42, 60)), 8m) == 8m
}

test "only the first probe after a window finds that it has ended" {
  windows = [between(10, 20)]
  expect phase_at(windows, 5, 8, 9) == :clear
  expect phase_at(windows, 19, 20, 21) == :ended
  expect phase_at(windows, 20, 22, 23) == :clear
}

test "a probe that runs over either edge of a window is during it" {
  windows = [between(10, 20)]
  expect phase_at(windows, 5, 9, 11) == :during
  expect phase_at(windows, 15, 19, 21) == :during
}

test "a window that falls between two probes isn't missed" {
  expect phase_at([between(10, 11)], 5, 15, 16) == :ended
}

test "windows that touch or overlap end together, in whatever order they're listed" {
  windows = [between(25, 40), between(10, 20), between(20, 30)]
  expect phase_at(windows, 19, each(20, 30), 31) == :during
  expect phase_at(windows, 39, 40, 41) == :ended
  expect next_end(windows, minute(20)) == minute(30)
  expect next_end(windows, minute(40)) is none
}

test "with no windows, every probe is clear" { expect phase_at([], 0, 1, 2) == :clear }
