fn second(n: Int) -> Moment { Moment.epoch() + 1s * n }

// Returns the seconds at which five probes start, with an interval of 10 s and a timeout of 3 s.
fn starts(probe_takes: Duration, window_end: Int? = none) -> List<Int> {
  var windows = List<Window>()
  if window_end is some(end) { windows.push(Window { start: second(-9), end: second(end) }) }

  zero = Clock.monotonic()
  var schedule = Schedule.new(10s, 3s, 1s, second(0), zero), elapsed = 0s, seconds = List<Int>()
  for _ in 0..5 {
    elapsed += schedule.pause(windows, second(0) + elapsed, zero + elapsed)
    schedule.start_probe(second(0) + elapsed, zero + elapsed)
    seconds.push(elapsed.seconds())
    elapsed += probe_takes
  }

  seconds
}

test "slow probes don't make the interval drift" {
  expect starts(each(0s, 3s)) == [1, 11, 21, 31, 41]
}

test "a probe that outlasts the interval is followed at once by the next" {
  expect starts(25s) == [1, 26, 51, 76, 101]
}

test "a link is probed as its window ends, and then goes back to its own turn" {
  expect starts(1s, window_end: 16) == [1, 11, 16, 21, 31]
}

test "no probe is left hanging across the end of a window" {
  expect starts(3s, window_end: 13) == [1, 13, 21, 31, 41]
}

test "a window that ended before the watch began changes nothing" {
  expect starts(1s, window_end: -1) == [1, 11, 21, 31, 41]
}
