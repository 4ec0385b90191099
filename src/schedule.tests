import ./maintenance { Window }

fn second(n: Int) -> Moment { Moment.epoch() + 1s * n }

// Returns the seconds at which five probes start, with an interval of 10 s and a timeout of 3 s.
fn starts(probe_takes: Duration, window_ends: [Int] = [], lag: Duration = 0s) -> List<Int> {
  windows = window_ends.map(end => Window { start: second(end - 5), end: second(end) })
  zero = Clock.monotonic()
  var schedule = Schedule.new(10s, 3s, Place { offset: 1s, lag }, zero)
  var calendar = Calendar.new(windows, second(0))
  var elapsed = 0s
  var seconds = List<Int>()
  for _ in 0..5 {
    elapsed += schedule.pause(calendar, second(0) + elapsed, zero + elapsed)
    schedule.start_probe(zero + elapsed)
    calendar.start_probe(second(0) + elapsed)
    seconds.push(elapsed.seconds())
    elapsed += probe_takes
  }

  seconds
}

test "slow probes don't make the interval drift" {
  expect starts(each(0s, 3s)) == [1, 11, 21, 31, 41]
}

test "a probe that outlasts the interval is followed at once by the next" {
  expect starts(25s) == [1, 26, 51, 76, 101]
}

test "a link is probed as its window ends, and then goes back to its own turn" {
  expect starts(1s, window_ends: [16]) == [1, 11, 16, 21, 31]
}

test "no probe is left hanging across the end of a window" {
  expect starts(3s, window_ends: [13]) == [1, 13, 21, 31, 41]
}

test "a link's probe comes its lag after a window's end" {
  expect starts(1s, window_ends: [16], lag: 2s) == [1, 11, 18, 21, 31]
  expect starts(1s, window_ends: [20], lag: 2s) == [1, 11, 22, 31, 41]
}

test "links follow a window's end 5 ms apart, or closer if that would take over an interval" {
  expect Place.new(0, 400, 10s) == Place { offset: 0s, lag: 0s }
  expect Place.new(200, 400, 10s) == Place { offset: 5s, lag: 1s }
  expect Place.new(3000, 4000, 10s) == Place { offset: 7.5s, lag: 7.5s }
}

test "a window that ended before the watch began changes nothing" {
  expect starts(1s, window_ends: [-1]) == [1, 11, 21, 31, 41]
}

test "each window gets a probe as it ends, in whatever order they're listed" {
  expect starts(1s, window_ends: [27, -1, 16]) == [1, 11, 16, 21, 27]
}

test "a window that ended while a probe was held up gets one at once" {
  windows = [Window { start: second(0), end: second(6) }]
  zero = Clock.monotonic()
  var schedule = Schedule.new(10s, 3s, Place { offset: 0s, lag: 0s }, zero)
  schedule.start_probe(zero)
  expect schedule.pause(Calendar.new(windows, second(0)), second(7), zero + 7s) == 0s
}

test "turns that were missed while the machine was frozen aren't made up" {
  zero = Clock.monotonic()
  var schedule = Schedule.new(10s, 3s, Place { offset: 1s, lag: 0s }, zero)
  schedule.start_probe(zero + 95s)
  expect schedule.pause(Calendar.new([], second(95)), second(95), zero + 95s) == 6s
}

test "a reload keeps a link's turns, unless it changes the interval" {
  (interval, pause) = each((10s, 6s), (1m, 2s))
  zero = Clock.monotonic()
  var schedule = Schedule.new(10s, 3s, Place { offset: 7s, lag: 0s }, zero)
  schedule.reload(interval, 4s, Place { offset: 2s, lag: 0s }, zero + 1s)
  expect schedule.pause(Calendar.new([], second(0)), second(1), zero + 1s) == pause
}

test "a link is probed its lag after a reload ends its window" {
  zero = Clock.monotonic()
  schedule = Schedule.new(1m, 3s, Place { offset: 30s, lag: 5ms }, zero)
  var calendar = Calendar.new([Window { start: second(0), end: second(600) }], second(0))
  calendar.reload([], second(1))
  expect schedule.pause(calendar, second(1), zero + 1s) == 5ms
}
