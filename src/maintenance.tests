fn minute(n: Int) -> Moment { Moment.epoch() + 1m * n }

fn between(start: Int, end: Int) -> Window { Window { start: minute(start), end: minute(end) } }

fn phase_at(windows: [Window], previous_start: Int, started: Int, finished: Int) -> Phase {
  var calendar = Calendar.new(windows, minute(previous_start))
  calendar.start_probe(minute(started))
  calendar.finish_probe(minute(finished))
}

test "a window includes its start, and not its end" {
  windows = [between(10, 20)]
  expect covers(windows, minute(each(10, 19)))
  expect not covers(windows, minute(each(9, 20)))
}

test "the time that's clear runs to the next window, in whatever order they're listed" {
  windows = [between(50, 60), between(0, 5), between(10, 20)]
  expect time_clear(windows, minute(5), 8m) == 5m
  expect time_clear(windows, minute(each(0, 10, 19)), 8m) == 0s
  expect time_clear(windows, minute(each(20, 42, 60)), 8m) == 8m
}

test "only the first probe after a window finds that it has ended" {
  windows = [between(10, 20)]
  expect phase_at(windows, 5, 8, 9) == :clear
  expect phase_at(windows, 19, 20, 21) == :ended
  expect phase_at(windows, 20, 22, 23) == :clear
}

test "a probe that runs over either edge of a window is during it" {
  windows = [between(10, 20)]
  expect phase_at(windows, 5, 9, 11) == :during
  expect phase_at(windows, 15, 19, 21) == :during
}

test "a probe that runs over the whole of a window is during it" {
  expect phase_at([between(10, 20)], 5, 9, each(20, 21)) == :during
}

test "a window that falls between two probes isn't missed" {
  expect phase_at([between(10, 11)], 5, 15, 16) == :ended
}

test "windows that touch or overlap end together, in whatever order they're listed" {
  windows = [between(25, 40), between(10, 20), between(20, 30)]
  expect phase_at(windows, 19, each(20, 30), 31) == :during
  expect phase_at(windows, 39, 40, 41) == :ended
  expect next_end(merged(windows), minute(20)) == minute(40)
  expect next_end(windows, minute(40)) is none
}

// The program has no end inside another window, since it merges them as the file is read.
test "next_end leaves merging to its caller, and returns the earliest end that it's given" {
  expect next_end([between(25, 40), between(10, 20), between(20, 30)], minute(20)) == minute(30)
}

test "windows that touch, overlap or lie in another are merged, and a gap keeps them apart" {
  windows = [between(41, 50), between(25, 40), between(10, 20), between(20, 30), between(12, 14)]
  expect merged(windows) == [between(10, 40), between(41, 50)]
  expect merged([]) == []
}

test "with no windows, every probe is clear" { expect phase_at([], 0, 1, 2) == :clear }

// ## Reloading

// The link was last probed at minute 12, and the file is reloaded at minute 15.
fn reloaded(before: [Window], after: [Window]) -> Calendar {
  var calendar = Calendar.new(before, minute(0))
  _ = calendar.probe_at(12)
  calendar.reload(after, minute(15))
  calendar
}

fn Calendar.probe_at(edit self, at: Int) -> Phase {
  @start_probe(minute(at))
  @finish_probe(minute(at))
}

test "a window that no longer covers the present ends at the reload, once" {
  after: List<Window> = each([], [between(10, 11)], [between(30, 40)])
  var calendar = reloaded([between(each(10, 14, 15), 60)], after)
  calendar.reload(after, minute(16))
  expect calendar.next_end() == minute(15)
  expect calendar.probe_at(17) == :ended
  expect calendar.probe_at(18) == :clear
}

test "a window that's extended has no end at its old time" {
  expect reloaded([between(10, 20)], [between(10, 30)]).next_end() == minute(30)
}

test "adding a window that's over changes nothing" {
  var calendar = reloaded([], [between(10, each(14, 15))])
  expect calendar.next_end() is none
  expect calendar.probe_at(16) == :clear
}

test "deleting a window that's over doesn't lose the probe for its end" {
  var calendar = reloaded([between(13, 14)], [])
  expect calendar.next_end() == minute(14)
  expect calendar.probe_at(16) == :ended
}

test "a probe that's under way starts by the old windows, and finishes by the new" {
  (before, after, this, next): (List<Window>, List<Window>, Phase, Phase) = each(
    ([between(10, 60)], [], :during, :ended),
    ([], [between(10, 17)], :during, :ended),
    ([], [between(10, 15)], :clear, :clear),
    ([between(15, 60)], [], :during, :ended),
    ([], [between(10, 16)], :during, :ended),
  )

  var calendar = Calendar.new(before, minute(0))
  calendar.start_probe(minute(14))
  calendar.reload(after, minute(15))
  expect calendar.finish_probe(minute(16)) == this
  expect calendar.probe_at(18) == next
}

test "setting the date back doesn't revive a deleted window, or lose its end" {
  var calendar = reloaded([between(13, 60)], [])
  expect calendar.probe_at(each(5, 14)) == :ended
}
