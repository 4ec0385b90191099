// Maintenance windows, with a heading for each of their rules.
import server/scenarios { Peers, checkpoint, move_clock, set_peer, wait }
import ../main { scene }
import ./draft { Draft, quick, site_names, this_millisecond, window }
import ./fakes { Health, Services, probe_times, told, told_with_times }
import ./watcher { Watcher, flapped, flapping }

with scenarios
with Peers = Services {}

// A timeout that's longer than the windows. A second penalty would suppress leeds.
const unhurried = Draft { ..quick, names: ["leeds"], timeout: 30s, penalty: 2000 }

// ## A link is quiet in its window

test "a window quiets its own link, and an outage that outlasts it is reported as it ends" {
  scene(() => {
    end = Clock.now() + 125s
    watcher = Draft { windows: [window(5s, 125s)] }.start()
    watcher.answer("leeds", "!^!^!^!")
    watcher.answer("york", "!")
    wait(35s)
    expect told("leeds") == "up first_probe"
    expect told("york") == "up first_probe, down switched"

    wait(2s)
    expect told("leeds") == "up first_probe, down window_ended"
    expect Peers.notices.last() is some(last) and end <= last.at < end + 1s

    // The seven switches earned nothing, so the link isn't suppressed.
    watcher.answer("leeds", "^")
    expect told("leeds") == "up first_probe, down window_ended, up switched"
  })
}

test "a link that comes back in the last moments of its window pages nobody" {
  scene(() => {
    _ = Draft { names: ["leeds"], windows: [window(5s, 66s)] }.start()
    set_peer("leeds", :down)
    wait(56s)
    set_peer("leeds", :ok)
    wait(1m)
    expect told("leeds") == "up first_probe"
  })
}

test "a window that ended before the start plays no part" {
  scene(() => {
    _ = Draft { names: ["leeds"], windows: [window(-2h, -1h)] }.start()
    expect told("leeds") == "up first_probe"
  })
}

test "a window that was already over sends nothing, and a new url keeps the link's state" {
  scene(() => {
    set_peer("leeds", :down)
    watcher = quick.start()
    windows: List<Text> = [window(-1m, -1ms)]
    Draft { ..quick, windows }.reload(watcher)
    wait(3s)
    expect told("leeds") == "down first_probe"
    Draft { ..quick, windows, moved: ["leeds"] }.reload(watcher)
    wait(1s)
    expect told("leeds") == "down first_probe, up switched"
  })
}

// ## A probe that meets a window is in it

test "a probe that runs into a window raises no notice, and earns no penalty" {
  scene(() => {
    watcher = Draft { names: ["leeds"], windows: [window(11s, 25s)] }.start()
    set_peer("leeds", :stall)  // The probe at 10 s times out at 13 s.
    wait(5s)
    set_peer("leeds", :ok)
    wait(15s)
    expect told("leeds") == "up first_probe"

    // With one penalty more, the second of these would be suppressed.
    watcher.answer("leeds", "!^")
    expect told("leeds") == flapped
  })
}

test "a probe that began in a window isn't taken for an outage after it" {
  scene(() => {
    _ = Draft { names: ["leeds"], windows: [window(5s, 1h)] }.start()
    set_peer("leeds", :stall)
    wait(2s)
    move_clock(1h)  // Only a change of date can leave a probe hanging across a window's end.
    set_peer("leeds", :ok)
    wait(1m)
    expect told("leeds") == "up first_probe"
  })
}

test "a probe that hangs right through a window is in it, and the probe for its end follows" {
  is_mended = each(true, false)
  scene(() => {
    start = Clock.now()
    _ = Draft { ..unhurried, windows: [window(30s, 40s)] }.start()
    wait(27.6s)
    set_peer("leeds", :stall)
    wait(6.5s)
    if is_mended { set_peer("leeds", :ok) }
    wait(55.5s)
    heard = if is_mended { "0 up first_probe" } else { "0 up first_probe, 89 down window_ended" }
    expect told_with_times(start) == heard

    // It earned no penalty, so its next switch is sent.
    set_peer("leeds", if is_mended { :down } else { :ok })
    wait(30s)
    expect told("leeds").ends_with("switched")
  })
}

test "a probe that hangs through one window and into the next delays the report no further" {
  scene(() => {
    start = Clock.now()
    _ = Draft { ..unhurried, windows: [window(30s, 40s), window(55s, 62s)] }.start()
    wait(27.6s)
    set_peer("leeds", :stall)
    wait(100s)
    expect told_with_times(start) == "0 up first_probe, 92 down window_ended"
  })
}

// ## An outage that outlasts its window is reported

test "a suppressed link that hangs past its window is reported, through a failing pager" {
  scene(() => {
    watcher = Draft { names: ["leeds"], windows: [window(1m, 122s)] }.start()
    watcher.answer("leeds", flapping)
    set_peer("leeds", :stall)
    set_peer("pager", :status(500))
    wait(2m)
    set_peer("pager", :ok)
    wait(2m)
    expect told("leeds") == "{flapped}, down window_ended"
  })
}

test "setting the date past a window reports the outage, and doesn't lift the suppression" {
  scene(() => {
    watcher = Draft { names: ["leeds"], windows: [window(1h, 2h)] }.start()
    watcher.answer("leeds", flapping)
    move_clock(3h)
    wait(20s)
    set_peer("leeds", :ok)
    wait(1m)
    expect told("leeds") == "{flapped}, down window_ended"
  })
}

test "a window that's added and then extended has one end" {
  scene(() => {
    watcher = quick.start()
    Draft { ..quick, windows: [window(-1m, 5s)] }.reload(watcher)
    wait(1s)
    set_peer("leeds", :down)
    wait(2s)
    Draft { ..quick, windows: [window(-63s, 7s)] }.reload(watcher)
    wait(6.99s)
    expect told("leeds") == "up first_probe"
    wait(60ms)
    expect told("leeds") == "up first_probe, down window_ended"
    wait(10s)
    expect told("leeds") == "up first_probe, down window_ended"
  })
}

test "deleting a window reports its link's outage at once, though it stays suppressed" {
  scene(() => {
    watcher = Draft { ..quick, windows: [window(4s, 1h, "york")] }.start()
    watcher.answer("york", flapping)
    wait(2s)
    Draft { ..quick, interval: 1m }.reload(watcher)
    wait(100ms)
    expect told("york") == "{flapped}, down window_ended"

    set_peer("york", :ok)
    wait(3m)
    expect told("york") == "{flapped}, down window_ended" and told("leeds") == "up first_probe"
  })
}

test "an outage is reported if a reload ends its window while a probe hangs" {
  scene(() => {
    draft = Draft { interval: 1m, timeout: 3s }
    watcher = Draft { ..draft, windows: [window(10s, 1h)] }.start()
    set_peer("leeds", :stall)
    wait(7s)
    draft.reload(watcher)
    wait(5.1s)
    expect told("leeds") == "up first_probe, down window_ended"
  })
}

test "whatever fails, an outage that outlasts its window is the last thing that the team hears" {
  scene(() => {
    start = Clock.now()
    draft = Draft { names: ["leeds"], windows: [window(5s, 15s)] }
    set_peer("leeds", :down)
    var watcher = draft.launch()
    simulate(() => wait(20s))

    // A supervisor starts it again if it was killed.
    if watcher.exit_code() is not none { watcher = draft.launch() }
    wait(2m)
    expect Peers.notices.last() is some(last) and last.state == :down and last.at >= start + 15s
    expect Peers.notices.all(notice => notice.state == :down)
  })
}

test "whatever fails, an outage whose window a reload deletes is the last thing the team hears" {
  scene(() => {
    draft = Draft { ..quick, interval: 10s }
    var watcher = Draft { ..draft, windows: [window(-1m, 1h)] }.start()
    set_peer("leeds", :down)
    draft.reload(watcher)
    wait(1ms)
    simulate(() => wait(5s))

    // A supervisor starts it again if it was killed.
    if watcher.exit_code() is not none { watcher = draft.launch() }
    wait(2m)
    expect Peers.notices.last_where(notice => notice.link == "leeds")?.state == :down
  })
}

// ## A window holds the notices that are unsent

test "a notice that's still unsent when a window begins is held until it ends" {
  scene(() => {
    watcher = Draft { names: ["leeds"], windows: [window(30s, 3m)] }.start()
    set_peer("pager", :down)
    watcher.answer("leeds", "!")
    wait(12s)
    set_peer("pager", :ok)
    wait(148s)
    expect told("leeds") == "up first_probe"
    wait(5s)
    expect told("leeds") == "up first_probe, down switched, down window_ended"
  })
}

test "a try is cut off as a window begins, and made again when it ends" {
  scene(() => {
    watcher = Draft { names: ["leeds"], windows: [window(12s, 1m)] }.start()
    since = checkpoint()
    set_peer("pager", :stall)
    set_peer("leeds", :down)
    wait(3.1s)
    expect watcher.stderr().contains("the pager didn't take")

    set_peer("pager", :ok)
    wait(47s)
    expect since.outgoing_calls("POST").size == 1
    wait(3s)
    expect told("leeds") == "up first_probe, down switched, down window_ended"
  })
}

// Leaves leeds with a `down` that a window holds for `length`, though the pager works.
fn hold_outage(length: Duration) -> Watcher {
  watcher = quick.start()
  set_peer("pager", :status(503))
  set_peer("leeds", :down)
  wait(200ms)
  Draft { ..quick, windows: [window(-1m, length)] }.reload(watcher)
  wait(100ms)
  set_peer("pager", :ok)
  wait(5s)
  expect told("leeds") == "up first_probe"
  watcher
}

test "a new window holds a notice that's being retried, and deleting it lets that go" {
  scene(() => {
    quick.reload(hold_outage(1h))
    wait(1.1s)
    expect told("leeds") == "up first_probe, down switched, down window_ended"
  })
}

test "a removed link's notice is held by the window that it had" {
  scene(() => {
    Draft { ..quick, names: ["york"] }.reload(hold_outage(1m))
    wait(54s)
    expect told("leeds") == "up first_probe"
    wait(2.1s)
    expect told("leeds") == "up first_probe, down switched"
  })
}

test "if a name comes back, the new file's windows hold its old notices and then its new" {
  scene(() => {
    watcher = hold_outage(each(10s, 1h))
    Draft { ..quick, names: ["york"] }.reload(watcher)
    wait(1s)
    Draft { ..quick, windows: [window(-1m, 1m)], moved: ["leeds"] }.reload(watcher)
    wait(59s)
    expect told("leeds") == "up first_probe"
    wait(2.1s)
    expect told("leeds") == "up first_probe, down switched, up window_ended"
  })
}

// ## When a link is probed, around its window

test "a link is probed each second up to a short window, so an outage before it is paged" {
  scene(() => {
    (start, since) = (Clock.now(), checkpoint())
    watcher = Draft { ..unhurried, penalty: 1000, windows: [window(30s, 40s)] }.start()
    watcher.answer("leeds", "^".repeat(11) + "_".repeat(12) + "^".repeat(20))
    expect probe_times(since, "leeds").first_items(31) == List.filled_by(30, at => at) + [40]
    expect told_with_times(start) == "0 up first_probe, 12 down switched, 24 up switched"
  })
}

test "a probe that could hang across a window's end is put off until then" {
  scene(() => {
    since = checkpoint()
    _ = Draft { names: ["leeds"], windows: [window(5s, 22.5s)] }.start()
    wait(30s)
    expect probe_times(since, "leeds") == [0, 10, 22, 30]
  })
}

test "setting the date back doesn't stop the probes, or lose a notice" {
  scene(() => {
    watcher = Draft { names: ["leeds"], windows: [window(5s, 15s)] }.start()
    wait(3s)
    move_clock(-24h)
    wait(10s)
    watcher.answer("leeds", "!")
    expect watcher.stderr().contains(`"leeds" is down`)
    wait(1m)  // The pager refuses it at first, since it seems older than the last one.
    expect told("leeds") == "up first_probe, down switched"
  })
}

// Watches links that share one window, and returns when each was probed, from the window's end.
fn probes_around_window(link_count: Int, end: Duration) -> List<List<Duration>> {
  since = checkpoint()
  names = site_names(link_count)
  _ = Draft { names, windows: [window(0s, end, name: none)] }.start()
  wait(end)

  probes = since.outgoing_calls("GET")
  names.map(name => {
    probes
      .filter(call => call.peer == name)
      .map(call => Duration.from_ms(call.at - since.since) - end)
  })
}

test "links that share a window aren't all probed in the moment that it ends" {
  scene(() => {
    times = probes_around_window(40, 15s).flat_map(times => times)
    expect times.count(time => 0s <= time < 50ms) <= 12
  })
}

// Each link is probed just after the end, and no four links within 5 ms. A link's own probes can't
// make a crowd, since each waits for the last.
fn expect_prompt_and_uncrowded(link_count: Int, length: Duration) {
  scene(() => {
    by_link = probes_around_window(link_count, length)
    for times in by_link {
      expect times.any(time => 0s <= time <= 5ms * link_count + 10ms)  // with its time in transit
    }

    for first in by_link.flat_map(times => times) {
      expect by_link.count(times => times.any(time => first <= time < first + 5ms)) <= 3
    }
  })
}

type LinkCount = Int where 1 <= it <= 12

type WindowMs = Int where 1000 <= it <= 21_000

test "whenever a window ends, probes never come in a crowd, and each link's comes promptly" (
  link_count: LinkCount,
  length: WindowMs,
) {
  expect_prompt_and_uncrowded(link_count, Duration.from_ms(length))
}

test "a window that ends just before a link's turn makes no crowd" {
  expect_prompt_and_uncrowded(each(2, 12), 9998ms)
}

// ## How maintenance is split into windows makes no difference

test "windows that touch or overlap have one end, and one probe for it" {
  (second_start, is_reversed) = (each(2s, 5s), each(false, true))
  scene(() => {
    start = this_millisecond()
    windows: List<Text> = [
      window(700ms, 5s, origin: start),
      window(second_start, 5.5s, origin: start),
    ]
    _ = Draft {
      ..quick,
      names: ["leeds"],
      timeout: 3s,
      windows: if is_reversed { windows.reversed() } else { windows },
    }.start()

    wait(600ms)
    set_peer("leeds", :stall)
    wait(15s)
    expect told("leeds") == "up first_probe, down window_ended"
    expect 8.5s <= Peers.notices[1].at - start < 8.6s
  })
}

// A window, as the first of the half seconds that it covers, and how many it does.
type Slot = Int where 0 <= it <= 12

type SlotCount = Int where 1 <= it <= 6

type Spans = List<(Slot, SlotCount)> where it.size <= 4

// Returns the same half seconds, as the fewest spans.
fn fewest_spans(spans: Spans) -> List<(Int, Int)> {
  var fewest = List<(Int, Int)>(), count = 0
  for slot in 0..20 {
    if spans.any(((first, length)) => first <= slot < first + length) {
      count += 1
    } else if count > 0 {
      fewest.push((slot - count, count))
      count = 0
    }
  }

  fewest
}

// Watches leeds for 16 s, and returns the quarter second of each of its probes and notices.
fn watch_through(spans: [(Int, Int)], fails_at: Slot, fault: Health) -> List<Text> {
  (start, since, earlier) = (this_millisecond(), checkpoint(), Peers.notices.size)
  windows = spans.map(((first, count)) => {
    window(250ms + 500ms * first, 250ms + 500ms * (first + count), origin: start)
  })

  set_peer("leeds", :ok, optional: true)
  watcher = Draft { ..quick, names: ["leeds"], timeout: 3s, windows }.start()
  wait(500ms * fails_at)
  set_peer("leeds", fault.response, optional: true)
  wait(start + 16.1s - Clock.now())
  watcher.signal(:term)
  expect watcher.wait_for_exit(1s) == 0

  since.outgoing_calls("GET").map(call => "{(call.at - since.since) / 250} probe")
    + Peers.notices[earlier..].map(notice => {
      "{(notice.at - start).ms() / 250} {notice.state.name} {notice.reason.name}"
    })
}

test "however its maintenance is split into windows, a link's probes and notices are the same" (
  spans: Spans,
  fails_at: Slot,
  fault: Health,
) {
  scene(() => {
    as_drawn =
      watch_through(spans.map(((first, count)) => (Int(first), Int(count))), fails_at, fault)
    expect as_drawn == watch_through(fewest_spans(spans), fails_at, fault)
  })
}
