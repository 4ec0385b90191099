// A link is only down once `down_after` probes in a row have failed.
import server/scenarios { Peers, set_peer, wait }
import ../main { scene }
import ./draft { Draft, quick, window }
import ./fakes { Services, told }
import ./watcher { flapped, flapping }

with scenarios
with Peers = Services {}

const patient = Draft { ..quick, down_after: 3 }

const two_failures = "had failure 1 of 3, had failure 2 of 3"

test "a link that keeps failing two probes of three sends nothing, and is never suppressed" {
  scene(() => {
    watcher = patient.start()
    watcher.answer("leeds", "__^".repeat(20))
    expect told("leeds") == "up first_probe" and not watcher.stderr().contains("suppressed")
    expect watcher.logged_of("leeds") == "is up" + ", {two_failures}".repeat(20)
  })
}

test "a link goes down as its third failure finishes, whatever their causes, and up at once" {
  scene(() => {
    start = Clock.now()
    watcher = patient.start()
    watcher.answer("leeds", "_~")
    expect told("leeds") == "up first_probe"
    watcher.answer("leeds", "!")

    expect told("leeds") == "up first_probe, down switched"
    expect Peers.notices.last() is some(last) and 3s <= last.at - start < 3.1s

    log_so_far = watcher.stderr()
    expect watcher.logged_of("leeds") == "is up, {two_failures}, is down"
    expect log_so_far.lines().any(line => line.contains("failure 1 of 3") and line.contains("503"))
    expect log_so_far.lines().any(line => line.contains("failure 2 of 3") and line.contains("time"))
    watcher.answer("leeds", "_____")
    expect told("leeds") == "up first_probe, down switched" and watcher.stderr() == log_so_far
    watcher.answer("leeds", "^")
    expect told("leeds") == flapped
  })
}

test "a new link's first notice waits for a good probe or a third failure, and earns no penalty" {
  scene(() => {
    draft = Draft { ..patient, penalty: 2000 }  // A second penalty would suppress a link.
    set_peer("leeds", :down)
    set_peer("york", :down)
    watcher = draft.start()
    wait(1s)
    expect Peers.notices.is_empty()
    watcher.answer("leeds", "^")
    expect told("leeds") == "up first_probe" and told("york") == "down first_probe"
    wait(10s)
    expect Peers.notices.size == 2 and not watcher.stderr().contains("suppressed")
    expect watcher.logged_of("leeds") == "{two_failures}, is up"
    expect watcher.logged_of("york") == "{two_failures}, is down"

    set_peer("york", :ok)
    watcher.answer("leeds", "___")
    expect told("leeds") == "up first_probe, down switched"
    expect told("york") == "down first_probe, up switched"
  })
}

test "a link that keeps failing three probes of four is suppressed at its eighth" {
  scene(() => {
    start = Clock.now()
    watcher = patient.start()
    watcher.answer("leeds", "___^__")
    expect not watcher.stderr().contains("suppressed")
    watcher.answer("leeds", "_")
    expect watcher.stderr().contains(`"leeds" is flapping`)
    watcher.answer("leeds", "^___".repeat(10))
    expect told("leeds") == flapped
    expect Peers.notices
        .filter(notice => notice.link == "leeds")
        .map(notice => (notice.at - start).seconds())
      == [0, 3, 4]
  })
}

test "a failure is logged in a window too, and none is if down_after is 1 or left out" {
  down_after: Int? = each(none, 1, 3)
  scene(() => {
    watcher = Draft { ..quick, down_after, windows: [window(500ms, 1h)] }.start()
    watcher.answer("leeds", "____")
    expect watcher.logged_of("leeds")
      == if down_after == 3 { "is up, {two_failures}, is down" } else { "is up, is down" }
  })
}

// ## Through a reload

test "a reload keeps the count, and a new down_after applies from the next probe" {
  scene(() => {
    watcher = Draft { ..quick, down_after: 5 }.start()
    watcher.answer("leeds", "___")
    Draft { ..quick, down_after: 2 }.reload(watcher)
    wait(50ms)
    expect watcher.stderr().count("reloaded: ") == 1 and told("leeds") == "up first_probe"
    watcher.answer("leeds", "_")
    expect told("leeds") == "up first_probe, down switched"

    Draft { ..quick, down_after: 10 }.reload(watcher)
    watcher.answer("leeds", "_".repeat(12))
    expect watcher.stderr().count("reloaded: ") == 2
    expect watcher.logged_of("leeds").ends_with("had failure 3 of 5, is down")
    expect told("leeds") == "up first_probe, down switched"
  })
}

test "a probe that's under way is judged by the new down_after" {
  (before, after, heard) = each((3, 1, "up first_probe, down switched"), (1, 3, "up first_probe"))
  scene(() => {
    watcher = Draft { ..quick, down_after: before }.start()
    set_peer("leeds", :stall)
    wait(300ms)
    Draft { ..quick, down_after: after }.reload(watcher)
    wait(700ms)
    expect told("leeds") == heard
  })
}

test "a reload with a bad down_after is refused, and the old one holds" {
  scene(() => {
    watcher = patient.start()
    Draft { ..quick, down_after: 0 }.reload(watcher)
    wait(50ms)
    expect watcher.stderr().lines().last() is some(line)
      and line.starts_with("reload refused: ")
      and line.contains("down_after")

    watcher.answer("leeds", "__")
    expect told("leeds") == "up first_probe"
    watcher.answer("leeds", "_")
    expect told("leeds") == "up first_probe, down switched"
  })
}

test "a suppressed link that starts failing as its window ends is reported, through a reload" {
  is_cut_short = each(false, true)
  scene(() => {
    watcher =
      Draft { ..patient, windows: [window(9.5s, if is_cut_short { 1h } else { 11.95s })] }.start()
    watcher.answer("leeds", "___^___^^^^")
    set_peer("leeds", :status(503))
    if is_cut_short { patient.reload(watcher) }
    wait(500ms)  // The probe for the window's end has failed, and so has the one at 12 s.
    Draft { ..patient, timeout: 600ms }.reload(watcher)
    wait(500ms)
    expect told("leeds") == flapped
    wait(200ms)
    expect told("leeds") == "{flapped}, down window_ended"
  })
}

// ## Against a model

// Each round lasts a second, and begins with a reload that sets down_after and a window or none.
type FewFailures = Int where 1 <= it <= 4
data CountRound { is_up: Bool, down_after: FewFailures, is_maintenance: Bool }
type Repeats = Int where 1 <= it <= 3
type CountRounds = List<(CountRound, Repeats)> where 1 <= it.size <= 16

// Returns the notices for a link that began up, if a third switch suppresses it for good.
fn expected_by_count(rounds: [CountRound]) -> Text {
  var notices: List<Text> = ["up first_probe"], is_up = true, last_told = true, switches = 0
  var failures = List<Bool>()  // for each in the latest run, whether it was for a window's end
  for n, round in rounds {
    window_ended = n > 0 and rounds[n - 1].is_maintenance and not round.is_maintenance

    // A window's end has a probe of its own, before the round's.
    for is_for_end in [true, false].filter(extra => window_ended or not extra) {
      was_up = is_up
      if round.is_up { failures.clear() } else { failures.push(is_for_end) }
      is_up = round.is_up or (was_up and failures.size < round.down_after)
      if round.is_maintenance { continue }

      outlasted = not is_up and (is_for_end or (was_up and failures.has(true)))
      if is_up != was_up and not is_for_end and not outlasted { switches += 1 }
      if outlasted or (last_told != is_up and switches < 3) {
        reason = if outlasted or is_for_end { "window_ended" } else { "switched" }
        notices.push("{if is_up { "up" } else { "down" }} {reason}")
        last_told = is_up
      }
    }
  }

  notices.join(", ")
}

test "however down_after and the windows are changed, a link's notices are the model's" (
  story: CountRounds,
) {
  rounds = story.flat_map(((round, repeats)) => List.filled(repeats, round))
  scene(() => {
    draft = Draft { ..quick, half_life: 1000h }
    watcher = draft.start()
    for round in rounds {
      set_peer("leeds", if round.is_up { :ok } else { :status(503) })
      windows: List<Text> = if round.is_maintenance { [window(-1h, 1h)] } else { [] }
      Draft { ..draft, down_after: round.down_after, windows }.reload(watcher)
      wait(1s)
    }

    expect told("leeds") == expected_by_count(rounds) and told("york") == "up first_probe"
  })
}
