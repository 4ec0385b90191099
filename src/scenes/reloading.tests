// What a reload does to the links. What it does to a window, a penalty or a count of failures is
// tested with those.
import server/scenarios { Peers, checkpoint, remove_file, set_peer, wait }
import ../main { scene }
import ./draft { Draft, quick, window }
import ./fakes { Health, Services, probe_times, told }
import ./watcher { Milliseconds, flapped, flapping }

with scenarios
with Peers = Services {}

// ## A file that's unchanged or refused changes nothing

test "reloading an unchanged file ten times a second sends nothing, and moves no probe" {
  scene(() => {
    watcher = quick.start()
    set_peer("leeds", :status(503))
    watcher.answer("york", flapping)
    since = checkpoint()
    for i in 0..100 {
      if i % 10 == 0 {
        set_peer("york", if i % 20 == 0 { :ok } else { :status(503) })
      }

      watcher.signal(:usr1)
      wait(100ms)
    }

    expect since.outgoing_calls("POST").is_empty()
    expect probe_times(since, each("leeds", "york")) == [0, 1, 2, 3, 4, 5, 6, 7, 8, 9]
    expect watcher.stderr().count("reloaded: 0 added, 0 removed, 2 kept\n") == 100
  })
}

test "no part of a refused file takes effect" {
  scene(() => {
    watcher = quick.start()
    Draft {
      ..quick,
      names: ["leeds", "york", "hull"],
      windows: [window(-1m, 1h), window(-1m, 1h, "bath")],
    }.reload(watcher)

    wait(2s)
    expect watcher.stderr().lines().last() is some(line)
      and line.starts_with("reload refused: ")
      and line.contains("bath")

    watcher.answer("leeds", "!")
    expect told("leeds") == "up first_probe, down switched" and not Peers.probes.has("hull")
    watcher.signal(:term)
    expect watcher.wait_for_exit(500ms) == 0
  })
}

test "a penalty of 3000, or a window whose links are null, is refused at a reload and hides nothing" {
  scene(() => {
    watcher = quick.start()
    for_null = Draft { ..quick, windows: [window(-1m, 1h)], altered: (`["leeds"]`, "null") }
    for (draft, culprit) in [
      (Draft { ..quick, penalty: 3000 }, "suppress_above"),
      (for_null, "links is"),
    ] {
      draft.reload(watcher)
      wait(25ms)
      expect watcher.stderr().lines().last() is some(line)
        and line.starts_with("reload refused: ")
        and line.contains(culprit)
    }

    watcher.answer("leeds", "_")
    expect told("leeds") == "up first_probe, down switched"
  })
}

test "a file that's missing or half written is refused, and the next good one is taken" {
  scene(() => {
    watcher = quick.start()
    if each(true, false) {
      Draft { ..quick, altered: ("]}", "") }.write()
    } else {
      remove_file("links.json")
    }

    watcher.signal(:usr1)
    wait(100ms)
    expect watcher.stderr().count("reload refused: ") == 1
    Draft { ..quick, names: ["york"] }.reload(watcher)
    wait(100ms)
    expect watcher.stderr().ends_with("reloaded: 0 added, 1 removed, 1 kept\n")
  })
}

// ## The signal

test "however close two signals come, the file is read after the second" {
  scene(() => {
    watcher = quick.start()
    Draft { ..quick, names: ["leeds"] }.reload(watcher)
    wait(1ms * each(0..8))
    Draft { ..quick, names: ["hull"] }.reload(watcher)
    wait(1s)
    since = checkpoint()
    wait(1s)
    expect since.outgoing_calls("GET").map(call => call.peer) == ["hull"]
  })
}

test "a signal during a stop does nothing" {
  scene(() => {
    watcher = quick.start()
    set_peer("pager", :stall)
    watcher.answer("leeds", "!")
    watcher.signal(each(:term, :hup))
    wait(each(0s, 1s))
    Draft { ..quick, names: ["hull"] }.reload(watcher)
    expect watcher.wait_for_exit(5.5s) == 1
    expect watcher.listed("leeds") == ["down"] and not watcher.stderr().contains("reload")
  })
}

// ## Links that are kept or removed

test "a probe that's under way finishes and counts, and the next has the new url and timeout" {
  scene(() => {
    draft = Draft { interval: 10s, timeout: 3s }
    watcher = draft.start()
    set_peer("leeds", :stall)
    wait(2s)
    Draft { ..draft, timeout: 6s, moved: ["leeds"] }.reload(watcher)
    set_peer("elsewhere", :slow(5s))
    wait(2.1s)
    expect told("leeds") == "up first_probe, down switched"
    wait(12s)
    expect told("leeds") == flapped
  })
}

test "a removed link is never probed again, and its notices are still delivered or listed" {
  is_stopped = each(false, true)
  scene(() => {
    watcher = quick.start()
    since = checkpoint()
    set_peer("pager", :status(503))
    watcher.answer("leeds", "!^")

    Draft { ..quick, names: ["york", "hull"] }.reload(watcher)
    removal = checkpoint()
    wait(5s)
    expect watcher.stderr().contains("reloaded: 1 added, 1 removed, 1 kept\n")
    if is_stopped {
      watcher.signal(:term)
      expect watcher.wait_for_exit(5.5s) == 1
      expect watcher.listed("leeds") == ["down", "up"] and watcher.listed("hull") == ["up"]
    } else {
      set_peer("pager", :ok)
      wait(1m)
      expect told("leeds") == flapped and told("hull") == "up first_probe"
      expect Peers.notices.filter(notice => notice.link == "leeds")[1].id
        == since.outgoing_calls("POST")[0].header("idempotency-key")
    }

    expect probe_times(removal, "leeds").is_empty()
  })
}

test "a removed link's probe is dropped, even if its name comes back at once" {
  scene(() => {
    draft = Draft { interval: 10s, timeout: 3s }
    watcher = draft.start()
    set_peer("leeds", :stall)
    wait(2s)
    Draft { ..draft, names: ["york"] }.reload(watcher)
    wait(100ms)
    Draft { ..draft, moved: ["leeds"] }.reload(watcher)
    wait(25s)
    expect told("leeds") == "up first_probe, up first_probe" and Peers.probes["elsewhere"] == 3
  })
}

// ## Against a model

// Each round begins with a reload, which leaves a link out, or gives it a window or none, and a url
// that's up or down. More reloads follow, of a file that's unchanged or refused.
type Listing = absent | plain | in_window | after_window
data LinkRound { listing: Listing, is_up: Bool }
type Extra = unchanged | refused
type Extras = List<(Extra, Milliseconds)> where it.size <= 3
data ReloadRound { links: [LinkRound; 2], pager: Health, extras: Extras }
type ReloadRounds = List<ReloadRound> where 1 <= it.size <= 12

fn ReloadRound.draft(self, names: [Text]) -> Draft {
  var draft = Draft { ..quick, names: ["hull"], half_life: 1000h }
  for at, name in names {
    match @links[at].listing {
      :absent => continue
      :plain => {}
      :in_window => draft.windows.push(window(-1h, 1h, name))
      :after_window => draft.windows.push(window(-1h, -1ms, name))
    }

    draft.names.push(name)
    if not @links[at].is_up { draft.moved.push(name) }
  }

  draft
}

// Returns the notices that NOTES.md calls for, if a third switch suppresses a link for good.
fn expected_through_reloads(rounds: [LinkRound]) -> Text {
  var notices = List<Text>(), last_told: Bool? = none, switches = 0
  for n, round in rounds {
    if round.listing is :absent { (last_told, switches) = (none, 0) }
    if round.listing is :absent | :in_window { continue }

    before = rounds.get(n - 1) else LinkRound { listing: :absent, is_up: true }
    window_ended = before.listing is :in_window
    if before.listing is :plain | :after_window and before.is_up != round.is_up { switches += 1 }
    if (window_ended and not round.is_up) or (last_told != round.is_up and switches < 3) {
      reason = if window_ended {
        "window_ended"
      } else if last_told is none {
        "first_probe"
      } else {
        "switched"
      }

      notices.push("{if round.is_up { "up" } else { "down" }} {reason}")
      last_told = round.is_up
    }
  }

  notices.join(", ")
}

test "whatever is reloaded and whatever the pager does, each link's notices are the model's" (
  story: ReloadRounds,
) {
  // In the end both links are back with no windows, and the pager works.
  var ending = ReloadRound { ..story[story.size - 1], pager: :well }
  for edit link in ending.links { link.listing = :plain }
  rounds = story + [ending]
  names: List<Text> = ["leeds", "york"]

  scene(() => {
    set_peer("elsewhere", :status(503), optional: true)
    watcher = Draft { ..quick, names: ["hull"] }.start()
    for round in rounds {
      set_peer("pager", round.pager.response)
      draft = round.draft(names)
      draft.reload(watcher)
      wait(50ms)  // for the reload, and any call that was under way
      since = checkpoint()
      for (extra, pause) in round.extras {
        if extra is :unchanged {
          draft.reload(watcher)
        } else {
          Draft { ..quick, penalty: 0 }.reload(watcher)
        }

        wait(Duration.from_ms(pause))
      }

      wait(1.1s)
      for at, name in names {
        if round.links[at].listing is :absent { expect probe_times(since, name).is_empty() }
        if round.links[at].listing is :in_window {
          expect not since.outgoing_calls("POST").any(call => call.contains(name))
        }
      }
    }

    wait(75s)
    expect told("hull") == "up first_probe"
    for at, name in names {
      expect told(name) == expected_through_reloads(rounds.map(round => round.links[at]))
    }
  })
}
