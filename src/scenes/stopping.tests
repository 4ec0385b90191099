// A stop is prompt, and each notice is delivered by then or else listed.
import server/scenarios { Behavior, Peers, set_peer, set_peer_behavior, wait }
import ../main { scene }
import ./draft { Draft, window }
import ./fakes { Services, told }
import ./watcher { Milliseconds, StopSignal, flapped }

with scenarios
with Peers = Services {}

test "a stop doesn't wait for a hung probe, or take it for an outage" {
  scene(() => {
    watcher = Draft { names: ["leeds"] }.start()
    set_peer("leeds", :stall)
    wait(2s)
    watcher.signal(each(:term, :int, :hup))
    expect watcher.wait_for_exit(500ms) == 0
    expect told("leeds") == "up first_probe"
  })
}

test "a stop makes a last try at the notices that are waiting" {
  scene(() => {
    watcher = Draft { names: ["leeds"] }.start()
    set_peer("pager", :down)
    watcher.answer("leeds", "!^")
    set_peer("pager", :ok)
    watcher.signal(:term)
    expect watcher.wait_for_exit(1s) == 0
    expect told("leeds") == flapped
  })
}

test "a hung pager holds up a stop for 5 s at most, and what it missed is listed" {
  scene(() => {
    watcher = Draft {}.start()
    set_peer("pager", :stall)
    watcher.answer("leeds", "!^")
    watcher.answer("york", "!")
    watcher.signal(:term)
    expect watcher.wait_for_exit(5.5s) == 1
    expect watcher.stderr().count("may not know that leeds") == 2
    expect watcher.stderr().count("may not know that york was down") == 1
  })
}

test "a stop that has time for one of two notices lists only the other" {
  scene(() => {
    watcher = Draft { names: ["leeds"] }.start()
    set_peer("pager", :down)
    watcher.answer("leeds", "!^")
    set_peer("pager", :slow(4.5s))
    watcher.signal(:term)
    expect watcher.wait_for_exit(5.5s) == 1
    expect told("leeds") == "up first_probe, down switched"
    expect watcher.listed("leeds") == ["up"]
  })
}

test "a stop during a window lists its link's held notice, and sends only another link's" {
  scene(() => {
    watcher = Draft { windows: [window(25s, 1h)] }.start()
    set_peer("pager", :down)
    watcher.answer("leeds", "!")
    watcher.answer("york", "!")
    set_peer("pager", :ok)
    watcher.signal(:term)
    expect watcher.wait_for_exit(5.5s) == 1
    expect told("leeds") == "up first_probe" and watcher.listed("leeds") == ["down"]
    expect told("york") == "up first_probe, down switched" and watcher.listed("york").is_empty()
  })
}

test "a stop tries a pager that had asked to be left alone" {
  scene(() => {
    watcher = Draft { names: ["leeds"] }.start()
    set_peer_behavior("pager", Behavior {
      response: :status(429),
      headers: [("retry-after", "600")],
    })

    watcher.answer("leeds", "!")
    set_peer("pager", :ok)
    watcher.signal(:term)
    expect watcher.wait_for_exit(1s) == 0
    expect told("leeds") == "up first_probe, down switched"
  })
}

test "a long backlog is sent whole and in order at a stop, or else listed that way" {
  is_pager_back = each(true, false)
  scene(() => {
    set_peer("pager", :down)
    watcher = Draft { names: ["leeds"], half_life: 1s }.start()  // so that it's never suppressed
    watcher.answer("leeds", "!^".repeat(19) + "!")
    if is_pager_back { set_peer("pager", :ok) }
    watcher.signal(:term)
    expect watcher.wait_for_exit(5.5s) == if is_pager_back { 0 } else { 1 }

    sent = Peers.notices.map(notice => copy notice.state.name)
    states = List.filled_by(40, at => if at % 2 == 0 { copy "up" } else { copy "down" })
    expect (sent, watcher.listed("leeds"))
      == if is_pager_back { (states, []) } else { ([], states) }
  })
}

test "closing its terminal stops it cleanly, so an unsent notice is listed" {
  scene(() => {
    watcher = Draft { names: ["leeds"] }.start()
    set_peer("pager", :down)
    watcher.answer("leeds", "!")
    watcher.signal(:hup)
    expect watcher.wait_for_exit(5.5s) == 1
    expect watcher.stderr().count("may not know that leeds was down") == 1
  })
}

test "a second Ctrl-C doesn't lose the list of unsent notices" {
  scene(() => {
    watcher = Draft { names: ["leeds"] }.start()
    set_peer("pager", :down)
    watcher.answer("leeds", "!")
    watcher.signal(:int)
    wait(1s)
    watcher.signal(:int)
    expect watcher.wait_for_exit(4.5s) == 1
    expect watcher.listed("leeds") == ["down"]
  })
}

// Each signal comes with the milliseconds that pass after it. They all fit in the last try's 5 s.
type StopSignals = List<(StopSignal, Milliseconds)> where 1 <= it.size <= 4

test "however it's asked to stop, and however often, a notice is delivered or else listed" (
  signals: StopSignals,
  is_pager_back: Bool,
) {
  scene(() => {
    watcher = Draft { names: ["leeds"] }.start()
    set_peer("pager", :down)
    watcher.answer("leeds", "!")
    set_peer("pager", if is_pager_back { :slow(4.5s) } else { :stall })
    for (signal, pause) in signals {
      watcher.signal(signal.kind)
      wait(Duration.from_ms(pause))
    }

    expect watcher.wait_for_exit(5.5s) == if is_pager_back { 0 } else { 1 }
    expect told("leeds").ends_with("down switched") == is_pager_back
    expect watcher.listed("leeds") == if is_pager_back { [] } else { ["down"] }
  })
}

test "a link that recovers while the watcher is off is reported up when it's back" {
  scene(() => {
    watcher = Draft { names: ["leeds"] }.start()
    watcher.answer("leeds", "!")
    watcher.signal(each(:term, :kill))
    set_peer("leeds", :ok)
    _ = Draft { names: ["leeds"] }.start()
    expect told("leeds") == "up first_probe, down switched, up first_probe"
  })
}
