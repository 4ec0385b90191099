// What counts as a good probe, and when each link is probed.
import server/scenarios { Behavior, Peers, checkpoint, set_peer, set_peer_behavior, wait }
import ../main { scene }
import ./draft { Draft }
import ./fakes { Services, probe_times, told }

with scenarios
with Peers = Services {}

// ## Up or down

test "a link is down if its site refuses, hangs, hangs up or reports trouble" {
  scene(() => {
    watcher = Draft { names: ["leeds"] }.start()
    set_peer("leeds", each(:down, :stall, :drop, :status(503)))
    wait(1m)
    expect watcher.stderr().count(`"leeds" is up`) == 1
    expect watcher.stderr().count(`"leeds" is down`) == 1
    expect told("leeds") == "up first_probe, down switched"
  })
}

test "a site that answers within the 3 s timeout is up, and a slower one is down" {
  scene(() => {
    _ = Draft {}.start()
    set_peer("leeds", :slow(2.9s))
    set_peer("york", :slow(3.1s))
    wait(1m)
    expect told("leeds") == "up first_probe"
    expect told("york") == "up first_probe, down switched"
  })
}

test "a site that answers with a 2xx is up, however long its body takes" {
  scene(() => {
    _ = Draft { names: ["leeds"] }.start()
    set_peer_behavior("leeds", Behavior { body: "ok".repeat(500), send_duration: 1m })
    wait(1m)
    expect told("leeds") == "up first_probe"
  })
}

test "a site that redirects is down, and the redirect isn't followed" {
  scene(() => {
    _ = Draft { names: ["leeds"] }.start()
    set_peer_behavior("leeds", Behavior {
      path: "/health",
      response: :status(302),
      headers: [("location", "/health/moved")],  // The client would follow none outside /health.
    })

    since = checkpoint()
    wait(10s)
    expect since.outgoing_calls("GET").size == 1
    expect told("leeds") == "up first_probe, down switched"
  })
}

test "a notice is dated when its probe finished" {
  scene(() => {
    start = Clock.now()
    set_peer("leeds", :stall)
    _ = Draft { names: ["leeds"] }.start()
    expect Peers.notices.map(notice => (notice.at - start).seconds()) == [3]
  })
}

// ## Keeping time

test "the links' probes are spread evenly across the interval" {
  scene(() => {
    names: List<Text> = ["a", "b", "c", "d", "e"]
    since = checkpoint()
    _ = Draft { names }.start()
    wait(10s)
    expect names.map(name => probe_times(since, name))
      == [[0, 10], [2, 12], [4, 14], [6, 16], [8, 18]]
  })
}

test "hung probes don't delay another link" {
  scene(() => {
    hung: [Str] = ["a", "b", "c", "d", "e", "f"]
    _ = Draft { names: ["a", "b", "c", "york", "d", "e", "f"] }.start()
    for name in hung { set_peer(name, :stall) }
    wait(90s)
    expect Peers.probes["york"] == 10
  })
}

test "a watcher that has run for years still reports an outage" {
  scene(() => {
    watcher = Draft { names: ["leeds"], interval: 24h * 7 }.launch()
    wait(24h * 1000)
    set_peer("leeds", :down)
    wait(24h * 7)
    expect watcher.exit_code() is none and told("leeds") == "up first_probe, down switched"
  })
}

test "a window that never ends, or times that are absurdly long, don't break a watch or a stop" {
  scene(() => {
    windows: List<Text> = [
      `{"start": "0001-01-01T00:00:00Z", "end": "9999-12-31T23:59:59Z", "links": ["york"]}`,
    ]
    draft = each(Draft { windows, interval: 2_000_000h }, Draft { windows, timeout: 2_000_000h })
    watcher = draft.launch()
    wait(1m)
    watcher.signal(:term)
    expect watcher.wait_for_exit(500ms) == 0
    expect told("leeds") == "up first_probe" and told("york") == ""
  })
}
