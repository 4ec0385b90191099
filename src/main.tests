// These tests run the real main against fake services, on a simulated network and clock.
import json
import server/scenarios {
  FakeResponse, HostProcess, PeerRequest, Peers, peer_address, run_command, set_peer, start_command,
  wait, write_file,
}

with scenarios

// ## The fake services

// Each site is healthy until a test calls `set_peer`.
shared type Services { probes: Map<Text, Int> = Map() }

Services is Peers {
  fn respond(edit self, request: PeerRequest) -> FakeResponse {
    expect request.route == ["GET", "health"]
    @probes.increment(request.peer)
    FakeResponse {}
  }
}

with Peers = Services {}

// ## Running the watcher

// Each link is probed every 10 s. A third quick switch suppresses it, for about 19 minutes.
fn write_config(names: [Str], windows: [Text] = []) {
  links = names.map(name => {
    json.object().put("name", name).put("url", "{peer_address(name)}/health").finish()
  })

  damping = `{"penalty": 1000, "half_life": "10m", "suppress_above": 2500, "resume_below": 800}`
  file = json.object().raw("damping", damping).raw_list("links", links).raw_list("windows", windows)
  write_file("links.json", file.finish())
}

// Starts the watcher, and lets it probe each link once.
fn start_watching(names: [Str], windows: [Text] = []) -> HostProcess {
  write_config(names, windows)
  watcher = start_command("links.json")
  wait(9s)
  watcher
}

fn scene(story: fn()) { scenarios.run(main, autostart: false, story) }

// ## Probing

test "a link is down if its site refuses, hangs, hangs up or reports trouble" {
  scene(() => {
    watcher = start_watching(["leeds"])
    set_peer("leeds", each(:down, :stall, :drop, :status(503)))
    wait(1m)
    expect watcher.stderr().count(`"leeds" is up`) == 1
    expect watcher.stderr().count(`"leeds" is down`) == 1
  })
}

test "hung probes don't delay another link" {
  scene(() => {
    hung: [Str] = ["a", "b", "c", "d", "e", "f"]
    _ = start_watching(["a", "b", "c", "york", "d", "e", "f"])
    for name in hung { set_peer(name, :stall) }
    wait(90s)
    expect Peers.probes["york"] == 10
  })
}

test "a bad config is reported, and nothing is probed" {
  scene(() => {
    expect run_command("links.json").exit_code == 2
    write_config(["leeds", "leeds"])
    run = run_command("links.json")
    expect run.exit_code == 2 and run.stderr == "linkwatch: two links are named leeds\n"
    expect Peers.probes.is_empty()
  })
}
