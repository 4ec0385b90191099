// What the watcher makes of its file and its settings, at startup and with --check.
import server/scenarios { CommandResult, Peers, checkpoint, peer_address, run_command, wait }
import ../error_stream { ErrorStream }
import ../main { scene, scene_with_fake_log }
import ./draft { Draft, window }
import ./fakes { FakeStream, Services }

with scenarios
with Peers = Services {}, ErrorStream = FakeStream {}

// ## The file

const for_york = `{"start":"2027-03-01T01:00:00Z","end":"2027-03-01T03:00:00Z","links":["york"]}`
const for_all = `{"start":"2027-03-02T01:00:00Z","end":"2027-03-02T03:00:00Z"}`
const good = Draft { interval: 10s, timeout: 3s, windows: [for_york] }

// This leaves out all that may be left out.
const shortest = Draft { names: ["leeds"], altered: (`,"windows":[]`, "") }

fn check(draft: Draft) -> CommandResult {
  draft.write()
  run_command("--check links.json")
}

fn passed(links: Int, windows: Int) -> CommandResult {
  CommandResult { stdout: "ok: links {links}, windows {windows}\n" }
}

test "--check counts a good file's entries, with no pager, and contacts nothing" {
  windows: List<Text> = [
    `{"start":"2027-03-01T01:00:00Z","end":"2027-03-01T03:00:00Z"}`,
    `{"start":"2027-03-01T02:00:00Z","end":"2027-03-01T04:00:00Z","links":["leeds","york"]}`,
    `{"start":"2020-01-01T00:00:00Z","end":"2020-01-01T01:00:00Z"}`,
  ]

  scene(pager: :unset, () => {
    since = checkpoint()
    expect check(good) == passed(links: 2, windows: 1)
    expect check(shortest) == passed(links: 1, windows: 0)
    expect check(Draft { ..good, windows }) == passed(links: 2, windows: 3)
    expect check(Draft { ..good, altered: (peer_address("leeds"), "https://leeds.invalid") })
      == passed(links: 2, windows: 1)
    expect since.outgoing_calls("GET").is_empty() and since.outgoing_calls("POST").is_empty()
  })
}

test "--check counts windows as they're written, though they touch in different time zones" {
  windows: List<Text> = [
    `{"start":"2027-03-01T02:00:00+01:00","end":"2027-03-01T01:30:00Z","links":["york"]}`,
    `{"start":"2027-03-01T01:30:00Z","end":"2027-03-01T03:00:00Z","links":["york"]}`,
  ]

  scene(pager: :unset, () => {
    expect check(Draft { windows }) == passed(links: 2, windows: 2)
  })
}

test "--check takes a file with down_after" {
  scene(pager: :unset, () => {
    expect check(Draft { ..good, down_after: each(3, 1000) }) == passed(links: 2, windows: 1)
    expect check(Draft { ..shortest, down_after: 1 }) == passed(links: 1, windows: 0)
  })
}

test "--check takes a penalty just under suppress_above, a long timeout, or a window for all links" {
  scene(pager: :unset, () => {
    expect check(Draft { ..good, penalty: 2499 }) == passed(links: 2, windows: 1)
    expect check(Draft { ..good, interval: 60s, timeout: 30s }) == passed(links: 2, windows: 1)
    expect check(Draft { ..good, windows: [for_york, for_all] }) == passed(links: 2, windows: 2)
  })
}

// Returns the good file, with a path for york that the client would never send.
fn unsendable() -> Draft {
  Draft { ..good, altered: (peer_address("york"), "{peer_address("york")}/a/..") }
}

test "--check refuses a bad file just as startup does" {
  of_no_length = `{"start":"2027-03-01T01:00:00Z","end":"2027-03-01T02:00:00+01:00"}`
  ftp_for_york = (peer_address("york"), peer_address("york").replace("http:", "ftp:"))
  scene(pager: :unset, () => {
    (draft, culprit) = each(
      (Draft { ..good, altered: (`["york"]`, `["bath"]`) }, "bath"),
      (Draft { ..good, altered: (`["york"]`, "null") }, "links"),
      (Draft { windows: [for_york, for_all], altered: (`Z"}`, `Z","links":null}`) }, "links"),
      (Draft { ..good, altered: (`["york"]`, "[]") }, "empty list of links"),
      (Draft { windows: [of_no_length] }, "must end after it starts"),
      (Draft { ..good, altered: ("}]}", "}") }, "ends too soon"),
      (Draft { ..good, half_life: 0s }, "half_life"),
      (Draft { ..good, penalty: 3000 }, "penalty must be less than suppress_above"),
      (Draft { ..good, penalty: 2500 }, "penalty must be less than suppress_above"),
      (Draft { resume_below: 2500 }, "resume_below must be less than suppress_above"),
      (Draft { timeout: 0s }, "probe.timeout"),
      (Draft { names: [] }, "no links to watch"),
      (Draft { altered: (`"york"`, `" "`) }, "blank"),
      (Draft { altered: ftp_for_york }, "the url of york"),
      (unsendable(), "york"),
      (Draft { ..good, down_after: 0 }, "down_after"),
      (Draft { ..good, down_after: -1 }, "down_after"),
      (Draft { ..good, altered: (`"3s"`, `"3s","down_after":2.5`) }, "down_after"),
      (Draft { ..good, altered: (`"3s"`, `"3s","down_after":"3"`) }, "down_after"),
      (Draft { ..good, altered: (`"leeds"`, `"leeds","down_after":5`) }, "isn't allowed"),
    )

    run = check(draft)
    expect run.exit_code == 2 and run.stdout == "" and run.stderr.contains(culprit)
    expect run == run_command("links.json")
  })
}

test "--check names a file that's missing" {
  scene(pager: :unset, () => {
    run = run_command("--check missing.json")
    expect run.exit_code == 2 and run.stdout == "" and run.stderr.contains("missing.json")
  })
}

test "a bad config is reported, and nothing is probed" {
  scene(() => {
    expect run_command("links.json").exit_code == 2
    Draft { names: ["leeds", "leeds"] }.write()
    run = run_command("links.json")
    expect run.exit_code == 2 and run.stderr == "linkwatch: two links are named leeds\n"
    expect Peers.probes.is_empty()
  })
}

test "what's wrong is the last thing logged before an early exit" {
  scene_with_fake_log(pager: :unset, () => {
    (file, draft, culprit) = each(
      ("missing.json", good, "missing.json"),
      ("links.json", Draft { names: ["leeds", "leeds"] }, "leeds"),
      ("links.json", unsendable(), "york"),
      ("links.json", Draft { windows: [window(1h, 3h, "hull")] }, "hull"),
      ("links.json", good, "PAGER_URL"),
    )

    draft.write()
    expect run_command(file) == CommandResult { exit_code: 2 }
    expect ErrorStream.taken.utf8_lossy().lines().last() is some(line) and line.contains(culprit)
  })
}

// ## The pager's settings

test "it doesn't start without the pager's address and token" {
  variables: List<Text> = [each("PAGER_URL=https://pager.example", "PAGER_TOKEN=placeholder-token")]
  scene(pager: :given(variables), () => {
    Draft { names: ["leeds"] }.write()
    run = run_command("links.json")
    expect run.exit_code == 2 and run.stderr.contains("PAGER_")
  })
}

const needs_https = "linkwatch: PAGER_URL has to be https unless it's on this machine\n"

test "an http pager on another machine is refused, in words that the team can act on" {
  variables: List<Text> = ["PAGER_URL=http://pager.invalid", "PAGER_TOKEN=placeholder-token"]
  scene(pager: :given(variables), () => {
    Draft { names: ["leeds"] }.write()
    expect run_command("links.json") == CommandResult { exit_code: 2, stderr: needs_https }
  })
}

test "whatever is wrong with the pager's settings, the message names no function or token" {
  scheme = each("http", "HTTP", "ws", "https", "ftp")
  (host, is_local) = each(("pager.invalid", false), ("10.0.0.1:80", false), ("[::1]:8080", true))
  token = each("placeholder-token", "Bearer placeholder-token")
  variables: List<Text> = ["PAGER_URL={scheme}://{host}", "PAGER_TOKEN={token}"]
  scene(pager: :given(variables), () => {
    // The window is so that nothing is posted.
    watcher = Draft { names: ["leeds"], windows: [window(-1h, 1h)] }.launch()
    wait(1s)
    said = watcher.stderr()
    expect not said.contains("web.") and not said.contains("placeholder-token")
    expect (said == needs_https) == (scheme is "http" | "HTTP" | "ws" and not is_local)
  })
}
