// These tests run the real main against fake services, on a simulated network and clock.
import tasks
import server/scenarios { Peers, checkpoint, peer_address, set_peer, wait }
import ./scenes/draft { Draft, quick, window }
import ./scenes/fakes { FakeStream, Health, Services, logged, told }
import ./scenes/watcher { flapped, flapping }

with scenarios
with Peers = Services {}, ErrorStream = FakeStream {}

// ## Running the watcher

// What the watcher's environment says of the pager. The first two lead to the fake one.
pub type PagerSettings = http | https | unset | given(List<Text>)

fn PagerSettings.variables(self) -> List<Text> {
  (url, token) = (peer_address("pager"), "PAGER_TOKEN=placeholder-token")
  match self {
    :http => ["PAGER_URL={url}", token]
    :https => ["PAGER_URL={url.replace("http:", "https:")}", token]
    :unset => []
    :given(variables) => variables
  }
}

// Runs `story` on a simulated machine that has the watcher installed, and not yet started.
pub fn scene(pager: PagerSettings = :http, story: fn()) { scene_of(main, pager, story) }

// The same, but the watcher logs to the test's FakeStream.
pub fn scene_with_fake_log(pager: PagerSettings = :http, story: fn()) {
  scene_of(run_with_log, pager, story)
}

fn scene_of(program: concurrent fn() -> u8, pager: PagerSettings, story: fn()) {
  for site in ["leeds", "york", "elsewhere"] { _ = peer_address(site) }  // so that they can be set
  variables = pager.variables()
  scenarios.run(program, autostart: false, settings: variables.map(line => line[..]), story)
}

// ## Several failures in a row

const patient = Draft { ..quick, down_after: 3 }

const two_failures = "had failure 1 of 3, had failure 2 of 3"

test "a link that keeps failing two probes of three sends nothing, and is never suppressed" {
  scene(() => {
    watcher = patient.start()
    watcher.answer("leeds", "__^".repeat(20))
    expect told("leeds") == "up first_probe" and not watcher.stderr().contains("suppressed")
    expect watcher.logged_of("leeds") == "is up" + ", {two_failures}".repeat(20)
  })
}

test "a link goes down as its third failure finishes, whatever their causes, and up at once" {
  scene(() => {
    start = Clock.now()
    watcher = patient.start()
    watcher.answer("leeds", "_~")
    expect told("leeds") == "up first_probe"
    watcher.answer("leeds", "!")

    expect told("leeds") == "up first_probe, down switched"
    expect Peers.notices.last() is some(last) and 3s <= last.at - start < 3.1s

    log_so_far = watcher.stderr()
    expect watcher.logged_of("leeds") == "is up, {two_failures}, is down"
    expect log_so_far.lines().any(line => line.contains("failure 1 of 3") and line.contains("503"))
    expect log_so_far.lines().any(line => line.contains("failure 2 of 3") and line.contains("time"))
    watcher.answer("leeds", "_____")
    expect told("leeds") == "up first_probe, down switched" and watcher.stderr() == log_so_far
    watcher.answer("leeds", "^")
    expect told("leeds") == flapped
  })
}

test "a new link's first notice waits for a good probe or a third failure, and earns no penalty" {
  scene(() => {
    draft = Draft { ..patient, penalty: 2000 }  // A second penalty would suppress a link.
    set_peer("leeds", :down)
    set_peer("york", :down)
    watcher = draft.start()
    wait(1s)
    expect Peers.notices.is_empty()
    watcher.answer("leeds", "^")
    expect told("leeds") == "up first_probe" and told("york") == "down first_probe"
    wait(10s)
    expect Peers.notices.size == 2 and not watcher.stderr().contains("suppressed")
    expect watcher.logged_of("leeds") == "{two_failures}, is up"
    expect watcher.logged_of("york") == "{two_failures}, is down"

    set_peer("york", :ok)
    watcher.answer("leeds", "___")
    expect told("leeds") == "up first_probe, down switched"
    expect told("york") == "down first_probe, up switched"
  })
}

test "a link that keeps failing three probes of four is suppressed at its eighth" {
  scene(() => {
    start = Clock.now()
    watcher = patient.start()
    watcher.answer("leeds", "___^__")
    expect not watcher.stderr().contains("suppressed")
    watcher.answer("leeds", "_")
    expect watcher.stderr().contains(`"leeds" is flapping`)
    watcher.answer("leeds", "^___".repeat(10))
    expect told("leeds") == flapped
    expect Peers.notices
        .filter(notice => notice.link == "leeds")
        .map(notice => (notice.at - start).seconds())
      == [0, 3, 4]
  })
}

test "a failure is logged in a window too, and none is if down_after is 1 or left out" {
  down_after: Int? = each(none, 1, 3)
  scene(() => {
    watcher = Draft { ..quick, down_after, windows: [window(500ms, 1h)] }.start()
    watcher.answer("leeds", "____")
    expect watcher.logged_of("leeds")
      == if down_after == 3 { "is up, {two_failures}, is down" } else { "is up, is down" }
  })
}

test "a reload keeps the count, and a new down_after applies from the next probe" {
  scene(() => {
    watcher = Draft { ..quick, down_after: 5 }.start()
    watcher.answer("leeds", "___")
    Draft { ..quick, down_after: 2 }.reload(watcher)
    wait(50ms)
    expect watcher.stderr().count("reloaded: ") == 1 and told("leeds") == "up first_probe"
    watcher.answer("leeds", "_")
    expect told("leeds") == "up first_probe, down switched"

    Draft { ..quick, down_after: 10 }.reload(watcher)
    watcher.answer("leeds", "_".repeat(12))
    expect watcher.stderr().count("reloaded: ") == 2
    expect watcher.logged_of("leeds").ends_with("had failure 3 of 5, is down")
    expect told("leeds") == "up first_probe, down switched"
  })
}

test "a probe that's under way is judged by the new down_after" {
  (before, after, heard) = each((3, 1, "up first_probe, down switched"), (1, 3, "up first_probe"))
  scene(() => {
    watcher = Draft { ..quick, down_after: before }.start()
    set_peer("leeds", :stall)
    wait(300ms)
    Draft { ..quick, down_after: after }.reload(watcher)
    wait(700ms)
    expect told("leeds") == heard
  })
}

test "a reload with a bad down_after is refused, and the old one holds" {
  scene(() => {
    watcher = patient.start()
    Draft { ..quick, down_after: 0 }.reload(watcher)
    wait(50ms)
    expect watcher.stderr().lines().last() is some(line)
      and line.starts_with("reload refused: ")
      and line.contains("down_after")

    watcher.answer("leeds", "__")
    expect told("leeds") == "up first_probe"
    watcher.answer("leeds", "_")
    expect told("leeds") == "up first_probe, down switched"
  })
}

test "a suppressed link that starts failing as its window ends is reported, through a reload" {
  is_cut_short = each(false, true)
  scene(() => {
    watcher =
      Draft { ..patient, windows: [window(9.5s, if is_cut_short { 1h } else { 11.95s })] }.start()
    watcher.answer("leeds", "___^___^^^^")
    set_peer("leeds", :status(503))
    if is_cut_short { patient.reload(watcher) }
    wait(500ms)  // The probe for the window's end has failed, and so has the one at 12 s.
    Draft { ..patient, timeout: 600ms }.reload(watcher)
    wait(500ms)
    expect told("leeds") == flapped
    wait(200ms)
    expect told("leeds") == "{flapped}, down window_ended"
  })
}

// ## The whole program against a model

// How things stand for one round of probes. Round n begins just before second 10 n.
data SiteRound { is_up: Bool, fault: Health, is_maintenance: Bool }
data Round { sites: [SiteRound; 2], pager: Health }
type Rounds = List<Round> where 1 <= it.size <= 20

fn round_start(n: Int) -> Duration { 10s * n - 500ms }

fn round_at(time: Duration) -> Int { (time + 500ms).seconds() / 10 }

fn SiteRound.health(self) -> Health {
  if @is_up { :well } else { @fault }
}

// Returns the round and state of each notice that the spec calls for. link.tests has a model of the
// decay. Here a penalty either lasts for good, so that a third switch suppresses, or is gone by the
// next round.
fn expected_notices(rounds: [SiteRound], penalties_last: Bool) -> List<(Int, Bool)> {
  var notices = List<(Int, Bool)>(), switches = 0
  for n, round in rounds {
    if round.is_maintenance { continue }
    is_up = round.health() == :well
    window_ended = n > 0 and rounds[n - 1].is_maintenance
    if n > 0 and not window_ended and is_up != (rounds[n - 1].health() == :well) { switches += 1 }

    is_quiet = penalties_last and switches >= 3
    differs = notices.last().map(last => last.1) != is_up
    if (window_ended and not is_up) or (differs and not is_quiet) { notices.push((n, is_up)) }
  }

  notices
}

test "whatever the sites and the pager do, the team hears what the model says, and never in a window" (
  story: Rounds,
  penalties_last: Bool,
) {
  // In the end the windows are over and the pager works, so everything can be delivered.
  var ending = Round { ..story[story.size - 1], pager: :well }
  for edit site in ending.sites { site.is_maintenance = false }
  rounds = story + [ending]
  names: List<Text> = ["leeds", "york"]

  scene(() => {
    start = Clock.now()
    since = checkpoint()
    var windows = List<Text>()
    for n, round in reverse rounds {
      for at, name in names {
        if round.sites[at].is_maintenance {
          windows.push(window(round_start(n), round_start(n + 1), name))
        }
      }
    }

    draft = Draft { names, windows, half_life: if penalties_last { 1000h } else { 1s } }
    for n, round in rounds {
      set_peer("pager", round.pager.response, optional: true)
      for at, name in names {
        set_peer(name, round.sites[at].health().response, optional: true)
      }

      if n == 0 { _ = draft.launch() }
      wait(start + round_start(n + 1) - 500ms - Clock.now())
    }

    wait(75s)
    for at, name in names {
      heard = Peers.notices
        .filter(notice => notice.link == name)
        .map(notice => { (round_at(notice.at - start), notice.state == :up) })

      expect heard == expected_notices(rounds.map(round => round.sites[at]), penalties_last)

      // A post that leaves just before a window may still be on its way, for a few milliseconds.
      for post in since.outgoing_calls("POST").filter(call => call.contains(name)) {
        arrived = Duration.from_ms(post.at - since.since)
        expect [arrived - 5ms, arrived].any(time => {
          rounds.get(round_at(time)) is not some(round) or not round.sites[at].is_maintenance
        })
      }
    }
  })
}

// ## Failures in a row against a model

// Each round lasts a second, and begins with a reload that sets down_after and a window or none.
type FewFailures = Int where 1 <= it <= 4
data CountRound { is_up: Bool, down_after: FewFailures, is_maintenance: Bool }
type Repeats = Int where 1 <= it <= 3
type CountRounds = List<(CountRound, Repeats)> where 1 <= it.size <= 16

// Returns the notices for a link that began up, if a third switch suppresses it for good.
fn expected_by_count(rounds: [CountRound]) -> Text {
  var notices: List<Text> = ["up first_probe"], is_up = true, last_told = true, switches = 0
  var failures = List<Bool>()  // for each in the latest run, whether it was for a window's end
  for n, round in rounds {
    window_ended = n > 0 and rounds[n - 1].is_maintenance and not round.is_maintenance

    // A window's end has a probe of its own, before the round's.
    for is_for_end in [true, false].filter(extra => window_ended or not extra) {
      was_up = is_up
      if round.is_up { failures.clear() } else { failures.push(is_for_end) }
      is_up = round.is_up or (was_up and failures.size < round.down_after)
      if round.is_maintenance { continue }

      outlasted = not is_up and (is_for_end or (was_up and failures.has(true)))
      if is_up != was_up and not is_for_end and not outlasted { switches += 1 }
      if outlasted or (last_told != is_up and switches < 3) {
        reason = if outlasted or is_for_end { "window_ended" } else { "switched" }
        notices.push("{if is_up { "up" } else { "down" }} {reason}")
        last_told = is_up
      }
    }
  }

  notices.join(", ")
}

test "however down_after and the windows are changed, a link's notices are the model's" (
  story: CountRounds,
) {
  rounds = story.flat_map(((round, repeats)) => List.filled(repeats, round))
  scene(() => {
    draft = Draft { ..quick, half_life: 1000h }
    watcher = draft.start()
    for round in rounds {
      set_peer("leeds", if round.is_up { :ok } else { :status(503) })
      windows: List<Text> = if round.is_maintenance { [window(-1h, 1h)] } else { [] }
      Draft { ..draft, down_after: round.down_after, windows }.reload(watcher)
      wait(1s)
    }

    expect told("leeds") == expected_by_count(rounds) and told("york") == "up first_probe"
  })
}

test "10,000 lines wait, the rest are counted, and the list of unsent notices follows them" {
  ErrorStream.reader = :stalled
  with log.Unwritten = log.Writer.new(), Log = log.Queued {} {
    tasks.each_index(3, _ => {
      for _ in 0..3335 { Log.line("a line") }
    })

    notice = Notice.new("leeds", :down, :switched, Clock.now())
    expect report_unsent([notice, notice]) == 1
    ErrorStream.reader = :reading
    expect log.Unwritten.flush() == :caught_up
  }

  listed = "the pager may not know that leeds was down"
  expect logged()[..10_000].all(line => line == "a line")
  expect logged()[10_000..] == ["log lines dropped: 5", listed, listed]
}
