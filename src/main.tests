// A scene runs the real main against fake services, on a simulated network and clock. The tests are
// in scenes/, with a file for each topic. Each calls `scene`, starts a watcher from a Draft, drives
// its links with `Watcher.answer`, and asks the fakes what the team was `told`.
import tasks
import server/scenarios { Peers, peer_address }
import ./scenes/fakes { FakeStream, Services, logged }

with scenarios
with Peers = Services {}, ErrorStream = FakeStream {}

// What the watcher's environment says of the pager. The first two lead to the fake one.
pub type PagerSettings = http | https | unset | given(List<Text>)

fn PagerSettings.variables(self) -> List<Text> {
  (url, token) = (peer_address("pager"), "PAGER_TOKEN=placeholder-token")
  match self {
    :http => ["PAGER_URL={url}", token]
    :https => ["PAGER_URL={url.replace("http:", "https:")}", token]
    :unset => []
    :given(variables) => variables
  }
}

// Runs `story` on a simulated machine that has the watcher installed, and not yet started.
pub fn scene(pager: PagerSettings = :http, story: fn()) { scene_of(main, pager, story) }

// The same, but the watcher logs to the test's FakeStream.
pub fn scene_with_fake_log(pager: PagerSettings = :http, story: fn()) {
  scene_of(run_with_log, pager, story)
}

fn scene_of(program: concurrent fn() -> u8, pager: PagerSettings, story: fn()) {
  for site in ["leeds", "york", "elsewhere"] { _ = peer_address(site) }  // so that they can be set
  variables = pager.variables()
  scenarios.run(program, autostart: false, settings: variables.map(line => line[..]), story)
}

// This is here, and not in scenes/stalled_log.tests, since `report_unsent` is private.
test "10,000 lines wait, the rest are counted, and the list of unsent notices follows them" {
  ErrorStream.reader = :stalled
  with log.Unwritten = log.Writer.new(), Log = log.Queued {} {
    tasks.each_index(3, _ => {
      for _ in 0..3335 { Log.line("a line") }
    })

    notice = Notice.new("leeds", :down, :switched, Clock.now())
    expect report_unsent([notice, notice]) == 1
    ErrorStream.reader = :reading
    expect log.Unwritten.flush() == :caught_up
  }

  listed = "the pager may not know that leeds was down"
  expect logged()[..10_000].all(line => line == "a line")
  expect logged()[10_000..] == ["log lines dropped: 5", listed, listed]
}
