// These tests script the answer to each probe, for what a fake site can't cause.
import system { FakeLog }
import web { FakeHttp }
import ./config { Config, Site }
import ./damping { Policy }
import ./maintenance { Window }
import ./outbox { Mailroom }
import ./roster { Roster }

with Http = FakeHttp {}, Log = FakeLog.new()

const policy = Policy { penalty: 1000, half_life: 10m, suppress_above: 2500, resume_below: 800 }

// Probes every 10 s, from second 0, and returns the notices that are raised. In `answers`, ^ is up,
// _ is down, and x is a probe that this machine has no socket for.
fn raised(answers: Str, windows: List<Window> = [], down_after: link.DownAfter = 1) -> Text {
  Http.replies = answers.bytes.map(mark => match mark {
    '^' => web.reply(200)
    '_' => web.reply(503)
    else => :not_sent(:too_many)
  })

  site = Site { name: "leeds", health_url: "http://leeds.example/health", windows }
  config = Config { interval: 10s, timeout: 3s, down_after, policy, sites: [site] }
  start = Clock.now()
  notices = with Links = Roster.new(config, start, Clock.monotonic()),
      Outboxes = Mailroom.new([site]) {
    key = Links.next_to_start() else panic("leeds is new")
    _ = tasks.within(10s * answers.size - 1s, () => watch_link(key))
    Outboxes.backlogs()[0]
      .map(notice => "{(notice.at - start).seconds()} {notice.state.name} {notice.reason.name}")
  }

  expect Http.replies.is_empty()
  notices.join(", ")
}

test "a link with no socket for a probe keeps its state, and is still watched" {
  expect raised("^x^x_x_") == "0 up first_probe, 40 down switched"
  expect Log.lines.count(line => line.contains("wasn't probed")) == 3
}

test "a link with no socket at first is told of when it gets one" {
  expect raised("xx_") == "20 down first_probe"
}

test "an outage is still reported if there's no socket as its window ends" {
  now = Clock.now()
  expect raised("__xx_", [Window { start: now + 5s, end: now + 20s }])
    == "0 down first_probe, 40 down window_ended"
}

test "a probe with no socket neither counts as a failure nor starts the count again" {
  expect raised("^__x_", down_after: 3) == "0 up first_probe, 40 down switched"
  expect raised("^_xxx_", down_after: 3) == "0 up first_probe"
}

test "a notice has the link's state, and not what a lost probe found" {
  now = Clock.now()
  expect raised("^^_x_", [Window { start: now - 5s, end: now + 20s }], 2)
    == "20 up window_ended, 40 down window_ended"
}
