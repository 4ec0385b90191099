import tasks
import web { FakeHttp }
import ./config { Site }
import ./maintenance { Window }
import ./outbox { Mailroom }

with Http = FakeHttp {}, pace.Slots = pace.steady(is_https: true)

fn holding(windows: [Window]) -> Mailroom {
  Mailroom.new([Site { name: "leeds", health_url: "http://leeds.example/health", windows }])
}

fn deliver_outage(windows: [Window] = []) -> Bool {
  pager = Pager { api: web.Client { site: web.site("https://pager.example") } }
  with Outboxes = holding(windows) {
    pager.deliver(Notice.new("leeds", :down, :switched, Clock.now()))
  }
}

test "a notice is retried with the same key and body, whatever the pager answers" {
  Http.replies = [web.reply(each(302, 400, 401, 404, 409, 410, 422, 429, 500)), web.reply(202)]
  expect deliver_outage()
  expect Http.sent.size == 2 and Http.sent[0] == Http.sent[1]
}

test "a notice outlasts a pager that fails for a day, and the delay has doubled to a minute" {
  Http.replies = List.filled(2000, web.reply(500)) + [web.reply(202)]
  start = Clock.monotonic()
  expect deliver_outage()
  expect 30s * 2000 < Clock.monotonic() - start < 1m * 2000
}

test "the delay doubles from 1 s to 1 minute, less up to half" {
  for earlier, usual in [1s, 2s, 4s, 8s, 16s, 32s, 1m, 1m] {
    delays = List.filled_by(200, _ => retry_delay(earlier + 1, :timed_out))
    expect delays.all(delay => usual / 2 <= delay <= usual)
    expect delays.any(delay => delay > usual * 9 / 10)
    expect delays.any(delay => delay < usual * 6 / 10)
  }
}

fn delay_if_asked(retry_after: Str) -> Duration {
  retry_delay(1, web.reply(429, headers: [("retry-after", retry_after)]))
}

test "a Retry-After is obeyed up to 10 minutes, and never shortens the delay" {
  expect delay_if_asked("599") == 599s
  expect delay_if_asked(each("601", "86400", "Fri, 31 Dec 9999 23:59:59 GMT")) == 10m
  expect 500ms <= delay_if_asked(each("0", "-5", "soon", "Thu, 01 Jan 1970 00:00:00 GMT")) <= 1s
}

test "a notice is held from the first moment of a window until its end" {
  Http.replies = [web.reply(202)]
  start = Clock.now()
  windows = [Window { start, end: start + 1m }]
  expect not tasks.uncanceled(1m - 10ms, () => deliver_outage(windows))
  expect Http.sent.is_empty()

  expect deliver_outage(windows)
  expect start + 1m <= Clock.now() < start + 1m + 1.1s
}

test "a notice whose window begins while it waits for its slot is held" {
  Http.replies = [web.reply(202)]
  start = Clock.now() + 1s
  pace.Slots.pause(2s)
  expect deliver_outage([Window { start, end: start + 1m }])
  expect Clock.now() >= start + 1m and Http.sent.size == 1
}

test "a try has 10 s, or only the time until a window" {
  start = Clock.now() + 4s
  with Outboxes = holding([]) { expect time_for_try("leeds") == 10s }
  with Outboxes = holding([Window { start, end: start + 1m }]) {
    expect time_for_try("leeds") is some(time) and 3.9s < time <= 4s
  }
}
