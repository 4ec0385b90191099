// The paging service. README.md describes its API.
import backoff
import json
import settings
import web
import ./maintenance
import ./notice { Notice }
import ./outbox { Outboxes }
import ./pace
import ./refusal { Refusal }
import ./stop

const attempt_timeout = 10s
const first_retry_delay = 1s
const max_retry_delay = 1m

// The most of a Retry-After that's obeyed, so that one bad header can't silence a link for a day.
const max_retry_after = 10m

pub type Pager { api: web.Client }

// The token goes only to this URL's host, and never to a site.
pub fn from_env() -> Pager {
  // The client would refuse this too, but with advice that's meant for a programmer.
  if settings.url("PAGER_URL") is some(url) {
    _ = web.origin_for_secrets(url) catch _ {
      fail Refusal { reason: "PAGER_URL has to be https unless it's on this machine" }
    }
  }

  Pager { api: web.from_env(url: "PAGER_URL", bearer: "PAGER_TOKEN") }
}

pub fn Pager.address(self) -> Text {
  @api.site.address_of("/notices") else panic("/notices is a valid path")
}

pub fn Pager.is_https(self) -> Bool { @address().lower_ascii().starts_with("https:") }

// Every attempt has the same key, so the pager can drop a repeat if its reply was lost.
fn Pager.post(self, notice: Notice, timeout: Duration) -> web.SendResult {
  claim before web.Client.send(_, _, request) {
    request.headers == [("idempotency-key", notice.id)]
      and request.body is :json(body)
      and body == json.encode(notice)
      and request.timeout == timeout
  }

  // It sends once, and at once, since the time limit was only right when it was called.
  claim web.Client.send.calls.size <= 1
  claim never uses tasks except [web.Client.send]
  claim last web.Client.send returned answer and identical(answer, result)

  call = web.Request {
    method: "POST",
    headers: [("idempotency-key", notice.id)],
    body: :json(json.encode(notice)),
    timeout,
    status_only: true,
  }

  @api.send("/notices", call)
}

fn is_accepted(answer: web.SendResult) -> Bool {
  claim result == (answer is :response(response) and 200 <= response.status <= 299)

  answer is :response(response) and response.ok()
}

// Returns how long a try that begins now may take, or none during a window. It has to be over when
// the next window begins, or one that was slow to connect would send its notice in that window.
fn time_for_try(link: Str) -> Duration? {
  claim last Outboxes.windows(link) returned windows
    and last Clock.now returned now
    and match result {
      none => maintenance.is_covered(windows, now)
      some(time) => time > 0s
        and every window in windows { window.end <= now or time <= window.start - now }
    }

  time = maintenance.time_clear(Outboxes.windows(link), Clock.now(), attempt_timeout)
  if time > 0s { time } else { none }
}

spec fn was_taken() -> Bool {
  any Pager.post(_, _, _) returned answer {
    answer is :response(response) and 200 <= response.status <= 299
  }
}

// Posts the notice until the pager accepts it, and returns false if it's canceled first. Even a 4xx
// is retried, since a wrong token or route may be mended at the pager, and an outage mustn't be
// lost.
pub fn Pager.deliver(self, notice: Notice) -> Bool {
  // Not even a retry is sent during a window, and no wait comes between the check and the post.
  claim before Pager.post(_, _, limit) {
    last time_for_try(notice.link) returned some(time)
      and limit == time
      and (after stop.sleep(_) returned _ { time_for_try called })
      and (after pace.wait_for_slot(_) returned _ { time_for_try called })
      and after Pager.post(_, _, _) returned _ { time_for_try called }
  }

  // Each try waits for a slot of its own, and doesn't save it for later.
  claim before Pager.post(_, _, _) {
    pace.wait_for_slot called
      and (after stop.sleep(_) returned _ { pace.wait_for_slot called })
      and after Pager.post(_, _, _) returned _ { pace.wait_for_slot called }
  }

  // Log.line may wake the log's task, but it has no time limit, so its provider can't wait.
  claim never uses tasks except [stop.sleep, stop.is_due, pace.wait_for_slot, Pager.post, Log.line]

  // It posts this notice alone, and never again once the pager has taken it.
  claim before Pager.post(_, posted, _) { posted == notice and not was_taken() }
  claim result == was_taken()

  // Only a stop makes it give up, and no answer can silence a link for long.
  claim if not result { stop.was_seen() }
  claim before stop.sleep(delay) { delay <= 10m }

  var failures = 0
  loop {
    // A notice that a window holds takes no slots from the others.
    while time_for_try(notice.link) is none {
      if not stop.sleep(1s) { return false }
    }

    pace.wait_for_slot(is_first_try: failures == 0)
    if stop.is_due() { return false }

    timeout = time_for_try(notice.link) else continue  // A window may have begun meanwhile.
    answer = @post(notice, timeout)
    if is_accepted(answer) { return true }
    if stop.is_due() { return false }

    failures += 1
    Log.line(
      "the pager didn't take the notice that {notice.link} is {notice.state.name}: {answer.describe()}"
    )
    if not stop.sleep(retry_delay(failures, answer)) { return false }
  }
}

fn retry_delay(failures: Int, answer: web.SendResult) -> Duration {
  usual = backoff.delay_after(failures, first_retry_delay, max_retry_delay)
  delay = backoff.with_jitter(usual, Random.below(1_000_000))
  :response(response) = answer else return delay
  max(delay, response.retry_after(Clock.now(), max_retry_after) else 0s)
}
