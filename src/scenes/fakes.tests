// The sites, the pager and the standard error that a scene's watcher talks to, and what they saw.
import json
import server/scenarios { Checkpoint, FakeResponse, PeerRequest, PeerResponse, Peers }
import ../error_stream { ErrorStream }
import ../notice { Notice }

with Peers = Services {}, ErrorStream = FakeStream {}

// ## The sites and the pager

// Each site is healthy until a test calls `set_peer`. `notices` has what the pager has accepted.
pub shared type Services {
  pub probes: Map<Text, Int> = Map(),
  pub notices: List<Notice> = [],
  pub latest: Map<Text, (Notice, MonotonicTime)> = Map(),  // by link, with when it was accepted
}

pub Services is Peers {
  fn respond(edit self, request: PeerRequest) -> FakeResponse {
    if request.peer != "pager" {
      expect request.route == ["GET", "health"] and request.header("authorization") is none
      @probes.increment(request.peer)
      return FakeResponse {}
    }

    expect request.route == ["POST", "notices"]
    expect request.header("authorization") == "Bearer placeholder-token"
    notice = json.try_decode<Notice>(request.body) else panic("the body is a notice")
    expect request.header("idempotency-key") == notice.id

    // Like the real pager, this acts once on each key.
    if @notices.first_where(earlier => earlier.id == notice.id) is some(earlier) {
      expect earlier == notice
      return FakeResponse { status: 202 }
    }

    // A killed run's last request may be overtaken by the next run's first.
    if @latest.get(notice.link) is some((newest, accepted))
        and notice.at < newest.at
        and Clock.monotonic() - accepted < 1m {
      return FakeResponse { status: 409 }
    }

    @latest[notice.link] = (notice, Clock.monotonic())
    @notices.push(notice)
    FakeResponse { status: 202 }
  }
}

// How a site or the pager treats a call, and the mark that stands for it in `Watcher.answer`.
pub table Health | mark: u8 | response: PeerResponse {
  well           | '^'      | :ok
  refusing       | '!'      | :down
  hung           | '~'      | :stall
  erring         | '_'      | :status(503)
}

// Returns what the team has been told about a link.
pub fn told(name: Str) -> Text {
  Peers.notices
    .filter(notice => notice.link == name)
    .map(notice => "{notice.state.name} {notice.reason.name}")
    .join(", ")
}

// Returns what the team has been told, with the second after `start` at which each was raised.
pub fn told_with_times(start: Moment) -> Text {
  Peers.notices
    .map(notice => "{(notice.at - start).seconds()} {notice.state.name} {notice.reason.name}")
    .join(", ")
}

// Returns the seconds after `since` at which a link was probed.
pub fn probe_times(since: Checkpoint, name: Str) -> List<Int> {
  since.outgoing_calls("GET")
    .filter(call => call.peer == name)
    .map(call => (call.at - since.since) / 1000)
}

// Returns the milliseconds after `since` at which the pager was posted to.
pub fn post_times(since: Checkpoint) -> List<Int> {
  since.outgoing_calls("POST").map(call => call.at - since.since)
}

// ## Standard error

// A scene's own standard error never stalls, so `scene_with_fake_log` gives the program this one.
pub type Reader = reading | trickling | stalled | gone
pub shared type FakeStream { pub reader: Reader = :reading, pub taken: List<u8> = [] }

pub FakeStream is ErrorStream {
  fn offer(edit self, bytes: [u8]) -> ErrorStream.offer {
    room = match @reader {
      :reading => bytes.size
      :trickling => Random.below(3)
      :stalled => 0
      :gone => return :broken
    }

    part = bytes.first_items(room)
    @taken.extend(part)
    :took(part.size)
  }
}

// Returns the lines that standard error has taken, without their details.
pub fn logged() -> List<Text> {
  ErrorStream.taken.utf8_lossy()
    .lines()
    .map(line => copy line.cut_text(": \"").0.cut_text(" at ").0)
}
