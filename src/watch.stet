// Runs a task to probe each link, and another while it has notices. None can hold up another.
import tasks
import ./health
import ./link { Probe }
import ./notice { Notice }
import ./outbox { Outboxes }
import ./pager { Pager }
import ./pool
import ./roster { Links }
import ./stop

// How long a stop waits for the pager to take the notices that are left.
pub const last_call = 5s

// Watches every link until it's canceled. Probing never waits for the pager. The notices wait in
// the link's outbox, and go out in order.
pub fn run(pager: Pager) {
  _ = tasks.all(
    () => pool.run(
      outbox.needs_sender,
      () => Outboxes.next_to_start(),
      first => send_from(first, pager),
    ),
    () => pool.run(roster.changed, () => Links.next_to_start(), name => probe_until_stopped(name)),
  )
}

// Gives the pager a last chance at the outboxes, and returns the notices that it didn't accept.
pub fn last_try(pager: Pager) -> List<Notice> {
  backlogs = Outboxes.backlogs()
  unsent = tasks.uncanceled(last_call, () => tasks.map(backlogs, backlog => flush(backlog, pager)))
  unsent.flat_map(notices => notices)
}

// Delivers an outbox's notices, until it's empty or the watch stops.
fn send_from(first: Notice, pager: Pager) {
  var notice = first
  while pager.deliver(notice) { notice = Outboxes.advance(notice.link) else return }
}

spec fn delivered_count() -> Int { Pager.deliver.calls.count(call => call.result == true) }

// Delivers notices in order until time runs out, and returns the rest.
fn flush(backlog: [Notice], pager: Pager) -> List<Notice> {
  // A notice is only tried once all those before it were taken, and just the rest are returned.
  claim before Pager.deliver(_, notice) { backlog.get(delivered_count()) == notice }
  claim result == backlog[delivered_count()..]
  claim if not result.is_empty() { Pager.deliver returned false }

  for at, notice in backlog {
    invariant delivered_count() == at

    if not pager.deliver(notice) { return copy backlog[at..] }
  }

  []
}

fn probe_until_stopped(name: Str) {
  // Nothing but a stop ends the watch of a link that's on the roster.
  claim stop.was_seen()
    or Links.pause(name) returned none
    or Links.start_probe(name) returned none
    or Links.observe(name) returned none

  // It waits just as long as its schedule says, and probes what the roster says.
  claim before stop.sleep(time) {
    last Links.pause(name) returned some(pause) and time == pause
  }

  claim before health.ask(url, timeout) {
    last Links.start_probe(name) returned some(target)
      and url == target.url
      and timeout == target.timeout
  }

  // A probe is judged by what the site answered, and never once a stop may have spoiled it.
  claim before Links.observe(judged, probe) {
    judged == name
      and last health.ask returned answer
      and health.state_of(answer) == probe.state
      and after health.ask(_, _) returned _ { stop.is_due returned false }
      and not stop.was_seen()
  }

  // No finding is skipped, and each decision to tell the team becomes one notice that says so.
  claim before stop.sleep(_) {
    health.state_of.calls.size == health.ask.calls.size
      and Links.observe.calls.size
        == health.state_of.calls.count(call => call.result is some(some(_)))
      and Notice.new.calls.size == Links.observe.calls.count(
        call => call.result is some(some(verdict)) and verdict.reason is not none
      )
  }

  claim before Notice.new(about, state, reason, at) {
    last Links.observe(_, probe) returned some(verdict)
      and verdict.reason == reason
      and (about, state, at) == (name, probe.state, probe.finished)
  }

  while Links.pause(name, Clock.now(), Clock.monotonic()) is some(time) and stop.sleep(time) {
    invariant health.state_of.calls.size == health.ask.calls.size

    target = Links.start_probe(name, Clock.now(), Clock.monotonic()) else return
    answer = health.ask(target.url, target.timeout)
    if stop.is_due() { return }

    state = health.state_of(answer) else {
      Log.line("{name} wasn't probed: {answer.describe()}")
      continue
    }

    probe = Probe { state, finished: Clock.now(), tick: Clock.monotonic() }
    verdict = Links.observe(name, probe) else return
    if verdict.reason is some(reason) {
      Outboxes.add(Notice.new(name, state, reason, probe.finished))
    }

    if verdict.last_state != state { Log.line("{name} is {state.name}: {answer.describe()}") }
    match (verdict.was_suppressed, verdict.is_suppressed) {
      (false, true) => Log.line("{name} is flapping, so its notices are suppressed")
      (true, false) => Log.line("{name} is no longer suppressed")
      else => {}
    }
  }
}
