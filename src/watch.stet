// Runs a task to probe each link, and another while it has notices. None can hold up another.
import tasks
import ./health
import ./link { Probe }
import ./notice { Notice }
import ./outbox { Outboxes }
import ./pace { Slots }
import ./pager { Pager }
import ./pool
import ./probe_log
import ./roster { Key, Links }
import ./stop

// How long a stop waits for the pager to take the notices that are left.
pub const last_try_timeout = 5s

// Watches every link until it's canceled. Probing never waits for the pager. The notices wait in
// the link's outbox, and go out in order.
pub fn run(pager: Pager) {
  with Slots = pace.steady(pager.is_https()) {
    _ = tasks.all(
      () => pool.run(
        outbox.needs_sender,
        () => Outboxes.next_to_start(),
        first => send_from(first, pager),
      ),
      () => pool.run(roster.changed, () => Links.next_to_start(), key => watch_link(key)),
    )
  }
}

// Gives the pager a last chance at the outboxes, and returns the notices that it didn't accept.
pub fn last_try(pager: Pager) -> List<Notice> {
  backlogs = Outboxes.backlogs()
  unsent = with Slots = pace.unlimited() {
    tasks.uncanceled(
      last_try_timeout,
      () => tasks.map(backlogs, backlog => send_backlog(backlog, pager)),
    )
  }

  unsent.flat_map(notices => notices)
}

// Delivers an outbox's notices, until it's empty or the watch stops.
fn send_from(first: Notice, pager: Pager) {
  // A notice leaves its outbox only once the pager has taken it.
  claim before Outboxes.advance(name) {
    last Pager.deliver(_, taken) returned true
      and name == taken.link
      and delivered_count() == Outboxes.advance.calls.size + 1
  }

  claim Pager.deliver returned false or Outboxes.advance returned none

  var notice = first
  while pager.deliver(notice) { notice = Outboxes.advance(notice.link) else return }
}

spec fn delivered_count() -> Int { Pager.deliver.calls.count(call => call.result == true) }

// Delivers notices in order until time runs out, and returns the rest.
fn send_backlog(backlog: [Notice], pager: Pager) -> List<Notice> {
  // A notice is only tried once all those before it were taken, and just the rest are returned.
  claim before Pager.deliver(_, notice) { backlog.get(delivered_count()) == notice }
  claim result == backlog[delivered_count()..]
  claim if not result.is_empty() { Pager.deliver returned false }

  for at, notice in backlog {
    invariant delivered_count() == at

    if not pager.deliver(notice) { return copy backlog[at..] }
  }

  []
}

// Removing a link stops its task, which drops any probe that's under way.
fn watch_link(key: Key) {
  tasks.cancel_when(
    () => probe_until_stopped(key),
    () => {
      _ = roster.changed.wait_until(forever, () => not Links.has(key))
    },
  )
}

fn probe_until_stopped(key: Key) {
  // Nothing but a stop ends the watch of a link that's on the roster.
  claim stop.is_due returned true
    or Links.pause(key) returned none
    or Links.start_probe(key) returned none
    or Links.observe(key) returned none

  // It waits just as long as its schedule says, and probes what the roster says.
  claim before stop.sleep(time) { last Links.pause(key) returned some(pause) and time == pause }

  claim before health.ask(url, timeout) {
    last Links.start_probe(key) returned some(target)
      and url == target.url
      and timeout == target.timeout
  }

  // A probe is judged by what the site answered, and never once a stop may have spoiled it.
  claim before Links.observe(judged, probe) {
    judged == key
      and last health.ask returned answer
      and health.state_of(answer) == probe.state
      and after health.ask(_, _) returned _ { stop.is_due returned false }
      and not stop.is_due returned true
  }

  // No finding is skipped, and each decision to tell the team becomes one notice that says so.
  claim before stop.sleep(_) {
    health.state_of.calls.size == health.ask.calls.size
      and Links.observe.calls.size
        == health.state_of.calls.count(call => call.result is some(some(_)))
      and Notice.new.calls.size == Links.observe.calls.count(
        call => call.result is some(some(verdict)) and verdict.reason is not none
      )
  }

  claim before stop.sleep(_) { Outboxes.add.calls.size == Notice.new.calls.size }
  claim before Outboxes.add(added) { last Notice.new returned made and added == made }
  claim before Notice.new(about, state, reason, at) {
    last Links.observe(_, probe) returned some(verdict)
      and verdict.reason == reason
      and verdict.state == state
      and (about, at) == (key.name, probe.finished)
  }

  while Links.pause(key, Clock.now(), Clock.monotonic()) is some(time) {
    // A reload may have moved the next probe.
    if not tasks.cancel_on_wake(roster.changed, () => stop.sleep(time)) {
      if stop.is_due() { return }
      continue
    }

    target = Links.start_probe(key, Clock.now(), Clock.monotonic()) else return
    answer = health.ask(target.url, target.timeout)
    if stop.is_due() { return }

    found = health.state_of(answer) else {
      probe_log.skipped(key.name, answer)
      continue
    }

    probe = Probe { state: found, finished: Clock.now(), tick: Clock.monotonic() }
    verdict = Links.observe(key, probe) else return
    if (verdict.state, verdict.reason) is (some(state), some(reason)) {
      Outboxes.add(Notice.new(key.name, state, reason, probe.finished))
    }

    probe_log.judged(key.name, answer, verdict.for_log)
  }
}
