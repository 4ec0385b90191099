// Runs a task to probe each link, and another while it has notices. None can hold up another.
import tasks
import ./config { Config, Site }
import ./health
import ./link { Link, Probe }
import ./notice { Notice }
import ./outbox { Outboxes }
import ./pager { Pager }
import ./pool
import ./schedule { Place, Schedule }
import ./stop

// How long a stop waits for the pager to take the notices that are left.
pub const last_call = 5s

// Watches every link until it's canceled. Probing never waits for the pager. The notices wait in
// the link's outbox, and go out in order.
pub fn run(config: Config, pager: Pager) {
  _ = tasks.all(
    () => pool.run(
      outbox.needs_sender,
      () => Outboxes.next_to_start(),
      first => send_from(first, pager),
    ),
    () => tasks.each_index(config.sites.size, at => {
      place = Place.new(at, config.sites.size, config.interval)
      probe_until_stopped(config.sites[at], config, place, notice => Outboxes.add(notice))
    }),
  )
}

// Gives the pager a last chance at the outboxes, and returns the notices that it didn't accept.
pub fn last_try(pager: Pager) -> List<Notice> {
  backlogs = Outboxes.backlogs()
  unsent = tasks.uncanceled(last_call, () => tasks.map(backlogs, backlog => flush(backlog, pager)))
  unsent.flat_map(notices => notices)
}

// Delivers an outbox's notices, until it's empty or the watch stops.
fn send_from(first: Notice, pager: Pager) {
  var notice = first
  while pager.deliver(notice) { notice = Outboxes.advance(notice.link) else return }
}

spec fn delivered_count() -> Int { Pager.deliver.calls.count(call => call.result == true) }

// Delivers notices in order until time runs out, and returns the rest.
fn flush(backlog: [Notice], pager: Pager) -> List<Notice> {
  // A notice is only tried once all those before it were taken, and just the rest are returned.
  claim before Pager.deliver(_, notice) { backlog.get(delivered_count()) == notice }
  claim result == backlog[delivered_count()..]
  claim if not result.is_empty() { Pager.deliver returned false }

  for at, notice in backlog {
    invariant delivered_count() == at

    if not pager.deliver(notice) { return copy backlog[at..] }
  }

  []
}

fn probe_until_stopped(site: Site, config: Config, place: Place, raise: fn(take Notice)) {
  // Nothing but a stop ends the watch of a link, and it waits just as long as its schedule says.
  claim stop.was_seen()
  claim before stop.sleep(time) {
    last Schedule.pause(_, calendar, _, _) returned pause
      and time == pause
      and calendar.windows == site.windows
  }

  claim before health.ask(url, timeout) { url == site.health_url and timeout == config.timeout }

  // A probe is judged by what the site answered, and never once a stop may have spoiled it.
  claim before Link.observe(judged, probe, policy) {
    judged.calendar.windows == site.windows
      and policy == config.policy
      and last health.ask returned answer
      and health.state_of(answer) == probe.state
      and not stop.was_seen()
      and after health.ask(_, _) returned _ { stop.is_due returned false }
  }

  // No finding is skipped, and each decision to tell the team becomes one notice that says so.
  claim before stop.sleep(_) {
    health.state_of.calls.size == health.ask.calls.size
      and Link.observe.calls.size
        == health.state_of.calls.count(call => call.result is some(some(_)))
      and Notice.new.calls.size == Link.observe.calls.count(call => call.result is some(some(_)))
  }

  claim before Notice.new(name, state, reason, at) {
    last Link.observe(_, probe, _) returned some(decided)
      and (name, state, reason, at) == (site.name, probe.state, decided, probe.finished)
  }

  var link = Link.new(site.windows, Clock.now())
  var schedule = Schedule.new(config.interval, config.timeout, place, Clock.monotonic())

  while stop.sleep(schedule.pause(link.calendar, Clock.now(), Clock.monotonic())) {
    invariant health.state_of.calls.size == health.ask.calls.size

    link.start_probe(Clock.now())
    schedule.start_probe(Clock.monotonic())
    answer = health.ask(site.health_url, config.timeout)
    if stop.is_due() { return }

    state = health.state_of(answer) else {
      Log.line("{site.name} wasn't probed: {answer.describe()}")
      continue
    }

    (last_state, was_suppressed) = (link.state, link.damper.is_suppressed)
    probe = Probe { state, finished: Clock.now(), tick: Clock.monotonic() }
    verdict = link.observe(probe, config.policy)
    if verdict is some(reason) { raise(Notice.new(site.name, state, reason, probe.finished)) }

    if last_state != state { Log.line("{site.name} is {state.name}: {answer.describe()}") }
    match (was_suppressed, link.damper.is_suppressed) {
      (false, true) => Log.line("{site.name} is flapping, so its notices are suppressed")
      (true, false) => Log.line("{site.name} is no longer suppressed")
      else => {}
    }
  }
}
