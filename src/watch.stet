// Runs a task for each link. They share nothing, so none can hold up another.
import tasks
import ./config { Config, Site }
import ./health
import ./link { Link, Probe }
import ./schedule { Schedule }

// Watches every link until it's canceled.
pub fn run(config: Config) {
  count = config.sites.size
  tasks.each_index(
    count,
    at => probe_until_stopped(config.sites[at], config, config.interval / count * at),
  )
}

fn probe_until_stopped(site: Site, config: Config, offset: Duration) {
  began = Clock.now()
  var link = Link.new(began)
  var schedule = Schedule.new(config.interval, config.timeout, offset, began, Clock.monotonic())

  while tasks.sleep(schedule.pause(site.windows, Clock.now(), Clock.monotonic())) is :woke {
    started = Clock.now()
    schedule.start_probe(started, Clock.monotonic())
    answer = health.ask(site.health_url, config.timeout)
    if tasks.is_canceled() { return }

    state = health.state_of(answer) else {
      Log.line("{site.name} wasn't probed: {answer.describe()}")
      continue
    }

    before = link
    probe = Probe { state, started, finished: Clock.now(), tick: Clock.monotonic() }
    _ = link.observe(probe, site.windows, config.policy)

    if before.state != state { Log.line("{site.name} is {state.name}: {answer.describe()}") }
    if before.damper.is_suppressed != link.damper.is_suppressed {
      Log.line(
        if link.damper.is_suppressed {
          "{site.name} is flapping, so its notices are suppressed"
        } else {
          "{site.name} is no longer suppressed"
        }
      )
    }
  }
}
