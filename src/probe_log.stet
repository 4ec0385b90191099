// What the log says about a link's probes.
import web
import ./link { DownAfter, Link, State }

// As much of a link as the log follows.
pub data Status { state: State?, failures: Int, is_suppressed: Bool }

pub fn Status.of(link: Link) -> Status {
  Status { state: link.state, failures: link.failures, is_suppressed: link.damper.is_suppressed }
}

// What one probe did to its link.
pub data Change { before: Status, after: Status, down_after: DownAfter }

// Logs a failure that hasn't yet made the link down, a new state, and either edge of a suppression.
pub fn judged(name: Str, answer: web.SendResult, change: Change) {
  (before, after) = (change.before, change.after)
  if after.failures > 0 {
    Log.line("{name} had failure {after.failures} of {change.down_after}: {answer.describe()}")
  }

  if after.state is some(state) and before.state != state {
    Log.line("{name} is {state.name}: {answer.describe()}")
  }

  match (before.is_suppressed, after.is_suppressed) {
    (false, true) => Log.line("{name} is flapping, so its notices are suppressed")
    (true, false) => Log.line("{name} is no longer suppressed")
    else => {}
  }
}

// Logs a probe whose answer says nothing about the link.
pub fn skipped(name: Str, answer: web.SendResult) {
  Log.line("{name} wasn't probed: {answer.describe()}")
}
