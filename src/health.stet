// Asks a site's health address whether its link is up.
import web
import ./link { State }

// Each call has a connection of its own, and the status alone decides, so a site can't hold a probe
// with an endless body.
pub fn ask(url: Url, timeout: Duration) -> web.SendResult {
  web.send(url, web.Request { timeout, status_only: true })
}

// Returns none if the answer says nothing about the link: the watcher is stopping, or this machine
// had no socket to spare.
pub fn state_of(answer: web.SendResult) -> State? {
  claim if answer is :canceled(_) { result is none }
  claim (result == :up) == (answer is :response(response) and 200 <= response.status <= 299)

  match answer {
    :response(response) => if response.ok() { :up } else { :down }
    :canceled(_) | :not_sent(:too_many) => none
    :not_sent(_) | :invalid(_) | :lost(_) | :timed_out | :too_large(_, _) | :truncated(_, _) =>
      :down
  }
}
