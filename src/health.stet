// Asks a site's health address whether its link is up.
import web
import ./link { State }

// Each call has a connection of its own, and the status alone decides, so a site can't hold a probe
// with an endless body.
pub fn ask(url: Url, timeout: Duration) -> web.SendResult {
  claim before web.Client.send(client, path, request) {
    last web.site(url) returned site
      and identical(client, web.Client { site, network: web.Network { connect_timeout: timeout } })
      and path == "/"
      and request.method == "GET"
      and request.timeout == timeout
      and request.status_only
      and request.max_redirects == 0
  }

  claim never uses network except [web.Client.send]
  claim web.site failed _ or (last web.Client.send returned answer and identical(answer, result))

  site = web.site(url) catch e { return :invalid("{e}") }  // The config has no such url.

  // Without this a TLS handshake would have 10 s at most. It can't be given more than 25 s.
  network = web.Network { connect_timeout: timeout }
  web.Client { site, network }.send("/", web.Request { timeout, status_only: true })
}

// Returns none if the answer says nothing about the link: the watcher is stopping, or this machine
// had no socket to spare.
pub fn state_of(answer: web.SendResult) -> State? {
  // Between them, these leave every other answer to be down.
  claim (result is none) == (answer is :canceled(_) | :not_sent(:too_many))
  claim (result == :up) == (answer is :response(response) and 200 <= response.status <= 299)

  match answer {
    :response(response) => if response.ok() { :up } else { :down }
    :canceled(_) | :not_sent(:too_many) => none
    :not_sent(_) | :invalid(_) | :lost(_) | :timed_out | :too_large(_, _) | :truncated(_, _) =>
      :down
  }
}
