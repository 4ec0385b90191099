// Notices reach the pager once each and in order, whatever it does, and never in a crowd.
import tasks
import time
import server/scenarios { Behavior, Peers, checkpoint, set_peer, set_peer_behavior, wait }
import ../main { scene }
import ./draft { Draft, quick, site_names, window }
import ./fakes { Services, post_times, told }
import ./watcher { Watcher, flapped }

with scenarios
with Peers = Services {}

// ## A pager that fails

test "notices wait out a failing pager, and arrive in order, while probing goes on" {
  scene(() => {
    watcher = Draft {}.start()
    set_peer("pager", each(:down, :stall, :drop, :status(500), :status(401), :status(302)))
    watcher.answer("leeds", "!^")
    wait(5m)
    expect told("leeds") == "up first_probe" and Peers.probes["york"] == 33

    set_peer("pager", :ok)
    wait(75s)
    expect told("leeds") == flapped
  })
}

test "a notice whose reply is lost is sent again, and pages once" {
  scene(() => {
    watcher = Draft { names: ["leeds"] }.start()
    since = checkpoint()
    set_peer_behavior("pager", Behavior { delay: 20s })
    watcher.answer("leeds", "!")
    wait(30s)
    expect since.outgoing_calls("POST").size > 1
    expect told("leeds") == "up first_probe, down switched"
  })
}

test "a try has 10 s for the pager's status, and doesn't wait for its body" {
  (behavior, is_retried) = each(
    (Behavior { delay: 9.9s }, false),
    (Behavior { delay: 10.1s }, true),
    (Behavior { body: "ok".repeat(500), send_duration: 1m }, false),
  )

  scene(() => {
    watcher = Draft { names: ["leeds"] }.start()
    since = checkpoint()
    set_peer_behavior("pager", behavior)
    watcher.answer("leeds", "!")
    wait(10s)
    expect since.outgoing_calls("POST").size == if is_retried { 2 } else { 1 }
  })
}

type Percent = Int where 10 <= it <= 60

test "a pager that fails at random gets each link's notices once, and in order" (failing: Percent) {
  scene(() => {
    names: List<Text> = ["leeds", "york", "hull"]
    watcher = Draft { names }.start()
    set_peer("pager", :flaky(failing))
    tasks.each_index(names.size, at => watcher.answer(names[at], "!^"))
    wait(1m)
    set_peer("pager", :ok)
    wait(2m)
    for name in names { expect told(name) == flapped }
  })
}

// ## A pager that asks to be left alone

test "a busy pager is left alone for as long as it asks" {
  scene(() => {
    watcher = Draft { names: ["leeds"] }.start()
    since = checkpoint()
    set_peer_behavior("pager", Behavior {
      response: :status(429),
      headers: [("retry-after", "120")],
    })

    watcher.answer("leeds", "!")
    wait(100s)
    expect since.outgoing_calls("POST").size == 1
    wait(20s)
    expect since.outgoing_calls("POST").size == 2
  })
}

test "a pager that asks for a day's peace is tried again after 10 minutes" {
  scene(() => {
    watcher = Draft { names: ["leeds"] }.start()
    set_peer_behavior("pager", Behavior {
      response: :status(503),
      headers: [("retry-after", "86400")],
    })

    watcher.answer("leeds", "!")  // The first try is 1 s into this.
    set_peer("pager", :ok)
    wait(10m - 10s)
    expect told("leeds") == "up first_probe"
    wait(2s)
    expect told("leeds") == "up first_probe, down switched"
  })
}

test "a reload doesn't hurry a pager that asked to be left alone" {
  scene(() => {
    watcher = quick.start()
    since = checkpoint()
    set_peer_behavior("pager", Behavior {
      response: :status(429),
      headers: [("retry-after", "120")],
    })

    watcher.answer("leeds", "!")
    Draft { ..quick, timeout: 600ms }.reload(watcher)
    wait(1m)
    expect since.outgoing_calls("POST").size == 1
  })
}

// ## A backlog of notices

// What holds back each link's first notice, until one moment.
type Holdup = retry_after | slow_sites | shared_window

type BacklogSize = Int where 1 <= it <= 40

// Starts a watcher whose links' first notices all fall due 5 s from now.
fn start_backlog(names: List<Text>, holdup: Holdup) -> Watcher {
  due = Clock.now() + 5s
  var draft = Draft { names, interval: 4s, timeout: 10s }
  draft.write()
  match holdup {
    :retry_after => set_peer_behavior("pager", Behavior {
      response: :status(503),
      headers: [("retry-after", time.format_http(due))],
    })
    :slow_sites => for at, name in names { set_peer(name, :slow(5s - 4s / names.size * at)) }
    :shared_window => draft.windows = names.map(name => window(0s, 5s, name))
  }

  watcher = draft.start()
  wait(due - 500ms - Clock.now())
  set_peer("pager", :ok)
  watcher
}

test "however notices fall due together, an https pager gets them all, and never in a crowd" (
  link_count: BacklogSize,
  holdup: Holdup,
) {
  scene(pager: :https, () => {
    since = checkpoint()
    names = site_names(link_count)
    _ = start_backlog(names, holdup)
    wait(1.6s)
    for name in names { expect told(name).count("up") == 1 }

    // 200 a second make 10 in 50 ms, and the network may bunch them a little.
    posts = post_times(since)
    for first in posts { expect posts.count(at => first <= at < first + 40) <= 10 }
  })
}

test "a stop's last try doesn't wait for slots" {
  scene(pager: :https, () => {
    watcher = start_backlog(site_names(40), :retry_after)
    watcher.signal(:term)
    expect watcher.wait_for_exit(100ms) == 0 and Peers.notices.size == 40
  })
}

test "posts that hang hold up no other link's notice" {
  scene(pager: :https, () => {
    set_peer("pager", :stall)
    watcher = Draft { ..quick, names: site_names(40) }.start()
    wait(200ms)
    set_peer("pager", :ok)
    Draft { ..quick, names: site_names(41) }.reload(watcher)
    wait(50ms)
    expect Peers.notices.map(notice => notice.link) == ["site40"]
  })
}
