// A link that keeps switching is suppressed, until its penalty has decayed.
import server/scenarios { Peers, set_peer, wait }
import ../main { scene }
import ./draft { Draft, quick }
import ./fakes { Services, told }
import ./watcher { flapped, flapping }

with scenarios
with Peers = Services {}

test "a flapping link goes quiet, and its state is sent when that lifts, while another is heard" {
  scene(() => {
    watcher = Draft {}.start()
    watcher.answer("leeds", flapping)
    watcher.answer("york", "!")
    wait(29m)
    expect told("leeds") == flapped
    expect told("york") == "up first_probe, down switched"
    wait(2m)
    expect told("leeds") == "{flapped}, down suppression_lifted"
  })
}

test "the log has each of a flapping link's switches, and both edges of its suppression" {
  scene(() => {
    watcher = Draft { names: ["leeds"] }.start()
    watcher.answer("leeds", flapping + "^")
    wait(1h)
    expect watcher.logged_of("leeds")
      == "is up, is down, is up, is down, is flapping, so its notices are suppressed, "
        + "is up, is no longer suppressed"
  })
}

test "a new half-life applies to what's left of a penalty" {
  scene(() => {
    draft = Draft { ..quick, penalty: 2000, half_life: 10s }
    watcher = draft.start()
    watcher.answer("leeds", "_^")  // The penalty is 3,866 at 2 s, and half of that at the reload.
    wait(9.1s)
    Draft { ..draft, half_life: 20s }.reload(watcher)
    wait(27.9s)
    expect told("leeds") == "up first_probe, down switched"
    wait(200ms)
    expect told("leeds") == "up first_probe, down switched, up suppression_lifted"
  })
}

test "new damping numbers wait for the link's next switch, or its next probe" {
  scene(() => {
    watcher = quick.start()
    watcher.answer("leeds", "!")
    Draft { ..quick, suppress_above: 900, resume_below: 100, penalty: 1 }.reload(watcher)
    wait(3s)
    expect not watcher.stderr().contains("suppressed")
    set_peer("leeds", :ok)
    wait(3s)
    expect told("leeds") == "up first_probe, down switched"

    Draft { ..quick, resume_below: 1100 }.reload(watcher)
    wait(1s)
    expect told("leeds") == "up first_probe, down switched, up suppression_lifted"
  })
}
