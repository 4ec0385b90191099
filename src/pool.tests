import sim
import server/scenarios { run_command }

with scenarios

const more = tasks.Notify.new()

shared port Items = Countdown { next }
type Countdown { left: Size }

fn Countdown.next(edit self) -> Int? {
  @left = try Size.of(@left - 1)
  @left
}

// A simulated pool stops at 8,192 tasks. A real one was seen to start 50,000.
test "every item gets a task at once, though none of them ends"
    with Items = Countdown { left: 8000 } {
  _ = tasks.within(1s, () => run(more, () => Items.next(), _ => { _ = tasks.sleep(forever) }))
  expect Items.next() is none
}

fn run_until_panic() -> u8 {
  with Items = Countdown { left: 2 } {
    _ = tasks.within(
      1s,
      () => run(
        more,
        () => Items.next(),
        item => {
          if item == 0 { panic("a bug") }
        },
      ),
    )
  }

  0
}

test "a panic in one task ends the program" {
  sim.allow_panics(1)
  scenarios.run(run_until_panic, autostart: false, () => {
    expect run_command("").exit_code == 101
  })
}
