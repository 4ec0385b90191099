const policy = Policy { penalty: 1000, half_life: 10m, suppress_above: 2000, resume_below: 750 }

fn after_switches(count: Int, now: MonotonicTime) -> Damper {
  var damper = Damper.new()
  for _ in 0..count { damper.penalize(policy, now) }
  damper
}

test "the penalty halves in each half-life, and decays smoothly in between" {
  start = Clock.monotonic()
  damper = after_switches(1, start)
  expect damper.penalty(policy, start) == 1000.0
  expect damper.penalty(policy, start + 5m).to_fixed(3) == "707.107"
  expect damper.penalty(policy, start + 10m) == 500.0
  expect damper.penalty(policy, start + 30m) == 125.0
  expect damper.penalty(policy, MonotonicTime.distant_future()) == 0.0
}

test "a switch adds to what is left of the penalty" {
  start = Clock.monotonic()
  var damper = after_switches(1, start)
  damper.penalize(policy, start + 10m)
  expect damper.penalty(policy, start + 20m) == 750.0
}

test "a penalty starts at nothing, and has no ceiling" {
  start = Clock.monotonic()
  expect Damper.new().penalty(policy, MonotonicTime.distant_past()) == 0.0
  expect after_switches(1000, start).penalty(policy, start + 10m) == 500_000.0
}

test "a penalty that only equals the upper threshold doesn't suppress" {
  expect not after_switches(2, Clock.monotonic()).is_suppressed
  expect after_switches(3, Clock.monotonic()).is_suppressed
}

test "suppression lasts until the penalty is below the lower threshold" {
  start = Clock.monotonic()
  var damper = after_switches(3, start)
  damper.cool(policy, start + 10m)  // 1,500 is between the thresholds.
  expect damper.is_suppressed
  damper.cool(policy, start + 20m)  // 750 equals the lower one.
  expect damper.is_suppressed
  damper.cool(policy, start + 20m + 1ms)
  expect not damper.is_suppressed
}

test "whatever the numbers, a link that holds still is heard from again" (numbers: Policy) {
  start = MonotonicTime.distant_past()
  var damper = Damper.new()
  for _ in 0..3 { damper.penalize(numbers, start) }

  // A half-life of over 500 years leaves too few of them on the clock.
  if numbers.half_life * 66 < MonotonicTime.distant_future() - start {
    damper.cool(numbers, start + numbers.half_life * 66)
    expect not damper.is_suppressed
  }
}

test "a penalty decays by the old half-life up to a reload, and by the new one afterward" {
  start = Clock.monotonic()
  slower = Policy { ..policy, half_life: 1h, penalty: 7 }
  var damper = after_switches(1, start)
  damper.reload(policy, slower, start + 10m)
  expect damper.penalty(slower, start + 10m) == 500.0
  expect damper.penalty(slower, start + 70m) == 250.0
}

test "a reload alone neither begins nor ends suppression" {
  start = Clock.monotonic()
  strict = Policy { ..policy, suppress_above: 200, resume_below: 100 }
  var damper = after_switches(1, start)
  damper.reload(policy, strict, start)
  damper.cool(strict, start)
  expect not damper.is_suppressed
  damper.penalize(strict, start)
  expect damper.is_suppressed

  lax = Policy { ..policy, suppress_above: 9000, resume_below: 8000 }
  damper.reload(strict, lax, start)
  expect damper.is_suppressed
  damper.cool(lax, start)
  expect not damper.is_suppressed
}
