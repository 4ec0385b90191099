import tasks

// Returns how long it takes until this many tries, which all fall due at once, have had a slot.
fn time_for(count: Size, is_first_try: Bool = true) -> Duration {
  start = Clock.monotonic()
  tasks.each_index(count, _ => wait_for_slot(is_first_try))
  Clock.monotonic() - start
}

test "a lone notice doesn't wait" {
  with Slots = steady(each(true, false)) { expect time_for(1, each(true, false)) < 1ms }
}

test "a backlog goes at 200 a second, or 1,000 by plain http" {
  (is_https, count) = each((true, 200), (false, 1000))
  with Slots = steady(is_https) { expect 950ms < time_for(count, each(true, false)) < 1050ms }
}

test "a first try doesn't queue behind retries" {
  with Slots = steady(is_https: true) {
    (_, waited) = tasks.all(
      () => time_for(400, is_first_try: false),
      () => {
        _ = tasks.sleep(110ms)
        time_for(1)
      },
    )

    expect waited <= 25ms
  }
}
