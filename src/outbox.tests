import ./link { State }

fn hour(n: Int) -> List<Window> {
  [Window { start: Moment.epoch() + 1h * n, end: Moment.epoch() + 1h * (n + 1) }]
}

fn site(name: Str, windows: List<Window> = []) -> Site {
  Site { name, health_url: "http://site.example/health", windows }
}

fn about(name: Str, state: State) -> Notice { Notice.new(name, state, :switched, Clock.now()) }

test "an outbox asks for one sender, and for another only once it has been empty" {
  var mailroom = Mailroom.new([site("leeds")])
  (down, up) = (about("leeds", :down), about("leeds", :up))
  mailroom.add(down)
  mailroom.add(up)
  expect mailroom.next_to_start() == down
  expect mailroom.next_to_start() is none
  expect mailroom.advance("leeds") == up
  expect mailroom.advance("leeds") is none

  mailroom.add(down)
  expect mailroom.next_to_start() == down
}

test "a removed link's notices keep its windows, until its name comes back" {
  var mailroom = Mailroom.new([site("leeds", hour(1)), site("york", hour(2))])
  (down, up) = (about("leeds", :down), about("leeds", :up))
  mailroom.add(down)
  for _ in 0..2 { mailroom.reload([site("york", hour(3))]) }
  expect mailroom.windows("leeds") == hour(1) and mailroom.windows("york") == hour(3)
  expect mailroom.backlogs() == [[], [down]]
  expect mailroom.count_removed([site("hull")]) == 1
    and mailroom.count_removed([site("leeds")]) == 0

  mailroom.reload([site("leeds", hour(4))])
  mailroom.add(up)
  expect mailroom.windows("leeds") == hour(4)
  expect mailroom.backlogs() == [[down, up]]
  expect mailroom.next_to_start() == down
  expect mailroom.next_to_start() is none
}
