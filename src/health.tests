test "only a 2xx is up" {
  expect state_of(:response(web.Response { status: each(200, 204) })) == :up
  expect state_of(:response(web.Response { status: each(302, 404, 503) })) == :down
  expect state_of(:timed_out) == :down
}

test "running out of sockets here doesn't take a link down" {
  expect state_of(:not_sent(:too_many)) is none
}
