import net
import tls

test "only a 2xx is up" {
  expect state_of(:response(web.Response { status: each(200, 204) })) == :up
  expect state_of(:response(web.Response { status: each(302, 404, 503) })) == :down
  expect state_of(:timed_out) == :down
}

test "a connection that's refused, lost or can't be trusted is down" {
  expect state_of(:not_sent(:refused(each(net.NotConnected.all)))) == :down
  expect state_of(:not_sent(:untrusted(each(tls.CertificateError.all)))) == :down
  expect state_of(:not_sent(each(:timed_out, :peer_closed, :tls_mismatch))) == :down
  expect state_of(:lost(each(:no_response, :bad_headers))) == :down
}

test "running out of sockets here doesn't take a link down" {
  expect state_of(:not_sent(:too_many)) is none
}
