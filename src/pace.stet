// Spreads the posts out. If thousands began at once, the probes' TLS handshakes would queue behind
// theirs until they timed out, and healthy links would look down. Only a post's start takes a slot,
// so one that hangs holds up no other.
import rate_limit { Limiter, WindowLimit }

pub shared port Slots = Limiter

// Gives 200 slots a second, or 1,000 for plain http, which has no handshakes.
pub fn steady(is_https: Bool) -> Limiter {
  Limiter.new(WindowLimit { n: if is_https { 5 } else { 25 }, per: 25ms }, margin: 0s)
}

// For when there are no probes left to crowd.
pub fn unlimited() -> Limiter {
  Limiter.new(WindowLimit { n: 0x7fff_ffff, per: 1ms }, margin: 0s)
}

// Returns early at a stop. First tries take the Limiter's quicker line, so that news doesn't queue
// behind the retries of posts that keep failing.
pub fn wait_for_slot(is_first_try: Bool) {
  rate_limit.wait_for_turn(Slots, is_follow_up: is_first_try) catch _ {}
}
