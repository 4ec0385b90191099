// Flap damping: each switch adds to a penalty that decays, and two thresholds decide from it
// whether a link is suppressed.
import ./period { Period }

pub type Points = Int where it > 0, "must be more than 0"

pub data Policy {
  penalty: Points,  // what each switch adds
  half_life: Period,
  suppress_above: Points,
  resume_below: Points,
}

// The penalty is stored as it stood at the last switch or change of half-life. It isn't decayed at
// each probe or reload, so rounding doesn't build up and the result doesn't depend on how often.
pub type Damper {
  pub readonly last_penalty: F64 = 0.0,
  pub readonly as_of: MonotonicTime = MonotonicTime.distant_past(),
  pub readonly is_suppressed: Bool = false,
}

pub fn Damper.new() -> Damper { Damper {} }

pub fn Damper.penalty(self, policy: Policy, now: MonotonicTime) -> F64 {
  half_lives = (now - @as_of).float_seconds() / policy.half_life.float_seconds()
  @last_penalty * F64(0.5).pow(half_lives)
}

// Lifts the suppression if the penalty has decayed far enough.
pub fn Damper.cool(edit self, policy: Policy, now: MonotonicTime) {
  claim @is_suppressed
    == (old @is_suppressed and not (@penalty(policy, now) < F64(policy.resume_below)))
  claim identical(self, Damper { ..old self, is_suppressed: @is_suppressed })

  if @penalty(policy, now) < F64(policy.resume_below) { @is_suppressed = false }
}

// Adds the penalty for one switch.
pub fn Damper.penalize(edit self, policy: Policy, now: MonotonicTime) {
  claim identical(@last_penalty, (old self).penalty(policy, now) + F64(policy.penalty))
  claim @as_of == now
  claim @is_suppressed == (old @is_suppressed or @last_penalty > F64(policy.suppress_above))

  @last_penalty = @penalty(policy, now) + F64(policy.penalty)
  @as_of = now
  if @last_penalty > F64(policy.suppress_above) { @is_suppressed = true }
}

// The penalty decays by the old half-life up to `now`, and by the new one afterward.
pub fn Damper.reload(edit self, before: Policy, after: Policy, now: MonotonicTime) {
  claim @is_suppressed == old @is_suppressed
  claim if after.half_life == before.half_life {
    identical(self, old self)
  } else {
    @as_of == now and identical(@last_penalty, (old self).penalty(before, now))
  }

  if after.half_life == before.half_life { return }
  @last_penalty = @penalty(before, now)
  @as_of = now
}
