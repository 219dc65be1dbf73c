// The engine's clock. Filters run on every sample, and levels and gains are worked out once in a
// step. Steps are counted from the first sample, so a block's edges don't move them.

import ./bands { SampleRate, scaled, to_fixed_point }
import ./decibels { Share, share_bits, whole_share }

pub const step_bits = 3
pub const step_samples = 1 << step_bits

// The most steps that are processed together. This changes the speed, and nothing that is heard.
pub const run_steps = 8
pub const run_samples = run_steps * step_samples

// The share of the way to its goal that a value with this time constant covers in a step.
pub fn share_per_step(time_constant: Duration, rate: SampleRate) -> Share {
  claim result == share_for(time_constant, rate)

  if time_constant == 0s { return whole_share }
  steps = time_constant.float_seconds() * F64(rate) / F64(step_samples)
  to_fixed_point(-(-1.0 / steps).expm1(), share_bits)
}

pub spec fn share_for(time: Duration, rate: SampleRate) -> Int {
  opaque
  steps = time.float_seconds() * F64(rate) / F64(step_samples)
  if time == 0s { whole_share } else { scaled(-(-1.0 / steps).expm1(), share_bits) }
}

// The fewest steps that last at least this long.
pub fn steps_in(time: Duration, rate: SampleRate) -> Int {
  (time.micros() * rate).ceil_div(step_samples * 1_000_000)
}
