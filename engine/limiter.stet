// The last stage, which holds the summed bands under the ceiling.
//
// It follows the sound's peak with no delay, and scales the sound by ceiling / peak while that is
// less than 1. So a loud sound gets quieter and keeps its shape, where clipping would flatten it.

import cpu/simd512
import ./bands { SampleRate, scaled, to_fixed_point }

// The largest magnitude that an output sample may have.
pub type Ceiling = Int where 1 <= it <= 32767

// The limiter's input has this many bits below the output's last.
pub const mix_bits = 8

pub const decay_bits = 18

const largest_mix = 1 << 44

pub type Mix = Int where -largest_mix <= it <= largest_mix

type Peak = Int where 0 <= it <= largest_mix
type Decay = Int where 0 <= it <= 1 << decay_bits

// The peak's time constant. A shorter one would distort low notes, and a longer one would hide how
// fast the bands' own gains recover.
const release_seconds = 0.02

pub type Limiter {
  pub readonly ceiling: Ceiling,
  pub readonly decay: Decay,
  pub readonly peak: Peak = 0,
}

pub fn Limiter.new(ceiling: Ceiling, rate: SampleRate) -> Limiter {
  claim result.ceiling == ceiling and result.is_new(rate)

  decay = (-1.0 / (release_seconds * F64(rate))).exp()
  Limiter { ceiling, decay: to_fixed_point(decay, decay_bits) }
}

pub spec fn Limiter.is_new(self, rate: SampleRate) -> Bool {
  @peak == 0 and @decay == decay_at(rate)
}

pub spec fn decay_at(rate: SampleRate) -> Int {
  scaled((-1.0 / (release_seconds * F64(rate))).exp(), decay_bits)
}

pub inline fn Limiter.limit(edit self, mix: Mix) -> i16 {
  claim -@ceiling <= result <= @ceiling
  claim @ceiling == old @ceiling

  // Unless this sample or a recent peak is too loud, the sample is only rounded.
  claim if max(mix.abs(), old @peak) <= @ceiling * 256 { (result * 256 - mix).abs() <= 128 }

  @peak = max(mix.abs(), (@peak * @decay) >> decay_bits)
  if @peak <= @ceiling << mix_bits { return i16((mix + (1 << (mix_bits - 1))) >> mix_bits) }
  i16(mix * @ceiling / @peak)
}

// A peak that is under the ceiling has no effect, now or later, so two limiters that differ only in
// that are the same to a listener. This gives them one form.
pub spec fn Limiter.normalized(self) -> Limiter {
  if @peak <= @ceiling << mix_bits { Limiter { ..self, peak: 0 } } else { self }
}

// What `limit` leaves and returns.
pub spec fn Limiter.next(self, mix: Int) -> (Limiter, i16) {
  opaque
  var limiter = self
  sample = limiter.limit(mix.clamp(-largest_mix, largest_mix))
  (limiter.normalized(), sample)
}

// The limiter after `count` calls of `limit`.
pub spec fn Limiter.after(self, mixes: [Int], count: Int) -> Limiter {
  if 0 < count <= mixes.size { @after(mixes, count - 1).next(mixes[count - 1]).0 } else { self }
}

pub proof fn quiet_peak_is_ignored(limiter: Limiter, mix: Int) {
  claim limiter.normalized().next(mix) == limiter.next(mix)
}

// Gives what `limit` would for each mix.
pub simd fn Limiter.limit_all(edit self, mixes: [Int], edit output: [i16]) {
  require output.size == mixes.size
  claim every sample in output { -@ceiling <= sample <= @ceiling }
  claim @ceiling == old @ceiling

  spec limiter = (old self).normalized()

  claim @normalized() == limiter.after(mixes, mixes.size)
  claim every at in 0..mixes.size { output[at] == limiter.after(mixes, at).next(mixes[at]).1 }

  // Unless one of these samples or a recent peak is too loud, they are only rounded.
  claim if old @peak <= @ceiling * 256 and every mix in mixes { mix.abs() <= @ceiling * 256 } {
    every at in 0..mixes.size { (output[at] * 256 - mixes[at]).abs() <= 128 }
  }

  simd512.enable()

  // A peak that stays under the ceiling needn't be followed.
  threshold = @ceiling << mix_bits
  if @peak <= threshold and mixes.all(mix => -threshold <= mix <= threshold) {
    for at, mix in mixes {
      invariant limiter.after(mixes, at) == limiter

      output[at] = i16((mix + (1 << (mix_bits - 1))) >> mix_bits)
    }
  } else {
    for at, mix in mixes {
      invariant limiter.after(mixes, at) == @normalized()

      proof quiet_peak_is_ignored(self, mix)
      output[at] = @limit(mix)
    }
  }
}

// How far the last sample was turned down.
pub fn Limiter.cut_db(self) -> F64 {
  if @peak <= @ceiling << mix_bits { return 0.0 }
  20.0 * (F64(@peak) / F64(@ceiling << mix_bits)).log10()
}

// The same, as what that sample was multiplied by.
pub fn Limiter.gain(self) -> F64 {
  if @peak <= @ceiling << mix_bits { 1.0 } else { F64(@ceiling << mix_bits) / F64(@peak) }
}
