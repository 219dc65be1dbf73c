// The test tone for reaction times: a sine that is quiet, then loud, and then quiet again.

import math { tau }

// Samples are made this many at a time.
pub const batch_samples = 256

pub type Batch = [i16; batch_samples]

pub type Tone {
  cycles_per_sample: F64,
  quiet_peak: F64,
  loud_peak: F64,

  // Each of the three stretches has this many samples.
  stretch: Int,

  // Of the angle from a batch's first sample to each of its samples.
  sines: [F64; batch_samples] = [0.0; batch_samples],
  cosines: [F64; batch_samples] = [0.0; batch_samples],
}

pub fn Tone.new(cycles_per_sample: F64, quiet_peak: F64, loud_peak: F64, stretch: Int) -> Tone {
  var tone = Tone { cycles_per_sample, quiet_peak, loud_peak, stretch }
  for at in 0..batch_samples {
    angle = tone.angle_at(at)
    (tone.sines[at], tone.cosines[at]) = (angle.sin(), angle.cos())
  }

  tone
}

// The same sine, but always at the level that it has at this position.
pub fn Tone.held_at(self, position: Int) -> Tone {
  Tone { ..self, quiet_peak: @peak_at(position), loud_peak: @peak_at(position) }
}

fn Tone.angle_at(self, position: Int) -> F64 {
  tau * (@cycles_per_sample * F64(position)).floor_mod(1.0)
}

fn Tone.peak_at(self, position: Int) -> F64 {
  if @stretch <= position < 2 * @stretch { @loud_peak } else { @quiet_peak }
}

pub fn Tone.sample_at(self, position: Int) -> i16 {
  // A full-scale sine's crest is one more than an i16 holds.
  i16((@peak_at(position) * @angle_at(position).sin()).round().to_int_clamped(-32768, 32767))
}

// Makes the samples from `start` on. They are exactly those of `sample_at`.
pub fn Tone.fill(self, start: Int, edit batch: Batch) {
  is_one_stretch = start / @stretch == (start + batch_samples - 1) / @stretch
  if is_one_stretch and @estimate(start, edit batch) { return }
  for at, edit sample in batch { sample = @sample_at(start + at) }
}

// Works out a batch from the sine and cosine of its first angle. Returns false if a sample was so
// close to halfway between two integers that `sample_at` might round it the other way.
simd fn Tone.estimate(self, start: Int, edit batch: Batch) -> Bool {
  (peak, angle) = (@peak_at(start), @angle_at(start))
  (sine, cosine) = (peak * angle.sin(), peak * angle.cos())

  // Three counts of cycles are rounded, each by at most 2^-53 of itself, which moves a sine by tau
  // times that. With the few other roundings, the error is under half of this.
  cycles = @cycles_per_sample * F64(start + batch_samples)
  doubt = peak * (cycles + 2.0).ldexp(-47)

  var worst = [0.0; 16]
  for first in 0..batch_samples by 16 {
    for k in 0..16 {
      value = sine * @cosines[first + k] + cosine * @sines[first + k]
      nearest = value.round_half_even()
      rounding = (value - nearest).abs()
      worst[k] = if rounding > worst[k] { rounding } else { worst[k] }
      batch[first + k] = i16(nearest.to_int_clamped(-32768, 32767))
    }
  }

  worst.all(rounding => rounding <= 0.5 - doubt)
}
