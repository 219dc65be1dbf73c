// Gives each band its gain, and adds the bands up again.
//
// The wrapping operators only spare the vector code its guards: see `nothing_wraps` in proved.stet.

import ./bands { Band, Row, band_count, row_at }
import ./decibels { gain_bits }
import ./filters { signal_bits }
import ./limiter { Mix, mix_bits }
import ./steps { step_bits, step_samples }

// A gain moves to its next value in a straight line over one step, which takes this many bits.
const ramp_bits = gain_bits + step_bits

const spare_bits = signal_bits + ramp_bits - mix_bits

pub type Mixer {
  // The linear gains of the last sample, and what each sample of this step adds to them.
  pub readonly gains: Row,
  pub readonly slopes: Row = [0; band_count],
}

pub fn Mixer.new(gains: Row) -> Mixer {
  claim every k in 0..band_count {
    result.gains[k] == gains[k] * step_samples and result.slopes[k] == 0
  }

  var mixer = Mixer { gains }
  for edit gain in mixer.gains { gain <<= step_bits }
  mixer
}

// The gain that the band's last sample got.
pub inline fn Mixer.gain(self, band: Band) -> F64 { F64(@gains[band]) / F64(1 << ramp_bits) }

pub inline fn Mixer.gain_db(self, band: Band) -> F64 { 20.0 * @gain(band).log10() }

// Takes one sample of each band.
pub inline fn Mixer.mix(edit self, signal: Row) -> Mix {
  claim self == (old self).ramped() and result == @mix_of(signal)

  var later = [i32(0); band_count], sum = 0
  for k in 0..band_count { later[k] = signal[k | 1] }
  for part in @ramp(signal, later) { sum +%= part }
  sum >> spare_bits
}

// Ends a step, and aims at the linear gains that the next one should end with.
pub inline fn Mixer.aim(edit self, goals: Row) {
  claim self == (old self).aimed(goals)

  for k in 0..band_count { @slopes[k] = goals[k] -% (@gains[k] >> step_bits) }
}

// The mixer with its gains moved on by a sample.
pub spec fn Mixer.ramped(self) -> Mixer {
  opaque

  claim result.slopes == @slopes
  claim every k in 0..band_count { result.gains[k] == @gains[k] +% @slopes[k] }

  var mixer = self
  for k in 0..band_count { mixer.gains[k] +%= @slopes[k] }
  mixer
}

pub spec fn Mixer.aimed(self, goals: Row) -> Mixer {
  opaque

  claim result.gains == @gains
  claim every k in 0..band_count { result.slopes[k] == goals[k] -% (@gains[k] >> step_bits) }

  var mixer = self
  for k in 0..band_count { mixer.slopes[k] = goals[k] -% (@gains[k] >> step_bits) }
  mixer
}

// The exact sum of the first `count` bands, each with its gain.
pub spec fn Mixer.sum_of(self, signal: Row, count: Int) -> Int {
  if not (0 < count <= band_count) { return 0 }
  @sum_of(signal, count - 1) + Int(signal[count - 1]) * @gains[count - 1]
}

pub spec fn Mixer.mix_of(self, signal: Row) -> Int {
  opaque
  wrapped(@sum_of(signal, band_count)) >> spare_bits
}

spec fn wrapped(sum: Int) -> Int { (sum + (1 << 63)).floor_mod(1 << 64) - (1 << 63) }

// The mixer after `count` calls of `mix`, with a call of `aim` at the end of each step.
pub spec fn Mixer.after(self, goals: [Row], count: Int) -> Mixer {
  if not (0 < count <= goals.size * step_samples) { return self }
  mixer = @after(goals, count - 1).ramped()
  if count % step_samples == 0 { mixer.aimed(goals[count / step_samples - 1]) } else { mixer }
}

// Does the work of `mix` and `aim` for whole steps. `signals` has each sample's bands in turn, and
// at least one more number of any value.
pub simd fn Mixer.mix_steps(edit self, signals: [i32], goals: [Row], edit mixes: [Int]) {
  require mixes.size == goals.size * step_samples, signals.size > mixes.size * band_count

  spec mixer = old self

  claim self == mixer.after(goals, mixes.size)
  claim every at in 0..mixes.size {
    mixes[at] == mixer.after(goals, at).ramped().mix_of(row_at(signals, at))
  }

  for step, goal in goals {
    spec first = step * step_samples

    var parts = [[0; 8]; step_samples]
    for at in 0..step_samples {
      invariant mixer.after(goals, first + at)
        == if at < step_samples { self } else { @aimed(goal) }
      invariant every i in 0..at {
        total(parts[i]) >> spare_bits
          == mixer.after(goals, first + i).ramped().mix_of(row_at(signals, first + i))
      }

      // A row that is loaded one place later has the odd bands in its even lanes, with no shuffle.
      start = (step * step_samples + at) * band_count
      var signal = [i32(0); band_count], later = [i32(0); band_count]
      for k in 0..band_count {
        (signal[k], later[k]) = (signals[start + k], signals[start + k + 1])
      }

      prove signal == row_at(signals, first + at)
      parts[at] = @ramp(signal, later)
    }

    sums = totals(parts)
    for at in 0..step_samples { mixes[step * step_samples + at] = sums[at] >> spare_bits }
    @aim(goal)
  }
}

// Eight numbers that have yet to be added up.
type Parts = [Int; 8]

spec fn total(parts: Parts) -> Int {
  opaque
  wrapped(parts[0] + parts[1] + parts[2] + parts[3] + parts[4] + parts[5] + parts[6] + parts[7])
}

// Moves the gains on by a sample, and applies them. The instruction that gives 64-bit products only
// reads even lanes, so `later` has the odd bands in those.
inline fn Mixer.ramp(edit self, signal: Row, later: Row) -> Parts {
  proved require every k in 0..8 { later[2 * k] == signal[2 * k + 1] }
  claim self == (old self).ramped()
  claim total(result) >> spare_bits == @mix_of(signal)

  for k in 0..band_count { @gains[k] +%= @slopes[k] }
  var parts = [0; 8]
  for k in 0..8 {
    parts[k] = Int(signal[2 * k]) * @gains[2 * k] +% Int(later[2 * k]) * @gains[2 * k + 1]
  }

  parts
}

// Adds up each sample's parts.
inline fn totals(parts: [Parts; step_samples]) -> Parts {
  claim every at in 0..step_samples { result[at] == total(parts[at]) }

  add_pairs(
    add_pairs(add_pairs(parts[0], parts[1]), add_pairs(parts[2], parts[3])),
    add_pairs(add_pairs(parts[4], parts[5]), add_pairs(parts[6], parts[7])),
  )
}

// Adds up neighbors. The first four sums are from `first`, and the others from `second`.
inline fn add_pairs(first: Parts, second: Parts) -> Parts {
  claim every k in 0..4 {
    result[k] == first[2 * k] +% first[2 * k + 1]
      and result[k + 4] == second[2 * k] +% second[2 * k + 1]
  }

  var both = [0; 16], sums = [0; 8]
  for k in 0..8 { (both[k], both[k + 8]) = (first[k], second[k]) }
  for k in 0..8 { sums[k] = both[2 * k] +% both[2 * k + 1] }
  sums
}
