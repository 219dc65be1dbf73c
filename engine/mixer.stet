// Gives each band its gain, and adds the bands up again.
//
// The filters' tests bound the bands tightly enough for the sums to fit at the highest gain.

import ./bands { Band, Row, band_count }
import ./decibels { gain_bits }
import ./filters { signal_bits }
import ./limiter { Mix, mix_bits }
import ./steps { step_bits, step_samples }

// A gain moves to its next value in a straight line over one step, which takes this many bits.
const ramp_bits = gain_bits + step_bits

const spare_bits = signal_bits + ramp_bits - mix_bits

pub type Mixer {
  // The linear gains of the last sample, and what each sample of this step adds to them.
  gains: Row,
  slopes: Row = [0; band_count],
}

pub fn Mixer.new(gains: Row) -> Mixer {
  var mixer = Mixer { gains }
  for edit gain in mixer.gains { gain <<= step_bits }
  mixer
}

// The gain that the band's last sample got.
pub inline fn Mixer.gain_db(self, band: Band) -> F64 {
  20.0 * (F64(@gains[band]) / F64(1 << ramp_bits)).log10()
}

// Takes one sample of each band.
pub inline fn Mixer.mix(edit self, signal: Row) -> Mix {
  var later = [i32(0); band_count], sum = 0
  for k in 0..band_count { later[k] = signal[k | 1] }
  for part in @ramp(signal, later) { sum +%= part }
  sum >> spare_bits
}

// Ends a step, and aims at the linear gains that the next one should end with.
pub inline fn Mixer.aim(edit self, goals: Row) {
  for k in 0..band_count { @slopes[k] = goals[k] -% (@gains[k] >> step_bits) }
}

// Does the work of `mix` and `aim` for whole steps. `signals` has each sample's bands in turn, and
// at least one more number of any value.
pub simd fn Mixer.mix_steps(edit self, signals: [i32], goals: [Row], edit mixes: [Int]) {
  require mixes.size == goals.size * step_samples, signals.size > mixes.size * band_count

  for step, goal in goals {
    var parts = [[0; 8]; step_samples]
    for at in 0..step_samples {
      // A row that is loaded one place later has the odd bands in its even lanes, with no shuffle.
      start = (step * step_samples + at) * band_count
      var signal = [i32(0); band_count], later = [i32(0); band_count]
      for k in 0..band_count {
        (signal[k], later[k]) = (signals[start + k], signals[start + k + 1])
      }

      parts[at] = @ramp(signal, later)
    }

    sums = add_pairs(
      add_pairs(add_pairs(parts[0], parts[1]), add_pairs(parts[2], parts[3])),
      add_pairs(add_pairs(parts[4], parts[5]), add_pairs(parts[6], parts[7])),
    )

    for at in 0..step_samples { mixes[step * step_samples + at] = sums[at] >> spare_bits }
    @aim(goal)
  }
}

// Eight numbers that have yet to be added up.
type Parts = [Int; 8]

// Moves the gains on by a sample, and applies them. The instruction that gives 64-bit products only
// reads even lanes, so `later` has the odd bands in those.
inline fn Mixer.ramp(edit self, signal: Row, later: Row) -> Parts {
  for k in 0..band_count { @gains[k] +%= @slopes[k] }
  var parts = [0; 8]
  for k in 0..8 {
    parts[k] = Int(signal[2 * k]) * @gains[2 * k] +% Int(later[2 * k]) * @gains[2 * k + 1]
  }

  parts
}

// Adds up neighbors. The first four sums are from `first`, and the others from `second`.
inline fn add_pairs(first: Parts, second: Parts) -> Parts {
  var both = [0; 16], sums = [0; 8]
  for k in 0..8 { (both[k], both[k + 8]) = (first[k], second[k]) }
  for k in 0..8 { sums[k] = both[2 * k] +% both[2 * k + 1] }
  sums
}
