// Everything that runs in the lanes, from splitting the sound to adding its bands up again.

import ./bands { Band, Row, band_count }
import ./decibels { gain_bits, gain_of, to_db }
import ./filters { FilterBank, signal_bits }
import ./follower { Follower }
import ./glide { Glide }
import ./limiter { Mix, mix_bits }
import ./noise { NoiseReducer }
import ./steps { step_bits }
import ./tuning { Tuning }

// A gain moves to its next value in a straight line over one step, which takes this many bits.
const ramp_bits = gain_bits + step_bits

pub type Amplifier {
  bank: FilterBank,
  follower: Follower,
  noise: NoiseReducer,
  pub glide: Glide,

  // The linear gains of the last sample, and what each sample of this step adds to them.
  gains: Row,
  slopes: Row = [0; band_count],
}

// What one band is doing at one moment. Levels are in dB SPL.
pub data BandReading {
  level_db: F64,

  // The gain that the last sample really got, after any noise cut and before the limiter. It is
  // minus infinity if the band was muted, as it is below -84 dB.
  gain_db: F64,

  noise_estimate_db: F64,
  is_noise: Bool,
  noise_cut_db: F64,
}

// It starts as if it had heard silence.
pub fn Amplifier.new(
  take bank: FilterBank,
  take follower: Follower,
  take noise: NoiseReducer,
  tuning: Tuning,
) -> Amplifier {
  var gains = [i32(0); band_count]
  for k, db in tuning.gains_at(follower.levels) { gains[k] = gain_of(db) << step_bits }
  Amplifier { bank, follower, noise, glide: Glide(tuning), gains }
}

pub inline fn Amplifier.amplify(edit self, sample: i16) -> Mix {
  signal = @bank.split(sample)
  @follower.hear(signal)
  for k in 0..band_count { @gains[k] +%= @slopes[k] }

  // The filters' tests bound the bands tightly enough for this sum to fit at the highest gain.
  var sum = 0
  for k in 0..band_count { sum +%= Int(signal[k]) * @gains[k] }
  sum >> (signal_bits + ramp_bits - mix_bits)
}

// Ends a step, and aims each gain at what its band now needs.
pub inline fn Amplifier.step(edit self) {
  @glide.step()
  @follower.step(@glide.attack(), @glide.release())
  @noise.step(@follower.averages, @glide.noise_cuts())
  gains_db = @glide.gains_at(@follower.levels)
  for k in 0..band_count {
    @slopes[k] = gain_of(gains_db[k] -% @noise.cuts[k]) -% (@gains[k] >> step_bits)
  }
}

pub fn Amplifier.reading(self, band: Band) -> BandReading {
  BandReading {
    level_db: to_db(@follower.levels[band]),
    gain_db: 20.0 * F64(@gains[band]).ldexp(-ramp_bits).log10(),
    noise_estimate_db: to_db(@noise.estimates[band]),
    is_noise: @noise.is_noise(band),
    noise_cut_db: to_db(@noise.cuts[band]),
  }
}
