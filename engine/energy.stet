// Sums of squares, which a trial's levels are worked out from. A part's square alone can pass 2^64,
// so they are floats.

import ./bands { band_count }
import ./shadow { BandSignals, FloatRow }

// Each band's energy, before and after its gain.
pub data BandEnergy { input: FloatRow = [0.0; band_count], output: FloatRow = [0.0; band_count] }

pub simd fn BandEnergy.add(edit self, signals: BandSignals) {
  for k in 0..band_count { @input[k] += signals.filtered[k] * signals.filtered[k] }
  for k in 0..band_count { @output[k] += signals.amplified[k] * signals.amplified[k] }
}

// The RMS level of this many samples, where `reference` is the mean square at 0 dB. It may be below
// 0, and is minus infinity if there is no energy.
pub fn true_level_db(energy: F64, samples: Int, reference: F64) -> F64 {
  10.0 * (energy / F64(samples) / reference).log10()
}
