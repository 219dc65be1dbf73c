// Follows one of the inputs that make up a sum, through its own copy of the filters and the gains
// that the sum got. Nothing here is heard, so it works in floating point.

import ./bands { SampleRate, band_count }
import ./filters { FilterBank, signal_bits }

pub type FloatRow = [F64; band_count]

pub type Shadow { bank: FilterBank }

// One sample of each band, before and after its gain. The unit is a sample's last bit.
pub data BandSignals { filtered: FloatRow, amplified: FloatRow }

pub fn Shadow.new(rate: SampleRate) -> Shadow { Shadow { bank: FilterBank(rate) } }

pub simd fn Shadow.follow(edit self, sample: i16, gains: FloatRow) -> BandSignals {
  signal = @bank.split(sample)
  var filtered = [0.0; band_count], amplified = [0.0; band_count]
  for k in 0..band_count { filtered[k] = F64(signal[k]) / F64(1 << signal_bits) }
  for k in 0..band_count { amplified[k] = filtered[k] * gains[k] }
  BandSignals { filtered, amplified }
}
