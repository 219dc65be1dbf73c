// Why the sum of the bands never wraps.

import ../bands { Row, band_count }
import ../decibels { largest_gain }
import ../filters { band_is_exact }
import ../headroom { band_pass_limit }
import ../mixer { Mixer }
import ../state { Lanes, sample_ramps }
import ../steps { step_samples }
import ./arithmetic { product_is_within }

pub proof fn mix_is_exact(lanes: Lanes, sample: i16) {
  require lanes.bank.always_fits(), lanes.is_on_course()

  spec mixer = lanes.mixer.ramped()
  spec signal = lanes.bank.next(sample).1

  claim lanes.mix(sample) == mixer.sum_of(signal, band_count) >> 19
  claim lanes.mix(sample).abs() <= 1 << 44

  prove every k in 0..band_count { Int(signal[k]).abs() <= band_pass_limit } by {
    band_is_exact(lanes.bank, sample, k)
  }

  sum_is_bounded(mixer, signal, band_count)
}

proof fn sum_is_bounded(mixer: Mixer, signal: Row, count: Int) {
  require 0 <= count <= band_count
  require every k in 0..band_count { Int(signal[k]).abs() <= band_pass_limit }
  require every k in 0..band_count { 0 <= mixer.gains[k] <= largest_gain * step_samples }
  claim mixer.sum_of(signal, count).abs() <= count * band_pass_limit * largest_gain * step_samples

  if count > 0 { sum_is_bounded(mixer, signal, count - 1) }
}
