// Plays the test tone to the filters and the follower, and works out one band's gain with no noise
// reduction. No later stage affects it, so this is the gain that it would have in a compressor.

import ./bands { Band, Row, SampleRate, band_count }
import ./decibels { gain_of }
import ./filters { FilterBank }
import ./follower { Follower, FullScaleDb }
import ./steps { step_samples }
import ./tone { Tone, batch_samples }
import ./tuning { Tuning }

const batch_steps = batch_samples / step_samples

pub type Probe {
  band: Band,
  tuning: Tuning,
  tone: Tone,
  bank: FilterBank,
  follower: Follower,

  // The tone's next sample.
  position: Int = 0,
}

pub fn Probe.new(
  band: Band,
  rate: SampleRate,
  full_scale_db: FullScaleDb,
  take tuning: Tuning,
  take tone: Tone,
) -> Probe {
  Probe { band, tuning, tone, bank: FilterBank(rate), follower: Follower(rate, full_scale_db) }
}

// A copy whose tone stays at the level of its last sample.
pub fn Probe.held(self) -> Probe { Probe { ..self, tone: @tone.held_at(@position - 1) } }

// Plays one step for each of `gains`, and sets it to the linear gain of that step's last sample.
pub fn Probe.play(edit self, edit gains: [i32]) {
  var batch = [i16(0); batch_samples], signals = [i32(0); batch_samples * band_count]
  var peaks: [Row; batch_steps] = [[0; band_count]; batch_steps]
  for start in 0..gains.size by batch_steps {
    count = min(batch_steps, gains.size - start)
    @tone.fill(@position, edit batch)
    @bank.split_steps(batch[..count * step_samples], edit signals, edit peaks[..count])
    @follow(peaks[..count], edit gains[start..start + count])
    @position += count * step_samples
  }
}

simd fn Probe.follow(edit self, peaks: [Row], edit gains: [i32]) {
  require gains.size == peaks.size

  for step, edit gain in gains {
    // A step ramps to the gain for the level that it starts with.
    gain = gain_of(@tuning.gain_at(@band, @follower.levels[@band]))
    @follower.hear(peaks[step])
    @follower.step(@tuning.attack, @tuning.release)
  }
}
