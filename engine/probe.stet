// Plays the test tone to one band, with no noise reduction. A band's gain doesn't depend on the
// other bands or on the limiter, so this is the gain that it would have in a whole compressor.

import ./bands { Band, SampleRate }
import ./decibels { Level, gain_of }
import ./filters { BandFilter, FilterBank, band_filter_delay }
import ./follower { Calibration, Follower, FullScaleDb, envelope_of, follow }
import ./steps { step_samples }
import ./tone { Tone, batch_samples }
import ./tuning { Tuning }

const batch_steps = batch_samples / step_samples

pub type Probe {
  band: Band,
  tuning: Tuning,
  tone: Tone,
  filter: BandFilter,

  // The tone's next sample. It runs ahead, to make up for the filter's delay.
  position: Int = band_filter_delay,

  // These are one lane of a Follower.
  window_steps: i32,
  calibration: Calibration,
  steps_done: i32 = 0,
  this_window: i32 = 0,
  last_window: i32 = 0,
  level: Level = 0,
}

pub fn Probe.new(
  band: Band,
  rate: SampleRate,
  full_scale_db: FullScaleDb,
  take tuning: Tuning,
  take tone: Tone,
) -> Probe {
  var filter = FilterBank(rate).band_filter(band)
  for position in 0..band_filter_delay { _ = filter.filter(tone.sample_at(position)) }
  follower = Follower(rate, full_scale_db)
  window_steps = follower.window_steps[band]
  Probe { band, tuning, tone, filter, window_steps, calibration: follower.calibration }
}

// A copy whose tone stays at its present level.
pub fn Probe.held(self) -> Probe { Probe { ..self, tone: @tone.held_at(@position) } }

// Plays one step for each of `gains`, and sets it to the linear gain of that step's last sample.
pub fn Probe.play(edit self, edit gains: [i32]) {
  var batch = [i16(0); batch_samples]
  for start in 0..gains.size by batch_steps {
    end = min(start + batch_steps, gains.size)
    @tone.fill(@position, edit batch)
    @play_batch(batch, edit gains[start..end])
    @position += (end - start) * step_samples
  }
}

simd fn Probe.play_batch(edit self, batch: [i16; batch_samples], edit gains: [i32]) {
  require gains.size <= batch_steps

  for step, edit gain in gains {
    // A step ramps to the gain for the level that it starts with.
    gain = gain_of(@tuning.gain_at(@band, @level))

    var peak = @this_window
    for at in 0..step_samples {
      peak = max(peak, i32.wrap(@filter.filter(batch[step * step_samples + at]).abs()))
    }

    envelope = envelope_of(max(peak, @last_window), @calibration)
    @level = follow(@level, envelope, @tuning.attack[@band], @tuning.release[@band])

    done = @steps_done + 1
    is_full = done == @window_steps
    @last_window = if is_full { peak } else { @last_window }
    @this_window = if is_full { 0 } else { peak }
    @steps_done = if is_full { 0 } else { done }
  }
}
