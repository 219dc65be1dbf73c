// Measures how quickly a band's gain reacts, by playing a tone that jumps up and then back down.
// The times include the filters' ringing and the follower's windows, so they differ from the time
// constants that a program sets.

import ./compressor { Compressor, Settings }
import ./engine/bands { Band, band_center_hz }
import ./engine/noise { ToleranceDb }
import ./engine/steps { step_samples, steps_in }
import ./engine/tone { Tone, batch_samples }
import ./fitting { LevelDb, Profile, Program }

// The defaults are the levels and margins of the hearing aid standard ANSI S3.22.
pub data StepTest {
  quiet_db: LevelDb = 55,
  loud_db: LevelDb = 90,

  // The gain has reacted once it stays this close to where it ends up.
  attack_margin_db: ToleranceDb = 3.0,
  release_margin_db: ToleranceDb = 4.0,
} where quiet_db < loud_db

// A time is 0 if the gain never had more than the margin to go, as with a flat curve.
pub data Reaction { attack: Duration, release: Duration, quiet_gain_db: F64, loud_gain_db: F64 }

// A test tone doesn't fit in 16-bit samples at the settings' full scale.
pub data UnplayableTone { level_db: LevelDb }

UnplayableTone is Shown {
  fn text(self) -> Text {
    "a tone at {@level_db} dB SPL is beyond full scale, or under one bit"
  }
}

// The band's noise reduction is off for the test, since it would take the tone for a hum.
pub fn measure_reaction(
  settings: Settings,
  profile: Profile,
  program: Program,
  band: Band,
  step_test: StepTest = StepTest {},
) -> Reaction fails UnplayableTone {
  for level_db in [step_test.quiet_db, step_test.loud_db] {
    if not (1.0 <= settings.peak_of(F64(level_db)) <= 32768.0) { fail UnplayableTone { level_db } }
  }

  var tested = copy program
  tested.bands[band].noise_cut_db = 0.0
  var compressor = Compressor(settings, profile, tested)

  // Twelve time constants leave under a thousandth of a decibel, and the filters ring for less
  // than the extra time.
  length = max(tested.bands[band].attack, tested.bands[band].release) * 12 + 100ms
  steps = steps_in(length, settings.sample_rate)
  tone = Tone(
    band_center_hz(band) / F64(settings.sample_rate),
    settings.peak_of(F64(step_test.quiet_db)),
    settings.peak_of(F64(step_test.loud_db)),
    steps * step_samples,
  )

  _ = play_tone(edit compressor, band, tone, steps)
  loud = play_tone(edit compressor, band, tone, steps)
  quiet = play_tone(edit compressor, band, tone, steps)
  Reaction {
    attack: settling_time(loud, step_test.attack_margin_db, settings),
    release: settling_time(quiet, step_test.release_margin_db, settings),
    quiet_gain_db: quiet[steps - 1],
    loud_gain_db: loud[steps - 1],
  }
}

// Plays the tone's next stretch, and returns the band's gain in dB after each step.
fn play_tone(edit compressor: Compressor, band: Band, tone: Tone, steps: Int) -> List<F64> {
  var gains = List<F64>(), batch = [i16(0); batch_samples], output = [i16(0); step_samples]
  for step in 0..steps {
    at = step * step_samples % batch_samples
    if at == 0 { tone.fill(compressor.position, edit batch) }
    compressor.process_into(batch[at..at + step_samples], edit output)
    gains.push(compressor.band_reading(band).gain_db)
  }

  gains
}

// The time until the last gain that is outside the margin.
fn settling_time(gains: [F64], margin_db: F64, settings: Settings) -> Duration {
  settled = gains[gains.size - 1]
  last = gains.find_last_where(gain => (gain - settled).abs() > margin_db) else return 0s
  1us * ((last + 1) * step_samples * 1_000_000 / settings.sample_rate)
}
