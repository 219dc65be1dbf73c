// Measures how quickly a band's gain reacts, by playing a tone that jumps up and then back down.
// The times include the filters' ringing and the follower's windows, so they differ from the time
// constants that a program sets.

import ./compressor { Settings }
import ./engine/bands { Band, SampleRate, band_center_hz }
import ./engine/decibels { gain_to_db }
import ./engine/noise { ToleranceDb }
import ./engine/probe { Probe }
import ./engine/steps { step_samples, steps_in }
import ./engine/tone { Tone }
import ./engine/tuning { Tuning }
import ./fitting { LevelDb, Profile, Program }

// The defaults are the levels and margins of the hearing aid standard ANSI S3.22.
pub data StepTest {
  quiet_db: LevelDb = 55,
  loud_db: LevelDb = 90,

  // The gain has reacted once it stays this close to where it ends up.
  attack_margin_db: ToleranceDb = 3.0,
  release_margin_db: ToleranceDb = 4.0,
} where quiet_db < loud_db

// A time is 0 if the gain never had more than the margin to go, as with a flat curve.
pub data Reaction { attack: Duration, release: Duration, quiet_gain_db: F64, loud_gain_db: F64 }

// A test tone doesn't fit in 16-bit samples at the settings' full scale.
pub data UnplayableTone { level_db: LevelDb }

UnplayableTone is Shown {
  fn text(self) -> Text {
    "a tone at {@level_db} dB SPL is beyond full scale, or under one bit"
  }
}

// While a test tone held its level, the gain went on moving by more than the margin.
pub data UnsettledGain { level_db: LevelDb }

UnsettledGain is Shown {
  fn text(self) -> Text {
    "the gain for a tone at {@level_db} dB SPL doesn't settle to within the margin"
  }
}

// A level wavers as the samples drift on and off a tone's peaks, which can take longer than a
// stretch of the tone. So a gain has only settled if it stays within the margin for this long too.
const hold_time = 500ms

// The band's noise reduction is off for the test, since it would take the tone for a hum.
pub fn measure_reaction(
  settings: Settings,
  profile: Profile,
  program: Program,
  band: Band,
  step_test: StepTest = StepTest {},
) -> Reaction fails UnplayableTone | UnsettledGain {
  for level_db in [step_test.quiet_db, step_test.loud_db] {
    if not (1.0 <= settings.peak_of(F64(level_db)) <= 32768.0) { fail UnplayableTone { level_db } }
  }

  // Twelve time constants leave under a thousandth of a decibel, and the filters ring for less
  // than the extra time.
  rate = settings.sample_rate
  steps = steps_in(max(program.bands[band].attack, program.bands[band].release) * 12 + 100ms, rate)
  tone = Tone(
    band_center_hz(band) / F64(rate),
    settings.peak_of(F64(step_test.quiet_db)),
    settings.peak_of(F64(step_test.loud_db)),
    steps * step_samples,
  )

  var probe = Probe(band, rate, settings.full_scale_db, Tuning(program, profile, rate), tone)
  var gains = List.filled(steps, i32(0))

  // The first stretch only lets the band settle.
  probe.play(edit gains)

  attack = time_stretch(edit probe, edit gains, step_test.attack_margin_db, rate)
    else fail UnsettledGain { level_db: step_test.loud_db }
  loud_gain_db = gain_to_db(gains[steps - 1])

  release = time_stretch(edit probe, edit gains, step_test.release_margin_db, rate)
    else fail UnsettledGain { level_db: step_test.quiet_db }
  Reaction { attack, release, quiet_gain_db: gain_to_db(gains[steps - 1]), loud_gain_db }
}

// Plays the tone's next stretch, and returns the time until the last gain that is outside the
// margin. Returns none if the gain doesn't settle.
fn time_stretch(
  edit probe: Probe,
  edit gains: [i32],
  margin_db: F64,
  rate: SampleRate,
) -> Duration? {
  probe.play(edit gains)
  settled = gains[gains.size - 1]

  var held = probe.held(), later = List.filled(steps_in(hold_time, rate), i32(0))
  held.play(edit later)
  if last_outside(later, settled, margin_db) is not none { return none }

  step = last_outside(gains, settled, margin_db) else return 0s
  1us * ((step + 1) * step_samples * 1_000_000 / rate)
}

// Finds the last linear gain that is more than the margin from the settled one.
fn last_outside(gains: [i32], settled: i32, margin_db: F64) -> Int? {
  // Most gains are plainly inside it, and need no logarithm.
  ratio = 10.0.pow(margin_db / 20.0) * (1.0 - 1e-9)
  (low, high) = (F64(settled) / ratio, F64(settled) * ratio)
  gains.find_last_where(gain => {
    gain != settled
      and not (low <= F64(gain) <= high)
      and (gain_to_db(gain) - gain_to_db(settled)).abs() > margin_db
  })
}
