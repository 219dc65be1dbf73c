// Times a long trial, and checks its report against the plain version's for a short one.
// Its argument is how many minutes of 48 kHz audio to process.

import hearing { Hearing, Profile, Report, Settings, Trial }
import random
import ../tests/plain { PlainTrial, balances_agree, bands_agree }

const settings = Settings { sample_rate: 48_000, ceiling: 10_000 }
const profile = Profile.uniform(Hearing { threshold_db: 55, discomfort_db: 100 })

// A scene is 16 frames, and is played over and over.
const scene_seconds = 2
const scene_size = scene_seconds * settings.sample_rate

// A hiss whose peak steps through these values.
fn hiss(peaks: [Int], seed: Int) -> List<i16> {
  var rng = random.new(seed)
  List.filled_by(scene_size, at => {
    peak = peaks[at * peaks.size / scene_size]
    i16(rng.below(2 * peak) - peak)
  })
}

fn matches_plain(speech: [i16], noise: [i16]) -> Bool {
  var trial = Trial(settings, profile, profile.suggested_program())
  var plain = PlainTrial(settings, profile, profile.suggested_program())
  if trial.process(speech, noise).sound != plain.process(speech, noise).sound { return false }
  report = trial.report()
  for k, band in report.bands {
    if not bands_agree(band, plain.band_report(k)) { return false }
  }

  balances_agree(report.input, plain.input_balance())
}

// Whether a figure has stayed where it was after one scene.
fn is_unmoved(first: F64?, last: F64?) -> Bool {
  first is some(a) and last is some(b) and a.is_near(b, 0.001)
}

fn has_no_drift(first: Report, last: Report) -> Bool {
  is_unmoved(first.input.speech_db, last.input.speech_db)
    and is_unmoved(first.output.snr_db, last.output.snr_db)
    and is_unmoved(first.bands[7].output.noise_db, last.bands[7].output.noise_db)
    and is_unmoved(first.bands[7].ratio, last.bands[7].ratio)
}

fn main() -> u8 {
  minutes = match Env.args() {
    [] => 1
    [argument] if argument.to_int() is some(number) and number > 0 => number
    else => {
      Log.line("usage: trial [MINUTES]")
      return 2
    }
  }

  (speech, noise) = (hiss([300, 30_000, 3000, 1, 1000, 10_000], 1), hiss([100], 2))
  if not matches_plain(speech, noise) {
    Log.line("the trial differs from the plain version")
    return 1
  }

  var trial = Trial(settings, profile, profile.suggested_program())
  _ = trial.process(speech, noise)
  trial.restart_report()
  _ = trial.process(speech, noise)
  first = trial.report()

  scenes = minutes * 60 / scene_seconds
  start = Clock.monotonic()
  for _ in 0..scenes { _ = trial.process(speech, noise) }
  played = Clock.monotonic()
  last = trial.report()
  each_ns = (played - start).float_seconds() * 1e9 / F64(scenes * scene_size)
  Console.print(
    "{each_ns.to_fixed(1)} ns a sample, and {Clock.monotonic() - played} for the report"
  )
  if not has_no_drift(first, last) {
    Log.line("the report drifted as the scene was repeated")
    return 1
  }

  0
}
