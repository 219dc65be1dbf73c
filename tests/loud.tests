// Loud sounds under strong compression, where one band's leak can cancel another's.

import hearing { Compressor, Hearing, Profile, Program, SampleRate }
import math { tau }
import ./helpers { added, compressing, level_db, linear, tolerant, tone, wide_open, with_cut }

fn bearing(discomfort_db: Int) -> Profile {
  Profile.uniform(Hearing { threshold_db: 0, discomfort_db })
}

// Plays a tone for a second, and returns the level of the last half.
fn settled_db(
  profile: Profile,
  program: Program,
  hz: F64,
  input_db: F64,
  rate: SampleRate = 16_000,
) -> F64 {
  var compressor = Compressor(wide_open(rate), profile, program)
  level_db(compressor.process(tone(hz, input_db, 1s, rate))[rate / 2..])
}

test "a tone at a band's edge follows a severe loss's curve, however loud it is" {
  listener = Profile.uniform(Hearing { threshold_db: 70, discomfort_db: 90 })
  program = with_cut(listener.suggested_program(), 0.0)
  (input_db, asked_db) = each((40.0, 78.0), (60.0, 82.0), (80.0, 86.0), (90.0, 88.0), (100.0, 90.0))
  output_db = settled_db(listener, program, 912.0, input_db, each(16_000, 48_000))
  expect asked_db - 4.0 <= output_db <= asked_db + 7.0
}

test "nor does it drop out where discomfort caps the curve" {
  expect 86.0 <= settled_db(bearing(90), linear(40.0), 914.0, 90.0) <= 97.0
  expect 76.0 <= settled_db(bearing(80), compressing(), 548.0, 100.0) <= 87.0
}

// The level of one frequency in half a second of sound at 16 kHz.
fn level_at(sound: [i16], hz: F64) -> F64 {
  var real = 0.0, imaginary = 0.0
  for at, sample in sound {
    real += F64(sample) * (tau * hz * F64(at) / 16_000.0).cos()
    imaginary += F64(sample) * (tau * hz * F64(at) / 16_000.0).sin()
  }

  110.0 + 20.0 * (2.0 * real.hypot(imaginary) / F64(sound.size) / 32768.0).log10()
}

test "a quiet tone beside a loud one is still lifted" {
  (loud_hz, loud_db, quiet_hz, band) = each((320.0, 90.0, 3864.0, 12), (1544.0, 70.0, 2694.0, 10))
  var compressor = Compressor(wide_open(16_000), tolerant, compressing())
  sound = added(tone(loud_hz, loud_db, 1s, 16_000), tone(quiet_hz, 50.0, 1s, 16_000))
  expect level_at(compressor.process(sound)[8000..], quiet_hz).is_near(75.0, 1.0)

  reading = compressor.band_reading(band)
  if band == 12 {
    expect reading.level_db.is_near(50.0, 0.2) and reading.gain_db.is_near(25.0, 0.2)
  }
}
