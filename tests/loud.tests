// Loud sounds under strong compression, where one band's leak can cancel another's.

import hearing {
  BandProgram, Compressor, Curve, Hearing, Point, Profile, Program, SampleRate, Settings,
  band_center_hz, band_edges_hz,
}
import math { tau }
import random { Rng }
import ./helpers {
  added, band_7_hz, bearing, each_rate, flat, in_syllables, level_db, made, play, settled_db, tone,
  two_to_one, wide_open,
}

test "a tone at a band's edge follows a severe loss's curve, however loud it is" {
  listener = Profile.uniform(Hearing { threshold_db: 70, discomfort_db: 90 })
  var program = listener.suggested_program()
  for edit band in program.bands { band.noise_cut_db = 0.0 }
  (input_db, asked_db) = each((40.0, 78.0), (60.0, 82.0), (80.0, 86.0), (90.0, 88.0), (100.0, 90.0))
  compressor = made(program, each(16_000, 48_000), listener)
  output_db = settled_db(compressor, 912.0, input_db, 500ms, 1s)
  expect asked_db - 4.0 <= output_db <= asked_db + 7.0
}

test "nor does it drop out where discomfort caps the curve" {
  high_gain = made(flat(40.0, cut_db: 0.0), 16_000, bearing(90))
  expect 86.0 <= settled_db(high_gain, 914.0, 90.0, 500ms, 1s) <= 97.0

  compressing = made(two_to_one(cut_db: 0.0), 16_000, bearing(80))
  expect 76.0 <= settled_db(compressing, 548.0, 100.0, 500ms, 1s) <= 87.0
}

// A curve through this point, on which the gain never rises and the output never falls. Most of its
// stretches are flat or compress without limit, since the worst curves are made of those.
fn any_compressing_curve(edit rng: Rng, top: Point) -> Curve {
  var points: List<Point> = [top], point = top
  while point.level_db > 0 {
    drop = min(1 + rng.below(30), point.level_db)
    slope = [0.0, 1.0, 1.0, rng.float()][rng.below(4)]
    gain_db = min(point.gain_db + slope * F64(drop), 80.0)
    point = Point { level_db: point.level_db - drop, gain_db }
    points.push(point)
  }

  Curve(points.reversed())
}

// Bands cancel most near their edges, and levels are least exact at simple fractions of the rate.
fn any_frequency(edit rng: Rng, rate: SampleRate) -> F64 {
  hz = match rng.below(4) {
    0 => 150.0 * 44.0.pow(rng.float())
    1 => F64(rate) / F64(3 + rng.below(10))
    else => F64(band_edges_hz[1 + rng.below(15)]) * (0.98 + 0.04 * rng.float())
  }

  min(hz, 6600.0)
}

test "no steady tone comes out more than 4 dB under a curve that all bands share" (seed: u32) {
  set_time_limit(120s)
  var rng = random.new(seed)
  rate = [16_000, 16_000 + rng.below(32_000), 16_000 + rng.below(176_001)][rng.below(3)]
  settings = Settings { ..wide_open(rate), full_scale_db: 80 + rng.below(61) }

  // The tone and what the curve makes of it are both well within what the samples can hold.
  input_db = settings.full_scale_db - rng.below(60)
  curve_db = settings.full_scale_db - 15 - rng.below(45)
  discomfort_db = max(60, [140, curve_db - rng.below(12)][rng.below(2)])
  top = Point { level_db: input_db, gain_db: F64(curve_db - input_db) }
  var program = Program.uniform(BandProgram { curve: any_compressing_curve(edit rng, top) })
  for edit band in program.bands {
    (band.attack, band.release) = (1ms * rng.below(4).pow(2), 1ms * rng.below(5).pow(2))
    band.noise_cut_db = 0.0
  }

  sound = tone(any_frequency(edit rng, rate), F64(input_db), 400ms, rate, settings.full_scale_db)
  var compressor = Compressor(settings, bearing(discomfort_db), program)
  _ = compressor.process(sound[..rate * 3 / 10])
  expect compressor.reading().limiter_cut_db == 0.0
  output_db = level_db(compressor.process(sound[rate * 3 / 10..]), settings.full_scale_db)
  expect output_db >= F64(min(curve_db, discomfort_db)) - 4.0
}

// These are the worst frequencies, and below -72 dB a gain's last bit takes them past the 4 dB.
test "that holds down to a gain of -72 dB" {
  settings = Settings { ..wide_open(16_000), full_scale_db: 140 }
  input_db = 120.0 + F64(each(0..=48)) / 4.0
  compressor = Compressor(settings, bearing(60), flat(-60.0, cut_db: 0.0))
  expect settled_db(compressor, each(334.0, 5400.0, 5430.0), input_db) >= 56.0
}

// The level of one frequency in half a second of sound at 16 kHz.
fn level_at(sound: [i16], hz: F64) -> F64 {
  var real = 0.0, imaginary = 0.0
  for at, sample in sound {
    real += F64(sample) * (tau * hz * F64(at) / 16_000.0).cos()
    imaginary += F64(sample) * (tau * hz * F64(at) / 16_000.0).sin()
  }

  110.0 + 20.0 * (2.0 * real.hypot(imaginary) / F64(sound.size) / 32768.0).log10()
}

test "a quiet tone beside a loud one is still lifted" {
  (loud_hz, loud_db, quiet_hz, band) = each((320.0, 90.0, 3864.0, 12), (1544.0, 70.0, 2694.0, 10))
  var compressor = made(two_to_one(cut_db: 0.0))
  sound = added(tone(loud_hz, loud_db, 1s, 16_000), tone(quiet_hz, 50.0, 1s, 16_000))
  expect level_at(compressor.process(sound)[8000..], quiet_hz).is_near(75.0, 1.0)

  reading = compressor.band_reading(band)
  if band == 12 {
    expect reading.level_db.is_near(50.0, 0.2) and reading.gain_db.is_near(25.0, 0.2)
  }
}

// Band 7's filter passes far less than this to any band but the next.
test "a loud band holds up the others' levels, but not their noise estimates" {
  rate = each_rate()
  var compressor = made(two_to_one(cut_db: 0.0), rate)
  _ = compressor.process(tone(band_center_hz(7), 100.0, 600ms, rate))
  for k, band in compressor.reading().bands {
    distance = (k - 7).abs()
    if distance == 0 { continue }
    held_db = 100.0 - 16.0 - 6.0 * F64(distance - 1)
    expect band.level_db > held_db - 0.2
    expect band.gain_db.is_near(min((100.0 - band.level_db) / 2.0, 30.0), 0.05)
    if distance > 1 {
      expect band.level_db < held_db + 0.2 and band.noise_estimate_db < held_db - 10.0
    }
  }
}

test "a band that was held up falls at its own release" {
  var program = two_to_one(cut_db: 0.0)
  program.bands[9].release = 500ms
  var compressor = made(program)
  for (tone_db, length, fast_db, slow_db) in [(90.0, 1s, 68.0, 68.0), (50.0, 500ms, 28.0, 42.9)] {
    _ = play(edit compressor, band_7_hz, tone_db, length)
    bands = compressor.reading().bands
    expect bands[5].level_db.is_near(fast_db, 0.2) and bands[9].level_db.is_near(slow_db, 0.2)
  }
}

test "a band that is held up by syllables elsewhere still counts its own hum as noise" {
  var compressor = made(two_to_one())
  speech = in_syllables(tone(band_center_hz(7), 100.0, 2s, 16_000), 16_000)
  sound = added(speech, tone(band_center_hz(12), 45.0, 2s, 16_000))
  trace = compressor.process_traced(sound, 160).trace
  late = trace[150..].map(reading => reading.bands[12])
  expect late.all(band => band.is_noise and band.noise_estimate_db.is_near(45.0, 1.0))
  expect late.any(band => band.level_db > 55.0)
}
