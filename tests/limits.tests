// The limits that README.md warns of, which are rules all the same.

import hearing { Compressor, Curve, Hearing, Profile, Trial, band_center_hz }
import math { tau }
import ./helpers {
  band_7_hz, bearing, each_rate, flat, has_gain, level_db, made, play, samples_in, to_sample, tone,
  two_to_one, wide_open,
}

test "a held note and a quickly pulsing tone count as noise" {
  rate = each_rate()
  depth_db = each(0.0, 20.0)
  note = tone(band_center_hz(7), 80.0, 2s, rate)
  sound = List.filled_by(note.size, at => {
    dip_db = depth_db / 2.0 * ((tau * 16.0 * F64(at) / F64(rate)).cos() - 1.0)
    to_sample(F64(note[at]) * 10.0.pow(dip_db / 20.0))
  })

  var compressor = made(flat(0.0), rate)
  _ = compressor.process(sound)
  expect compressor.band_reading(7).is_noise and compressor.band_reading(7).noise_cut_db == 10.0
}

test "in a glide, the faster attack or release soon takes over" {
  rate = each_rate()
  (from, to, before_db, after_db) = each(
    (two_to_one(0s, 5s), two_to_one(0s, 0s), 90.0, 54.0),
    (two_to_one(5s, 0s), two_to_one(0s, 0s), 0.0, 90.0),
  )

  var compressor = made(from, rate)
  _ = compressor.process(tone(band_center_hz(7), before_db, 100ms, rate))
  compressor.change_program(to, 500ms)
  _ = compressor.process(tone(band_center_hz(7), after_db, 100ms, rate))
  expect compressor.band_reading(7).level_db.is_near(after_db, 0.5)
}

test "discomfort caps each band alone, so only the ceiling holds the whole sound" {
  rate = each_rate()
  listener = Profile.uniform(Hearing { threshold_db: 40, discomfort_db: 90 })
  sound = tone(band_center_hz(7), 100.0, 300ms, rate)
  settled = samples_in(200ms, rate)

  var settings = wide_open(rate)
  var open = Compressor(settings, listener, flat(40.0))
  expect level_db(open.process(sound)[settled..]) > 92.5

  settings.ceiling = settings.peak_of(90.0).floor().to_int() else panic("the peak is finite")
  var protected = Compressor(settings, listener, flat(40.0))
  expect level_db(protected.process(sound)[settled..]).is_near(90.0, 0.3)
}

// These are README.md's figures.
test "a steady buzz is measured too low, and more so at slower speeds" {
  (attack, release, measured_db, gain_db, capped_db) = each(
    (1ms, 50ms, 71.1, 14.2, 76.7),
    (5ms, 50ms, 64.0, 17.7, 84.3),
    (500ms, 500ms, 44.0, 28.0, 91.4),
  )

  // This is 3 s of a 100 Hz sawtooth with an RMS level of 95 dB.
  crest = wide_open(16_000).peak_of(95.0) * 1.5.sqrt()
  buzz = List.filled_by(48_000, at => to_sample(crest * (F64(at % 160) / 80.0 - 1.0)))
  silence = List.filled(buzz.size, i16(0))

  program = two_to_one(attack, release, cut_db: 0.0)
  var compressor = made(program)
  _ = compressor.process(buzz + buzz)
  reading = compressor.band_reading(12)
  expect reading.level_db.is_near(measured_db, 0.06) and reading.gain_db.is_near(gain_db, 0.06)

  var trial = Trial(wide_open(16_000), bearing(80), program)
  _ = trial.process(buzz, silence)
  trial.restart_report()
  _ = trial.process(buzz, silence)
  band = trial.report().bands[12]
  expect band.input.speech_db.is_near(69.4, 0.06) and band.output.speech_db.is_near(capped_db, 0.06)
}

test "beside a band with far more gain, a tone at a band's center gets more than its curve's" {
  (upper_db, output_db) = each((20.0, 62.6), (30.0, 68.4), (40.0, 77.4))
  var program = flat(0.0, cut_db: 0.0)
  for k in 8..16 { program.bands[k].curve = Curve.flat(upper_db) }
  var compressor = made(program)
  expect level_db(play(edit compressor, band_7_hz, 60.0, 1s)[8000..]).is_near(output_db, 0.2)
  expect has_gain(compressor, 0.0)
}
