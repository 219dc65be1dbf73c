// What a listener hears.

import hearing { Compressor, Hearing, Settings, band_center_hz, band_count, band_edges_hz }
import ./helpers {
  each_rate, flat, made, peak, samples_in, settled_db, tolerant, two_to_one, white_noise, wide_open,
}

test "a flat program gives every band its gain" {
  rate = each_rate()
  hz = band_center_hz(each(0..band_count))
  gain_db = each(-20.0, 0.0, 45.0)
  expect settled_db(made(flat(gain_db), rate), hz, 60.0).is_near(60.0 + gain_db, 1.0)
}

test "a band's gain reaches that band, and leaves distant ones alone" {
  rate = each_rate()
  band = each(0..band_count)
  var program = flat(0.0)
  program.bands[band] = flat(30.0).bands[band]
  expect settled_db(made(program, rate), band_center_hz(band), 60.0).is_near(90.0, 0.2)
  expect settled_db(made(program, rate), band_center_hz((band + 8) % band_count), 60.0)
    .is_near(60.0, 1.0)
}

// A band hears a tone that is off its center as quieter, so it gives that tone a little more gain.
test "quiet tones are lifted more than loud ones, and no frequency falls in a notch" {
  rate = each_rate()
  band = each(1..band_count)
  hz = each(band_center_hz(band), F64(band_edges_hz[band]))
  expect settled_db(made(two_to_one(), rate), hz, 40.0).is_near(70.0, 1.0)
  expect 83.8 < settled_db(made(two_to_one(), rate), hz, 70.0) < 88.5
  expect 98.8 < settled_db(made(two_to_one(), rate), hz, 100.0) < 103.5
}

test "a profile's discomfort level holds back a curve that asks for too much" {
  rate = each_rate()
  var profile = tolerant, program = flat(-60.0)
  profile.bands[8] = Hearing { threshold_db: 40, discomfort_db: 85 }
  program.bands[8] = flat(40.0).bands[8]
  expect settled_db(made(program, rate, profile), band_center_hz(8), 70.0).is_near(85.0, 0.3)
}

test "silence stays silent at high gain, even after a loud sound" {
  rate = each_rate()
  var compressor = made(flat(30.0), rate)
  silence = List.filled(samples_in(500ms, rate), i16(0))
  expect peak(compressor.process(silence)) == 0
  _ = compressor.process(white_noise(100.0, 50ms, rate))
  expect peak(compressor.process(silence)[samples_in(375ms, rate)..]) == 0
}

test "a blast at the highest gain reaches the ceiling, and goes no further" {
  rate = each_rate()
  ceiling = each(1, 1000, 32767)
  var compressor = Compressor(Settings { ..wide_open(rate), ceiling }, tolerant, flat(80.0))
  expect peak(compressor.process(white_noise(130.0, 100ms, rate))) == ceiling
}

test "an empty block does nothing" {
  rate = each_rate()
  var compressor = made(flat(0.0), rate)
  expect compressor.process(List<i16>()).is_empty() and compressor.position == 0
}
