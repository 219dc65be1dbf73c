// The times and speeds that README.md and NOTES.md give, read from traces.

import hearing { BandReading, Compressor, Settings, band_center_hz }
import ./helpers { each_rate, flat, made, play, tolerant, two_to_one, wide_open }

// Its filter takes only a millisecond or two to respond, and even at 16 kHz its samples come close
// to a tone's peaks.
const band = 13

fn reading_after(edit compressor: Compressor, level_db: F64, length: Duration) -> BandReading {
  _ = play(edit compressor, band_center_hz(band), level_db, length)
  compressor.band_reading(band)
}

test "a level covers 63% of a change in its time constant" {
  var compressor = made(two_to_one(0s, 0s), each_rate())
  _ = reading_after(edit compressor, 60.0, 20ms)
  compressor.change_program(two_to_one(100ms, 300ms), 0s)
  var falling = copy compressor
  expect reading_after(edit compressor, 70.0, 100ms).level_db.is_near(66.32, 0.1)
  expect reading_after(edit falling, 50.0, 300ms).level_db.is_near(53.68, 0.1)
}

test "a cut deepens at 20 dB a second, and lifts at 1000" {
  settings = Settings { ..wide_open(each_rate()), steady_time: 10ms }
  var program = flat(0.0)
  program.bands[band].noise_cut_db = 60.0
  var compressor = Compressor(settings, tolerant, program)
  shallow = reading_after(edit compressor, 60.0, 750ms).gain_db
  expect (shallow - reading_after(edit compressor, 60.0, 250ms).gain_db).is_near(5.0, 0.02)

  deep = reading_after(edit compressor, 90.0, 10ms).gain_db
  expect (reading_after(edit compressor, 90.0, 4ms).gain_db - deep).is_near(4.0, 0.2)
}

// The average takes ln 2 of its 40 ms to cover half of a change, which is the tolerance here. The
// band then settles for 80 ms, and waits for 200.
test "after a change of level, a band strays, settles and waits" {
  settings = Settings { ..wide_open(each_rate()), steady_time: 200ms, full_scale_db: 40 }
  var compressor = Compressor(settings, tolerant, flat(0.0))
  expect reading_after(edit compressor, -1.0, 210ms).is_noise
  expect reading_after(edit compressor, 10.0, 27ms).is_noise
  expect not reading_after(edit compressor, 10.0, 4ms).is_noise
  expect not reading_after(edit compressor, 10.0, 276ms).is_noise
  expect reading_after(edit compressor, 10.0, 4ms).is_noise
}

test "a noise estimate follows a small change with a time constant of a second" {
  settings = Settings { ..wide_open(each_rate()), steady_time: 10ms, full_scale_db: 40 }
  var compressor = Compressor(settings, tolerant, flat(0.0))
  _ = reading_after(edit compressor, -1.0, 20ms)

  // The average adds its own 40 ms.
  expect reading_after(edit compressor, 4.0, 1040ms).noise_estimate_db.is_near(4.0 * 0.632, 0.03)
}

test "the limiter recovers with a time constant of 20 ms" {
  settings = Settings { ..wide_open(each_rate()), ceiling: 100 }
  var compressor = Compressor(settings, tolerant, flat(0.0))
  _ = reading_after(edit compressor, 100.0, 10ms)
  _ = reading_after(edit compressor, 0.0, 10ms)
  before = compressor.reading().limiter_cut_db
  _ = reading_after(edit compressor, 0.0, 20ms)
  expect (before - compressor.reading().limiter_cut_db).is_near(8.686, 0.05)
}
