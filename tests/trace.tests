// Gain traces.

import hearing { Compressor, Settings, band_center_hz, band_count }
import ./helpers { flat, tolerant, tone, two_to_one, white_noise, wide_open }

test "a trace shows a tone's level, and its curve's gain for that level" {
  band = each(0..band_count)
  var compressor = Compressor(wide_open, tolerant, two_to_one())
  trace = compressor.process_traced(tone(band_center_hz(band), 70.0, 200ms), 1600).trace
  expect trace.map(reading => reading.position) == [1600, 3200]
  expect trace[1].bands[band].level_db.is_near(70.0, 0.3)
  expect trace[1].bands[band].gain_db.is_near(15.0, 0.15)
  expect trace[1].limiter_cut_db == 0.0
}

test "the traced gain is the one that each sample got" {
  var program = flat(-60.0), fixed = flat(-60.0)
  program.bands[9] = two_to_one(1ms, 5ms).bands[9]
  fixed.bands[9] = flat(0.0).bands[9]
  hz = band_center_hz(9)
  sound = tone(hz, 70.0, 20ms) + tone(hz, 95.0, 20ms) + tone(hz, 70.0, 40ms)

  var compressor = Compressor(Settings { ..wide_open, ceiling: 9000 }, tolerant, program)
  var unity = Compressor(wide_open, tolerant, fixed)
  traced = compressor.process_traced(sound, 1)
  expect traced.trace.any(reading => reading.limiter_cut_db > 0.5)
  for at, sample in unity.process(sound) {
    reading = traced.trace[at]
    gain = 10.0.pow((reading.bands[9].gain_db - reading.limiter_cut_db) / 20.0)

    // The other bands still pass a thousandth of the sound, and both outputs are rounded.
    expect F64(traced.sound[at]).is_near(F64(sample) * gain, 1.0 + 3.0 * gain)
  }
}

type Interval = Int where 1 <= it <= 700
type Cut = Int where 0 <= it <= 640

test "tracing changes no sound, and blocks change no trace" (interval: Interval, cut: Cut) {
  sound = white_noise(80.0, 40ms)
  var whole = Compressor(wide_open, tolerant, two_to_one())
  var split = copy whole, untraced = copy whole
  expected = whole.process_traced(sound, interval)
  first = split.process_traced(sound[..cut], interval)
  second = split.process_traced(sound[cut..], interval)
  expect expected.sound == untraced.process(sound)
  expect expected.trace.size == sound.size / interval
  expect first.sound + second.sound == expected.sound
  expect first.trace + second.trace == expected.trace
}

test "each band is judged by itself, and only after the steady time" {
  // A hum goes on in band 2, while band 10 beeps.
  hum = tone(band_center_hz(2), 70.0, 2s)
  beep = tone(band_center_hz(10), 70.0, 2s)
  sound = List.filled_by(hum.size, at => hum[at] + if at % 8000 < 4000 { beep[at] } else { 0 })

  var compressor = Compressor(wide_open, tolerant, flat(0.0))
  trace = compressor.process_traced(sound, 16).trace
  expect trace[..1000].all(reading => reading.bands.all(band => band.noise_cut_db == 0.0))
  expect trace[1250..].all(reading => reading.bands[2].is_noise)
  expect trace.all(reading => reading.bands[10].gain_db == 0.0)

  humming = trace[1999].bands[2]
  expect humming.noise_cut_db == 10.0 and humming.gain_db.is_near(-10.0, 0.01)
  expect humming.noise_estimate_db.is_near(70.0, 0.5)
}

test "white noise is recognized on time in the wide bands, where it flutters least" {
  var compressor = Compressor(Settings { ..wide_open, steady_time: 2.5s }, tolerant, flat(0.0))
  trace = compressor.process_traced(white_noise(70.0, 4s, each(1..=4)), 160).trace
  expect trace[..250].all(reading => reading.bands.all(band => not band.is_noise))
  expect trace[280..].all(reading => reading.bands[8..].all(band => band.is_noise))
}

test "a program change doesn't shorten the wait" {
  var without_cut = flat(0.0)
  for edit band in without_cut.bands { band.noise_cut_db = 0.0 }
  hum = tone(band_center_hz(2), 70.0, 1s)
  var compressor = Compressor(wide_open, tolerant, without_cut)
  _ = compressor.process(hum[..8000])
  compressor.change_program(flat(0.0), 0s)
  expect compressor.process_traced(hum[8000..], 8).trace
    .all(reading => reading.bands[2].gain_db == 0.0)
}
