// Gain traces.

import hearing { Compressor, Settings, band_center_hz, band_count }
import ./helpers {
  each_rate, flat, made, samples_in, tolerant, tone, two_to_one, white_noise, wide_open,
}

test "a trace shows a tone's level, and its curve's gain for that level" {
  rate = each_rate()
  band = each(0..band_count)
  var compressor = made(two_to_one(), rate)
  trace = compressor.process_traced(tone(band_center_hz(band), 70.0, 200ms, rate), rate / 10).trace
  expect trace.map(reading => reading.position) == [rate / 10, rate / 5]
  expect trace[1].bands[band].level_db.is_near(70.0, 0.3)
  expect trace[1].bands[band].gain_db.is_near(15.0, 0.15)
  expect trace[1].limiter_cut_db == 0.0
}

test "a tone whose samples miss its peaks is measured as up to 3 dB quieter" {
  rate = each_rate()
  var compressor = made(two_to_one(0s, 0s), rate)

  // It is worst when a cycle has close to a small, even number of samples.
  (cycle, band, waver_db) = match rate {
    16_000 => (4.0, 12, 3.0)
    44_100 => (8.0, 14, 0.69)
    else => (28.0, 15, 0.05)
  }

  trace = compressor.process_traced(tone(F64(rate) / cycle + 1.0, 90.0, 400ms, rate), 8).trace
  levels = trace[trace.size / 4..].map(reading => reading.bands[band].level_db).sorted()
  expect (levels[levels.size - 1] - levels[0]).is_near(waver_db, 0.05)
}

test "the traced gain is the one that each sample got" {
  rate = each_rate()
  var program = flat(-60.0), fixed = flat(-60.0)
  program.bands[9] = two_to_one(1ms, 5ms).bands[9]
  fixed.bands[9] = flat(0.0).bands[9]
  hz = band_center_hz(9)
  sound = tone(hz, 70.0, 20ms, rate) + tone(hz, 95.0, 20ms, rate) + tone(hz, 70.0, 40ms, rate)

  var compressor = Compressor(Settings { ..wide_open(rate), ceiling: 9000 }, tolerant, program)
  var unity = made(fixed, rate)
  traced = compressor.process_traced(sound, 1)
  expect traced.trace.any(reading => reading.limiter_cut_db > 0.5)
  for at, sample in unity.process(sound) {
    reading = traced.trace[at]
    gain = 10.0.pow((reading.bands[9].gain_db - reading.limiter_cut_db) / 20.0)

    // The other bands still pass a thousandth of the sound, and both outputs are rounded.
    expect F64(traced.sound[at]).is_near(F64(sample) * gain, 1.0 + 3.0 * gain)
  }
}

type Interval = Int where 1 <= it <= 700
type Cut = Int where 0 <= it <= 640

test "tracing changes no sound, and blocks change no trace" (interval: Interval, cut: Cut) {
  rate = each_rate()
  sound = white_noise(80.0, 40ms, rate)
  var whole = made(two_to_one(), rate)
  var split = copy whole, untraced = copy whole
  expected = whole.process_traced(sound, interval)
  first = split.process_traced(sound[..cut], interval)
  second = split.process_traced(sound[cut..], interval)
  expect expected.sound == untraced.process(sound)
  expect expected.trace.size == sound.size / interval
  expect first.sound + second.sound == expected.sound
  expect first.trace + second.trace == expected.trace
}

test "each band is judged by itself, and only after the steady time" {
  rate = each_rate()

  // A hum goes on in band 2, while band 10 beeps.
  hum = tone(band_center_hz(2), 70.0, 2s, rate)
  beep = tone(band_center_hz(10), 70.0, 2s, rate)
  sound =
    List.filled_by(hum.size, at => hum[at] + if at % (rate / 2) < rate / 4 { beep[at] } else { 0 })

  var compressor = made(flat(0.0), rate)
  trace = compressor.process_traced(sound, samples_in(1ms, rate)).trace

  // A band that is silent from the start is noise at exactly 1 s, and the next sample gets its cut.
  expect trace[..999].all(reading => reading.bands.all(band => band.noise_cut_db == 0.0))
  expect trace[999].bands.all(band => band.noise_cut_db == 0.0 or band.noise_estimate_db == 0.0)
  expect trace[..1000].all(reading => reading.bands.all(band => band.gain_db == 0.0))
  expect trace[1250..].all(reading => reading.bands[2].is_noise)
  expect trace.all(reading => reading.bands[10].gain_db == 0.0)

  humming = trace[trace.size - 1].bands[2]
  expect humming.noise_cut_db == 10.0 and humming.gain_db.is_near(-10.0, 0.01)
  expect humming.noise_estimate_db.is_near(70.0, 0.5)
}

test "white noise is recognized on time in the wide bands, where it flutters least" {
  rate = each_rate()
  var compressor =
    Compressor(Settings { ..wide_open(rate), steady_time: 2.5s }, tolerant, flat(0.0))
  trace = compressor.process_traced(white_noise(70.0, 4s, rate, each(1..=4)), rate / 100).trace
  expect trace[..250].all(reading => reading.bands.all(band => not band.is_noise))
  expect trace[280..].all(reading => reading.bands[8..].all(band => band.is_noise))
}

test "a program change doesn't shorten the wait" {
  rate = each_rate()
  hum = tone(band_center_hz(2), 70.0, 1s, rate)
  var compressor = made(flat(0.0, cut_db: 0.0), rate)
  _ = compressor.process(hum[..rate / 2])
  compressor.change_program(flat(0.0), 0s)
  expect compressor.process_traced(hum[rate / 2..], 8).trace
    .all(reading => reading.bands[2].gain_db == 0.0)
}
