// Noise reduction, judged by comparing the sound with that of a program which has none.

import hearing { Compressor, SampleRate, Settings }
import ./helpers {
  each_rate, flat, in_syllables, level_db, samples_in, to_sample, tolerant, tone, white_noise,
  wide_open,
}

data Outputs { rate: SampleRate, reduced: List<i16>, untouched: List<i16> }

fn outputs(sound: [i16], rate: SampleRate, steady_time: Duration = 1s) -> Outputs {
  settings = Settings { ..wide_open(rate), steady_time }
  var reducing = Compressor(settings, tolerant, flat(0.0))
  var other = Compressor(settings, tolerant, flat(0.0, cut_db: 0.0))
  Outputs { rate, reduced: reducing.process(sound), untouched: other.process(sound) }
}

fn Outputs.cut_db(self, from: Duration, to: Duration) -> F64 {
  (start, end) = (samples_in(from, @rate), samples_in(to, @rate))
  level_db(@untouched[start..end]) - level_db(@reduced[start..end])
}

test "noise is left alone for the steady time, and then turned down" {
  rate = each_rate()
  steady_time = each(100ms, 1s, 2.5s)
  sound = outputs(white_noise(70.0, steady_time + 1.5s, rate, each(1..=4)), rate, steady_time)
  waited = samples_in(steady_time, rate)
  expect sound.reduced[..waited] == sound.untouched[..waited]

  // Noise in a narrow band now and then flutters past the tolerance, and that band waits again.
  expect 8.0 < sound.cut_db(steady_time + 800ms, steady_time + 1.5s) < 10.1
}

test "a hum, which doesn't flutter, gets the whole cut soon after the steady time" {
  rate = each_rate()
  steady_time = each(100ms, 1s, 2.5s)
  sound =
    outputs(tone(each(200.0, 1000.0, 5000.0), 70.0, steady_time + 1s, rate), rate, steady_time)
  expect sound.cut_db(0s, steady_time).abs() < 0.001
  expect sound.cut_db(steady_time + 800ms, steady_time + 1s).is_near(10.0, 0.05)
}

test "a sound that comes in syllables is never turned down" {
  rate = each_rate()
  sound = outputs(in_syllables(white_noise(70.0, 4s, rate), rate), rate)
  expect sound.reduced == sound.untouched
}

test "nor is one that keeps swelling" {
  rate = each_rate()
  noise = white_noise(50.0, 3s, rate)
  sound = outputs(
    List.filled_by(noise.size, at => {
      to_sample(F64(noise[at]) * 10.0.pow(F64(at) / F64(rate) * 14.0 / 20.0))
    }),
    rate,
  )

  expect sound.reduced == sound.untouched
}

test "steady spells that are each too short don't add up" {
  rate = each_rate()
  var spells = List<i16>()
  for level in [70.0, 85.0, 70.0, 85.0] { spells.append(white_noise(level, 900ms, rate)) }
  sound = outputs(spells, rate)
  expect sound.reduced == sound.untouched
}

test "a sound that rises out of the noise has its gain back in 30 ms" {
  rate = each_rate()

  // Every band has to be cut first, and at 44.1 kHz the first seed's band 2 flutters too much.
  seed = if rate == 44_100 { 2 } else { 1 }
  sound = outputs(white_noise(60.0, 3s, rate, seed) + tone(1000.0, 85.0, 100ms, rate), rate)
  expect sound.cut_db(2.5s, 3s) > 9.5
  expect sound.cut_db(3030ms, 3100ms).abs() < 0.1
}
