// Trials of speech in noise.

import hearing { Compressor, Settings, SumOutOfRange, Trial, UnequalLengths }
import ./helpers {
  added, each_rate, flat, in_syllables, tolerant, two_to_one, white_noise, wide_open,
}

test "a trial sounds, glides and reads like a compressor that hears the sum" {
  rate = each_rate()
  settings = Settings { sample_rate: rate, ceiling: 3000, steady_time: 20ms }
  speech = in_syllables(white_noise(85.0, 150ms, rate), rate)
  noise = white_noise(70.0, 150ms, rate, 2)
  var trial = Trial(settings, tolerant, two_to_one())
  var compressor = Compressor(settings, tolerant, two_to_one())
  for glide_time in [100ms, 1s, 0s] {
    expect trial.process(speech, noise).sound == compressor.process(added(speech, noise))
    expect trial.reading() == compressor.reading()
    expect trial.band_reading(7) == compressor.band_reading(7)
    expect trial.is_gliding() == compressor.is_gliding()
    trial.change_program(flat(10.0), glide_time)
    compressor.change_program(flat(10.0), glide_time)
  }
}

test "a block that is refused leaves the trial as it was" {
  var trial = Trial(wide_open(16_000), tolerant, two_to_one())
  var fresh = copy trial
  expect trial.process([1, 20000, 30000, 32767], [1, 12767, 2768, 1]) fails SumOutOfRange {
    index: 2,
  }

  expect trial.process([1, 2, 3], [1, 2]) fails UnequalLengths { speech_size: 3, noise_size: 2 }
  expect trial.process([-32768], [-1]) fails SumOutOfRange { index: 0 }
  expect trial.process([32767], [1, 1]) fails UnequalLengths { speech_size: 1, noise_size: 2 }
  expect trial.reading() == fresh.reading()

  (speech, noise) = (white_noise(80.0, 150ms, 16_000), white_noise(70.0, 150ms, 16_000, 2))
  expect trial.process(speech, noise) == fresh.process(speech, noise)

  // The index counts from the block's start.
  expect trial.process([0, 32767], [0, 1]) fails SumOutOfRange { index: 1 }
}

test "an empty block is accepted, and so is the lowest sum" {
  var trial = Trial(wide_open(16_000), tolerant, two_to_one())
  expect trial.process(List<i16>(), List<i16>()).sound.is_empty()
  expect trial.process([-32767], [-1]).sound.size == 1
}
