// Trials of speech in noise.

import hearing { Compressor, Settings, SumOutOfRange, Trial, TrialOutput, UnequalLengths }
import ./helpers {
  added, each_rate, flat, in_syllables, made, steady, talk, tolerant, tone, two_to_one, white_noise,
  wide_open,
}

test "a trial sounds, glides and reads like a compressor that hears the sum" {
  rate = each_rate()
  settings = Settings { sample_rate: rate, ceiling: 3000, steady_time: 20ms }
  speech = in_syllables(white_noise(85.0, 150ms, rate), rate)
  noise = white_noise(70.0, 150ms, rate, 2)
  var trial = Trial(settings, tolerant, two_to_one())
  var compressor = Compressor(settings, tolerant, two_to_one())
  for glide_time in [100ms, 1s, 0s] {
    expect trial.process(speech, noise).sound == compressor.process(added(speech, noise))
    expect trial.reading() == compressor.reading()
    expect trial.band_reading(7) == compressor.band_reading(7)
    expect trial.is_gliding() == compressor.is_gliding()
    trial.change_program(flat(10.0), glide_time)
    compressor.change_program(flat(10.0), glide_time)
  }
}

test "a block that is refused leaves the trial as it was" {
  var trial = Trial(wide_open(16_000), tolerant, two_to_one())
  var fresh = copy trial
  expect trial.process([1, 20000, 30000, 32767], [1, 12767, 2768, 1]) fails SumOutOfRange {
    index: 2,
  }

  expect trial.process([1, 2, 3], [1, 2]) fails UnequalLengths { speech_size: 3, noise_size: 2 }
  expect trial.process([-32768], [-1]) fails SumOutOfRange { index: 0 }
  expect trial.process([32767], [1, 1]) fails UnequalLengths { speech_size: 1, noise_size: 2 }
  expect trial.reading() == fresh.reading() and trial.report() == fresh.report()

  (speech, noise) = (white_noise(80.0, 150ms, 16_000), white_noise(70.0, 150ms, 16_000, 2))
  expect trial.process(speech, noise) == fresh.process(speech, noise)
  expect trial.report() == fresh.report()

  // The index counts from the block's start.
  expect trial.process([0, 32767], [0, 1]) fails SumOutOfRange { index: 1 }
}

test "an empty block is accepted, and so is the lowest sum" {
  var trial = Trial(wide_open(16_000), tolerant, two_to_one())
  expect trial.process(List<i16>(), List<i16>()) == TrialOutput { sound: [], speech: [], noise: [] }
  expect trial.process([-32767], [-1]).sound.size == 1
}

test "an input that has always been silent has a part of zeros" {
  rate = each_rate()
  settings = Settings { ..wide_open(rate), ceiling: each(100, 32767) }
  sound = white_noise(70.0, 50ms, rate) + tone(1000.0, 0.0, 50ms, rate)
  silence = List.filled(sound.size, i16(0))
  var only_speech = Trial(settings, tolerant, flat(each(-60.0, 0.0, 80.0)))
  var only_noise = copy only_speech
  (spoken, noisy) = (only_speech.process(sound, silence), only_noise.process(silence, sound))
  expect spoken.noise.all(part => part == 0) and spoken.speech == spoken.sound.map(Int)
  expect noisy.speech.all(part => part == 0) and noisy.noise == noisy.sound.map(Int)
}

test "a loud input's rounding doesn't leak into the part of one that has stopped" {
  rate = each_rate()
  loud = white_noise(70.0, 400ms, rate)
  click = List.filled_by(loud.size, at => if at == 0 { i16(1000) } else { i16(0) })
  var trial = Trial(wide_open(rate), tolerant, flat(20.0))
  var swapped = copy trial
  expect trial.process(loud, click).noise[loud.size / 2..].all(part => part == 0)
  expect swapped.process(click, loud).speech[loud.size / 2..].all(part => part == 0)
}

test "parts that cancel aren't clipped, even at full scale and the highest gain" {
  rate = each_rate()
  speech = tone(1544.0, 109.9, 50ms, rate)
  var trial = Trial(Settings { ..wide_open(rate), ceiling: 1 }, tolerant, flat(80.0))
  output = trial.process(speech, speech.map(sample => -sample))
  expect output.sound.all(sample => sample == 0)
  expect output.noise == output.speech.map(part => -part)
  expect (output.speech.max() else 0) > 300_000_000
}

type Call = restart | glide | turn(F64)

// Plays speech in noise, and makes each call at its position. One trial gets all the sound between
// two calls at once, and another gets it in blocks, after each of which its report may be read.
fn expect_blocks_change_nothing(calls: [(Int, Call)], block_size: Int, is_read: Bool = false) {
  (speech, noise) = (talk(), steady(1600.0, 60.0))
  var whole = Trial(wide_open(16_000), tolerant, two_to_one(cut_db: 0.0))
  var split = copy whole, compressor = made(two_to_one(cut_db: 0.0))
  for next in 0..=calls.size {
    start = compressor.position
    end = if next < calls.size { calls[next].0 } else { speech.size }
    output = whole.process(speech[start..end], noise[start..end])
    expect output.sound == compressor.process(added(speech[start..end], noise[start..end]))
    expect in_blocks(edit split, speech[start..end], noise[start..end], block_size, is_read)
      == output
    expect split.report() == whole.report() and split.reading() == compressor.reading()

    (_, call) = calls.get(next) else break
    match call {
      :restart => {
        whole.restart_report()
        split.restart_report()
      }
      :glide => {
        whole.change_program(flat(10.0, cut_db: 10.0), 200ms)
        split.change_program(flat(10.0, cut_db: 10.0), 200ms)
        compressor.change_program(flat(10.0, cut_db: 10.0), 200ms)
      }
      :turn(volume_db) => {
        whole.set_volume(volume_db)
        split.set_volume(volume_db)
        compressor.set_volume(volume_db)
      }
    }
  }

  if calls.last() is some((_, :turn(volume_db))) { expect split.reading().volume_db == volume_db }
}

fn in_blocks(
  edit trial: Trial,
  speech: [i16],
  noise: [i16],
  size: Int,
  is_read: Bool,
) -> TrialOutput {
  var joined = TrialOutput { sound: [], speech: [], noise: [] }
  for from in 0..speech.size by size {
    to = min(from + size, speech.size)
    output = trial.process(speech[from..to], noise[from..to])
    joined.sound.append(output.sound)
    joined.speech.append(output.speech)
    joined.noise.append(output.noise)
    if is_read { expect trial.report().input.speech_db >= 0.0 }
  }

  joined
}

test "blocks and reading change nothing, across a restart and a glide" {
  calls: List<(Int, Call)> = [(32_003, :restart), (56_005, :glide)]
  expect_blocks_change_nothing(calls, each(1, 7, 4096), is_read: each(false, true))
}

test "blocks change nothing while the volume moves" {
  calls: List<(Int, Call)> = [
    (0, :turn(-6.0)),
    (32_000, :restart),
    (40_003, :turn(3.0)),
    (40_500, :turn(-1.0)),
  ]
  expect_blocks_change_nothing(calls, each(1, 7, 4096))
}
