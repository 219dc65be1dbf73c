import ./bands { Band, SampleRate, band_center_hz }

type Peak = F64 where 1.0 <= it <= 32768.0

// The longest test has three stretches of two minutes, at 192 kHz.
type Position = Int where 0 <= it <= 70_000_000

fn fills_exactly(tone: Tone, start: Int) -> Bool {
  var batch = [i16(0); batch_samples]
  tone.fill(start, edit batch)
  batch[..] == List.filled_by(batch_samples, at => tone.sample_at(start + at))
}

test "a batch has the tone's own samples" (band: Band, rate: SampleRate, peak: Peak, at: Position) {
  expect fills_exactly(Tone(band_center_hz(band) / F64(rate), peak, 32768.0, 24_000_000), at)
}

test "so does one in which the level changes" {
  expect fills_exactly(Tone(0.01, 100.0, 32768.0, 1000), each(744, 745, 999, 1000, 1745, 1999))
}

test "and one whose samples are halfway between two integers" {
  // The sine of 30 degrees is a half.
  tone = Tone(1.0 / 12.0, 1001.0, 32768.0, 24_000_000)
  var batch = [i16(0); batch_samples]
  start = each(0, 1, 20_000_000)
  expect not tone.estimate(start, edit batch)
  expect fills_exactly(tone, start)
}

test "an ordinary batch is estimated" {
  var batch = [i16(0); batch_samples]
  expect Tone(band_center_hz(7) / 48_000.0, 58.3, 3276.8, 300_000).estimate(400_000, edit batch)
}
