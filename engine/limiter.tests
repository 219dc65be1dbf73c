import math { tau }

fn tone(amplitude: F64, at: Int) -> Int {
  (amplitude * 256.0 * (tau * F64(at) / 48.0).sin()).to_int() else panic("a sine is finite")
}

test "no sample is beyond the ceiling" (ceiling: Ceiling, rate: SampleRate, mixes: List<Mix>) {
  var limiter = Limiter(ceiling, rate)
  for mix in mixes { expect Int(limiter.limit(mix)).abs() <= ceiling }
}

test "a tone that is 20 dB too loud is turned down, and not clipped" {
  var limiter = Limiter(1000, 48_000)
  for at in 0..4800 {
    sample = limiter.limit(tone(10_000.0, at))
    if at >= 12 { expect (Int(sample) - tone(1000.0, at) / 256).abs() <= 25 }
  }
}

test "50 ms after a bang that is 20 dB too loud, sound passes unchanged" {
  var limiter = Limiter(1000, 48_000)
  expect limiter.limit(-10_000 * 256) == -1000
  expect limiter.limit(500 * 256) == 50
  for _ in 0..2400 { _ = limiter.limit(0) }
  expect limiter.limit(1000 * 256) == 1000
}

// These are up to twice the ceiling, so that runs often end just over or just under it.
type NearMix = Int where -512 <= it <= 512

test "limiting a run is the same as limiting its samples" (runs: List<List<NearMix>>) {
  var whole = Limiter(1, 16_000), single = copy whole
  for mixes in runs {
    var output = List.filled(mixes.size, i16(0))
    whole.limit_all(mixes.map(mix => Int(mix)), edit output)
    expect output == mixes.map(mix => single.limit(mix))
    expect whole.cut_db() == single.cut_db()
  }
}
