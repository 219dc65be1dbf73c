// Measured reaction times.

import hearing {
  Band, BandProgram, Compressor, Curve, Point, Program, SampleRate, Settings, StepTest,
  band_center_hz, band_count, measure_reaction,
}
import random
import ./helpers {
  each_rate, flat, level_db, made, samples_in, tolerant, tone, two_to_one, wide_open,
}

fn ms(time: Duration) -> F64 { time.float_seconds() * 1000.0 }

// From 55 to 90 dB, this curve's gain moves 17.5 dB, and an exponential takes ln(17.5 / margin)
// time constants to get within a margin of that.
test "reaction times are what the time constants predict, plus a little delay" {
  rate = each_rate()
  reaction = measure_reaction(wide_open(rate), tolerant, two_to_one(10ms, 40ms), each(8, 12, 15))
  expect -0.5 < ms(reaction.attack) - 10.0 * (17.5 / 3.0).ln() < 3.5
  expect -0.5 < ms(reaction.release) - 40.0 * (17.5 / 4.0).ln() < 8.0
  expect reaction.quiet_gain_db.is_near(22.5, 0.3) and reaction.loud_gain_db.is_near(5.0, 0.3)
}

// As the tone steps down, the level dips under it, and climbs back at the attack's speed.
test "with a slow attack, a release of 0 takes longer than one of 1 ms" {
  (release, release_ms) = each((1ms, 7.0), (0s, 49.5))
  reaction = measure_reaction(wide_open(16_000), tolerant, two_to_one(100ms, release), 7)
  expect ms(reaction.attack).is_near(177.0, 1.0) and ms(reaction.release).is_near(release_ms, 1.0)
}

test "with no smoothing, the filters set the pace, and low bands are slower" {
  rate = each_rate()
  reactions = List.filled_by(band_count, band => {
    measure_reaction(wide_open(rate), tolerant, two_to_one(0s, 0s), band)
  })

  expect reactions.all(reaction => 0s < reaction.attack < 10ms and 0s < reaction.release < 30ms)
  expect reactions[15].attack < 2ms and reactions[15].release < 4ms
  expect reactions[0].release > reactions[15].release * 4
}

test "the measured release can be heard in the sound" {
  rate = each_rate()
  var program = flat(-60.0)
  program.bands[12] = two_to_one().bands[12]
  release = measure_reaction(wide_open(rate), tolerant, program, 12).release

  hz = band_center_hz(12)
  var compressor = made(program, rate)
  _ = compressor.process(tone(hz, 90.0, 200ms, rate))
  sound = compressor.process(tone(hz, 55.0, 600ms, rate))
  around = sound[samples_in(release - 2ms, rate)..samples_in(release + 2ms, rate)]
  expect (level_db(sound[samples_in(562.5ms, rate)..]) - level_db(around)).is_near(4.0, 0.2)
}

test "a flat curve has nothing to react to, and the tone isn't taken for noise" {
  rate = each_rate()
  reaction =
    measure_reaction(Settings { ..wide_open(rate), steady_time: 10ms }, tolerant, flat(20.0), 5)
  expect reaction.attack == 0s and reaction.release == 0s
  expect reaction.quiet_gain_db.is_near(20.0, 0.01) and reaction.loud_gain_db.is_near(20.0, 0.01)
}

test "a tone that the samples can't hold is refused" {
  rate = each_rate()
  too_loud = StepTest { loud_db: 111 }
  too_quiet = StepTest { quiet_db: 19 }
  widest = StepTest { quiet_db: 20, loud_db: 110 }
  expect measure_reaction(
    wide_open(rate),
    tolerant,
    flat(0.0),
    0,
    too_loud,
  ) fails hearing.UnplayableTone { level_db: 111 }
  expect measure_reaction(
    wide_open(rate),
    tolerant,
    flat(0.0),
    0,
    too_quiet,
  ) fails hearing.UnplayableTone { level_db: 19 }
  expect measure_reaction(wide_open(rate), tolerant, flat(0.0), 0, widest) succeeds
}

// Band 14's center is 4 Hz from a quarter of this rate, so the samples drift on and off the tone's
// peaks, and its level wavers by 3 dB. Below 60 dB, this curve doubles that.
test "a gain that keeps wavering has no reaction time" {
  curve = Curve([Point { level_db: 45, gain_db: 0.0 }, Point { level_db: 60, gain_db: 30.0 }])
  program = Program.uniform(BandProgram { curve, attack: 0s, release: 0s })
  expect measure_reaction(wide_open(22_050), tolerant, program, 14) fails hearing.UnsettledGain {
    level_db: 55,
  }

  expect measure_reaction(wide_open(48_000), tolerant, program, 14).release < 5ms
}

// The lowest and highest gain that a tone gets in half a second, once it has lasted for 200 ms.
fn late_gains(rate: SampleRate, program: Program, band: Band, tone_db: F64) -> (F64, F64) {
  var compressor = made(program, rate)
  sound = tone(band_center_hz(band), tone_db, 700ms, rate)
  _ = compressor.process(sound[..samples_in(200ms, rate)])
  trace = compressor.process_traced(sound[compressor.position..], 8).trace
  gains = trace.map(reading => reading.bands[band].gain_db).sorted()
  (gains[0], gains[gains.size - 1])
}

test "a reaction is timed if the gain settles, and only then" (seed: u32) {
  var rng = random.new(seed)
  band = 11 + rng.below(5)

  // A level wavers most if a cycle has nearly a whole number of samples.
  cycle = (16_000.0 / band_center_hz(band)).ceil() + F64(rng.below(3))
  offset_hz = 2 + rng.below(1 << rng.below(12))
  rate = (cycle * band_center_hz(band)).ceil().to_int_clamped(16_000, 192_000) + offset_hz

  var program = two_to_one(100us * rng.below(50), 100us * rng.below(50))
  program.bands[band].curve =
    Curve([45, 60, 80, 95].map(level => Point { level_db: level, gain_db: 40.0 * rng.float() }))
  step_test = StepTest {
    attack_margin_db: 4.0 / F64(1 << rng.below(5)),
    release_margin_db: 4.0 / F64(1 << rng.below(5)),
  }

  // These tones have other phases than the measurement's, so their extremes differ a little.
  slack_db = 0.1
  (loud_low, loud_high) = late_gains(rate, program, band, 90.0)
  (quiet_low, quiet_high) = late_gains(rate, program, band, 55.0)
  reaction = measure_reaction(wide_open(rate), tolerant, program, band, step_test) catch _ {
    expect loud_high - loud_low > step_test.attack_margin_db - slack_db
      or quiet_high - quiet_low > step_test.release_margin_db - slack_db
    return
  }

  for gain_db in [loud_low, loud_high] {
    expect gain_db.is_near(reaction.loud_gain_db, step_test.attack_margin_db + slack_db)
  }

  for gain_db in [quiet_low, quiet_high] {
    expect gain_db.is_near(reaction.quiet_gain_db, step_test.release_margin_db + slack_db)
  }
}
