// Changing programs, with and without the volume.

import hearing { BandProgram, Compressor, Curve, Point, Program, SampleRate, Settings }
import random { Rng }
import ./helpers {
  band_7_hz, bearing, each_rate, flat, has_gain, level_db, made, peak, play, to_sample, tolerant,
  two_to_one, white_noise, wide_open,
}

// Plays a 60 dB tone, and returns the output's level in each of its cycles, which last a
// millisecond.
fn cycle_levels(edit compressor: Compressor, length: Duration) -> List<F64> {
  output = play(edit compressor, 1000.0, 60.0, length)
  output.chunks(compressor.settings.sample_rate / 1000).map(cycle => level_db(cycle))
}

// `cycle_levels` needs a whole number of samples in a cycle. At 45 kHz that isn't a whole number of
// steps.
fn each_round_rate() -> SampleRate { each(16_000, 45_000, 192_000) }

fn largest_jump(levels: [F64]) -> F64 {
  var largest = 0.0
  for at in 1..levels.size { largest = max(largest, (levels[at] - levels[at - 1]).abs()) }
  largest
}

test "the gain moves evenly in decibels, and arrives on time" {
  rate = each_round_rate()
  var compressor = made(flat(10.0), rate)
  before = cycle_levels(edit compressor, 100ms)[99]
  compressor.change_program(flat(40.0), 200ms)
  for at, level in cycle_levels(edit compressor, 199ms) {
    expect level.is_near(before + 30.0 * F64(at) / 200.0, 0.1)
  }

  expect compressor.is_gliding()
  _ = cycle_levels(edit compressor, 1ms)
  expect not compressor.is_gliding()
  expect cycle_levels(edit compressor, 10ms)[1..].all(level => level.is_near(before + 30.0, 0.05))
}

test "changing again during a glide makes no jump" {
  rate = each_round_rate()
  var compressor = made(flat(10.0), rate)
  var levels = copy cycle_levels(edit compressor, 100ms)[90..]
  for gain_db in [40.0, 10.0, 25.0, 40.0] {
    compressor.change_program(flat(gain_db), 100ms)
    levels.append(cycle_levels(edit compressor, 60ms))
  }

  levels.append(cycle_levels(edit compressor, 60ms))
  expect largest_jump(levels) < 0.35
  expect levels[levels.size - 1].is_near(levels[0] + 30.0, 0.05)
}

test "changing to the same program changes nothing" {
  rate = each_rate()
  sound = white_noise(70.0, 100ms, rate)
  var changed = made(two_to_one(), rate)
  var left = made(two_to_one(), rate)
  expect changed.process(sound[..803]) == left.process(sound[..803])
  changed.change_program(two_to_one(), 20ms)
  expect changed.process(sound[803..]) == left.process(sound[803..])
}

test "a change from the least gain to the most stays under the ceiling" {
  rate = each_rate()
  var compressor = Compressor(Settings { ..wide_open(rate), ceiling: 5000 }, tolerant, flat(-60.0))
  blast = white_noise(105.0, 50ms, rate)
  expect peak(compressor.process(blast)) < 100
  compressor.change_program(flat(80.0), each(0s, 1ms, 40ms))
  expect peak(compressor.process(blast)) == 5000
}

test "a hum doesn't swell on the way to a program with more gain and a deeper cut" {
  (plain, strong) = (flat(0.0, cut_db: 0.0), flat(30.0, cut_db: 30.0))

  // Once the hum is noise, both programs leave it at the same level.
  var compressor = made(plain, each_round_rate())
  before = cycle_levels(edit compressor, 3s)[2999]
  compressor.change_program(strong, 200ms)
  for level in cycle_levels(edit compressor, 300ms) { expect level.is_near(before, 0.05) }
}

test "the volume and a glide each keep their own time, and a program change keeps the volume" {
  var compressor = made(flat(0.0, cut_db: 0.0), each_rate())
  _ = play(edit compressor, band_7_hz, 60.0, 100ms)
  compressor.change_program(flat(20.0, cut_db: 0.0), 400ms)
  for index, gain_db in [5.0, 0.0, 5.0, 10.0] {
    if index == 1 { compressor.set_volume(-10.0) }
    _ = play(edit compressor, band_7_hz, 60.0, 100ms)
    expect has_gain(compressor, gain_db) and compressor.is_gliding() == (index < 3)
  }

  compressor.change_program(flat(5.0, cut_db: 0.0))
  _ = play(edit compressor, band_7_hz, 60.0, 200ms)
  expect compressor.reading().volume_db == -10.0 and has_gain(compressor, -5.0)
}

// Has heard 3 s of band 7's tone at a volume of +20.
fn turned_up(program: Program, discomfort_db: Int, tone_db: F64) -> Compressor {
  var compressor = made(program, 16_000, bearing(discomfort_db))
  compressor.set_volume(20.0)
  _ = play(edit compressor, band_7_hz, tone_db, 3s)
  compressor
}

test "noise doesn't swell in a glide from a program that a limit holds back" {
  (discomfort_db, tone_db, from_db, gain_db) = each((90, 70.0, 20.0, 0.0), (140, 20.0, 80.0, 60.0))
  var compressor = turned_up(flat(from_db, cut_db: 20.0), discomfort_db, tone_db)
  expect has_gain(compressor, gain_db)

  compressor.change_program(flat(from_db - 40.0, cut_db: 0.0), 400ms)
  for _ in 0..25 {
    _ = play(edit compressor, band_7_hz, tone_db, 20ms)
    expect has_gain(compressor, gain_db)
  }
}

test "a glide from such a program is even, and a second one sets out from the gain reached" {
  var compressor = turned_up(flat(20.0, cut_db: 0.0), 90, 70.0)
  compressor.change_program(flat(-20.0, cut_db: 0.0), 400ms)
  for (length, gain_db) in [(0ms, 20.0), (100ms, 15.0), (100ms, 10.0)] {
    _ = play(edit compressor, band_7_hz, 70.0, length)
    expect has_gain(compressor, gain_db)
  }

  compressor.change_program(flat(-20.0, cut_db: 0.0), 400ms)
  for (length, gain_db) in [(1ms, 10.0), (199ms, 5.0), (201ms, 0.0)] {
    _ = play(edit compressor, band_7_hz, 70.0, length)
    expect has_gain(compressor, gain_db)
  }
}

test "if the volume moves after a second change, the gain that it set out from moves too" {
  var compressor = turned_up(flat(20.0, cut_db: 0.0), 90, 70.0)
  compressor.change_program(flat(-20.0, cut_db: 0.0), 400ms)
  _ = play(edit compressor, band_7_hz, 70.0, 200ms)
  expect has_gain(compressor, 10.0)

  compressor.change_program(flat(-20.0, cut_db: 0.0), 2s)
  compressor.set_volume(0.0)
  for (length, gain_db) in [(50ms, 4.8), (50ms, -0.4), (100ms, -2.0), (800ms, -10.0)] {
    _ = play(edit compressor, band_7_hz, 70.0, length)
    expect has_gain(compressor, gain_db)
  }
}

// The gains are high, so that even the deepest cut leaves one whose last bit is under 0.01 dB.
fn any_gains_and_cuts(edit rng: Rng) -> Program {
  var program = flat(0.0)
  for edit band in program.bands {
    band.curve = Curve.flat(40.0 + 40.0 * rng.float())
    band.noise_cut_db = F64(rng.below(61))
  }

  program
}

// Two more compressors hear the same sound, and each has had one of the programs all along.
test "in any glide, noise goes evenly from one program's gain to the other's" (seed: u32) {
  var rng = random.new(seed)
  (from, to) = (any_gains_and_cuts(edit rng), any_gains_and_cuts(edit rng))
  settings = Settings { ..wide_open(16_000), steady_time: 1ms, steady_tolerance_db: 140.0 }
  var first = Compressor(settings, tolerant, from), second = Compressor(settings, tolerant, to)

  // The change may come while the deeper cuts are still fading in.
  lead_in = white_noise(40.0, 1ms * (2 + rng.below(3200)), 16_000)
  _ = first.process(lead_in)
  _ = second.process(lead_in)
  steps = 1 + rng.below(1 << rng.below(10))
  var gliding = copy first
  gliding.change_program(to, 500us * steps)

  sound = white_noise(40.0, 500us * (steps + 10), 16_000)
  (starts, ends) = (first.process_traced(sound, 8).trace, second.process_traced(sound, 8).trace)
  for step, reading in gliding.process_traced(sound, 8).trace {
    share = F64(min(step, steps)) / F64(steps)
    for k, band in reading.bands {
      even_db = (1.0 - share) * starts[step].bands[k].gain_db + share * ends[step].bands[k].gain_db
      has_faded_in = starts[0].bands[k].noise_cut_db == from.bands[k].noise_cut_db
        and ends[0].bands[k].noise_cut_db == to.bands[k].noise_cut_db

      expect band.is_noise and band.gain_db < even_db + 0.02
      if has_faded_in or step >= steps { expect band.gain_db > even_db - 0.02 }
    }
  }
}

// These gains never rise with the level. They leave room for a cut before the last bit matters.
fn any_high_gains(edit rng: Rng) -> Program {
  var program = flat(0.0)
  for edit band in program.bands {
    loud_db = 20.0 + 60.0 * rng.float()
    quiet_db = min(loud_db + 60.0 * rng.float(), 80.0)
    curve =
      Curve([Point { level_db: 20, gain_db: quiet_db }, Point { level_db: 80, gain_db: loud_db }])
    band = BandProgram { curve, attack: 0s, release: 0s, noise_cut_db: F64(rng.below(16)) }
  }

  program
}

// One step of a sound that keeps every band's level still, if it is repeated.
fn any_cycle(edit rng: Rng) -> List<i16> {
  size = 10.0.pow(1.5 + 2.0 * rng.float())
  List.filled_by(8, _ => to_sample(size * (2.0 * rng.float() - 1.0)))
}

fn repeated(cycle: [i16], steps: Int) -> List<i16> {
  List.filled_by(8 * steps, at => cycle[at % 8])
}

// Each program also has a compressor of its own, which shows the gain that it would give.
test "at any volume, each glide goes evenly from the gain reached to its program's" (seed: u32) {
  set_time_limit(120s)
  var rng = random.new(seed), listener = tolerant
  for edit band in listener.bands { band.discomfort_db = 105 + rng.below(36) }
  settings = Settings { ..wide_open(16_000), steady_time: 1ms, steady_tolerance_db: 140.0 }
  programs = List.filled_by(4, _ => any_high_gains(edit rng))
  volume_db = [20.0, 20.0 * rng.float(), 30.0 * rng.float() - 10.0][rng.below(3)]

  // The volume has arrived after 200 ms, and the deepest cut after 750.
  has_faded_in = rng.chance(0.7)
  var cycle = any_cycle(edit rng)
  lead_in = repeated(cycle, if has_faded_in { 1520 } else { 400 + rng.below(800) })
  var alone = programs.map(program => Compressor(settings, listener, program))
  for edit compressor in alone {
    compressor.set_volume(volume_db)
    _ = compressor.process(lead_in)
  }

  // How much of the gain reached is each program's.
  var gliding = copy alone[0], weights = [1.0, 0.0, 0.0, 0.0], slack_db = 0.02
  for next in 1..4 {
    steps = 1 + rng.below(1 << rng.below(8))
    gliding.change_program(programs[next], 500us * steps)

    // At another level, a glide that began during another can be out by a table's corners.
    if next == 3 and rng.chance(0.5) { (cycle, slack_db) = (any_cycle(edit rng), 0.5) }

    sound = repeated(cycle, rng.below(steps + 3))
    var traces = List<List<hearing.Reading>>()
    for edit compressor in alone { traces.push(compressor.process_traced(sound, 8).trace) }
    for step, reading in gliding.process_traced(sound, 8).trace {
      share = F64(min(step, steps)) / F64(steps)
      for k, band in reading.bands {
        var reached_db = 0.0
        for at, weight in weights { reached_db += weight * traces[at][step].bands[k].gain_db }
        even_db = (1.0 - share) * reached_db + share * traces[next][step].bands[k].gain_db
        expect band.gain_db < even_db + slack_db
        if has_faded_in { expect band.gain_db > even_db - slack_db }
      }
    }

    weights[next] = F64(min(sound.size / 8, steps)) / F64(steps)
    for at in 0..next { weights[at] *= 1.0 - weights[next] }
  }
}
