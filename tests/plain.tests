// The package against the plain version, sample for sample.

import random { Rng }
import ../compressor { Compressor }
import ../engine/bands { SampleRate, band_center_hz }
import ../fitting { BandProgram, Curve, Hearing, Point }
import ../reaction { measure_reaction }
import ../trial { Trial }
import ./helpers { flat, peak, to_sample, tolerant, tone, two_to_one, wide_open }

fn pick<T: Copy>(edit rng: Rng, choices: [T]) -> T { choices[rng.below(choices.size)] }

fn any_time(edit rng: Rng) -> Duration { pick(edit rng, [0s, 1us, 300us, 5ms, 50ms, 10s]) }

// The steady times are short, so that bands become noise and stop being noise within a test.
fn any_settings(edit rng: Rng) -> Settings {
  Settings {
    sample_rate: pick(edit rng, [16_000, 16_000, 44_100, 192_000, 16_000 + rng.below(176_000)]),
    ceiling: pick(edit rng, [1, 32767, 32767, 1 + rng.below(32767)]),
    full_scale_db: pick(edit rng, [0, 110, 110, 140, rng.below(140)]),
    steady_time: pick(edit rng, [1us, 3ms, 3ms, 20ms, 24h]),
    steady_tolerance_db: pick(edit rng, [0.0, 1.0, 5.0, 5.0, 140.0]),
  }
}

fn any_curve(edit rng: Rng) -> Curve {
  var points = List<Point>(), level_db = rng.below(80)
  while level_db <= 140 {
    usual = rng.float() * 60.0 - 20.0
    points.push(Point { level_db, gain_db: pick(edit rng, [usual, usual, usual, -60.0, 80.0]) })
    level_db += 1 + rng.below(60)
  }

  Curve(points) catch e { panic("{e}") }
}

// Half of the programs are mild, since the limiter would hide a quiet band's last bits.
fn any_program(edit rng: Rng) -> Program {
  var program = flat(0.0)
  is_mild = rng.chance(0.5)
  for edit band in program.bands {
    curve = if is_mild { mild_curve(edit rng) } else { any_curve(edit rng) }
    band = BandProgram {
      curve,
      attack: any_time(edit rng),
      release: any_time(edit rng),
      noise_cut_db: pick(edit rng, [0.0, 0.1, 10.0, 60.0]),
    }
  }

  program
}

fn mild_curve(edit rng: Rng) -> Curve {
  threshold_db = rng.below(60)
  Hearing { threshold_db, discomfort_db: 100 }.suggested_curve()
}

fn any_profile(edit rng: Rng) -> Profile {
  var profile = tolerant
  for edit band in profile.bands { band.discomfort_db = pick(edit rng, [60, 95, 140, 140]) }
  profile
}

// A stretch of silence, noise, a tone or clicks, at any level up to heavy clipping.
fn any_sound(edit rng: Rng) -> List<i16> {
  var sound = List<i16>()
  size = 10.0.pow(rng.float() * 5.5)
  turn = rng.float().powi(2) * 3.14
  kind = rng.below(4)
  for at in 0..rng.below(pick(edit rng, [100, 900, 6000])) {
    value = match kind {
      0 => 0.0
      1 => rng.normal()
      2 => (turn * F64(at)).sin()
      else => if at % 97 == 0 { -1.0 } else { 0.0 }
    }

    sound.push(to_sample(size * value))
  }

  sound
}

// What a caller does between two sounds.
data Changes { volume_db: F64?, glides: List<(Program, Duration)> }

// Some of the volumes are near enough to be reached within a test.
fn any_changes(edit rng: Rng, volume_chance: F64, glide_count: Int) -> Changes {
  volume_db = pick(edit rng, [-20.0, 0.0, 20.0, 40.0 * rng.float() - 20.0, rng.float() - 0.5])
  Changes {
    volume_db: if rng.chance(volume_chance) { some(volume_db) } else { none },
    glides: List.filled_by(glide_count, _ => {
      (any_program(edit rng), pick(edit rng, [0s, 1ms, 20ms, 200ms, 24h]))
    }),
  }
}

// The four types have the same two calls, but share no trait.
fn Compressor.apply(edit self, changes: Changes) {
  if changes.volume_db is some(volume_db) { @set_volume(volume_db) }
  for (program, glide_time) in changes.glides { @change_program(program, glide_time) }
}

fn Plain.apply(edit self, changes: Changes) {
  if changes.volume_db is some(volume_db) { @set_volume(volume_db) }
  for (program, glide_time) in changes.glides { @change_program(program, glide_time) }
}

fn Trial.apply(edit self, changes: Changes) {
  if changes.volume_db is some(volume_db) { @set_volume(volume_db) }
  for (program, glide_time) in changes.glides { @change_program(program, glide_time) }
}

fn PlainTrial.apply(edit self, changes: Changes) {
  if changes.volume_db is some(volume_db) { @set_volume(volume_db) }
  for (program, glide_time) in changes.glides { @change_program(program, glide_time) }
}

fn in_any_blocks(edit compressor: Compressor, sound: [i16], edit rng: Rng) -> List<i16> {
  var output = List<i16>()
  while output.size < sound.size {
    end = min(output.size + rng.below(pick(edit rng, [2, 10, 70, 1000])), sound.size)
    output.append(compressor.process(sound[output.size..end]))
  }

  output
}

test "any sound, in any blocks, through any changes, matches the plain version" (seed: u32) {
  var rng = random.new(seed)
  settings = any_settings(edit rng)
  profile = any_profile(edit rng)
  program = any_program(edit rng)
  var compressor = Compressor(settings, profile, program), plain = Plain(settings, profile, program)
  for _ in 0..6 {
    sound = any_sound(edit rng)
    output = in_any_blocks(edit compressor, sound, edit rng)
    expect output == plain.process(sound)
    expect peak(output) <= settings.ceiling

    changes = any_changes(edit rng, volume_chance: 0.5, glide_count: rng.below(3))
    compressor.apply(changes)
    plain.apply(changes)
  }
}

// The plain version would panic, or differ, if a lane had wrapped.
test "so does a full-scale square wave at the highest gain" {
  sample_rate: SampleRate = each(16_000, 192_000)
  settings = Settings { ..wide_open(sample_rate), full_scale_db: each(0, 140) }
  sound = tone(band_center_hz(each(0, 9, 15)), 250.0, 30ms, sample_rate)
  var compressor = Compressor(settings, tolerant, flat(80.0))
  var plain = Plain(settings, tolerant, flat(80.0))
  expect compressor.process(sound) == plain.process(sound)
}

test "so do the highest and the lowest gain, at either end of the volume's range" {
  settings = Settings { ..wide_open(16_000), full_scale_db: each(0, 140), steady_time: 1ms }
  profile = Profile.uniform(Hearing { threshold_db: 0, discomfort_db: each(60, 140) })
  (program, volume_db) = (flat(each(-60.0, 80.0)), each(-20.0, 20.0))
  sound = tone(band_center_hz(9), 250.0, 300ms, 16_000)
  var compressor = Compressor(settings, profile, program), plain = Plain(settings, profile, program)
  compressor.set_volume(volume_db)
  plain.set_volume(volume_db)
  expect compressor.process_traced(sound, 100) == plain.process_traced(sound, 100)
}

test "traces match the plain version's, to the last bit" (seed: u32) {
  var rng = random.new(seed)
  settings = any_settings(edit rng)
  profile = any_profile(edit rng)
  program = any_program(edit rng)
  var compressor = Compressor(settings, profile, program), plain = Plain(settings, profile, program)
  for _ in 0..4 {
    sound = any_sound(edit rng)
    interval = pick(edit rng, [3, 8, 48, 48, 1 + rng.below(300), Int.max_value()])
    expect compressor.process_traced(sound, interval) == plain.process_traced(sound, interval)
    expect compressor.reading() == plain.reading()
    band = rng.below(16)
    expect compressor.band_reading(band) == plain.band_reading(band)

    changes = any_changes(edit rng, volume_chance: 0.5, glide_count: 1)
    compressor.apply(changes)
    plain.apply(changes)
  }
}

// Any two levels from one bit to full scale.
fn any_step_test(settings: Settings, edit rng: Rng) -> StepTest {
  (lowest, highest) = (max(settings.full_scale_db - 90, 0), settings.full_scale_db)
  quiet_db = pick(edit rng, [lowest, lowest + rng.below(highest - lowest)])
  StepTest {
    quiet_db,
    loud_db: pick(edit rng, [highest, highest - rng.below(highest - quiet_db)]),
    attack_margin_db: pick(edit rng, [0.0, 0.001, 3.0, 3.0, 140.0]),
    release_margin_db: pick(edit rng, [0.0, 0.001, 4.0, 4.0, 140.0]),
  }
}

// The times and rates are low, since the plain version is slow. test/vector-code.sh has long ones.
test "reaction times match the plain version's" (seed: u32) {
  set_time_limit(120s)
  var rng = random.new(seed)
  settings = Settings {
    ..any_settings(edit rng),
    sample_rate: 16_000 + rng.below(8000),
    full_scale_db: pick(edit rng, [110, 140, 1 + rng.below(140)]),
  }

  profile = any_profile(edit rng)
  band = rng.below(16)
  var program = any_program(edit rng)
  program.bands[band].attack = pick(edit rng, [0s, 1us, 300us, 5ms])
  program.bands[band].release = pick(edit rng, [0s, 1us, 300us, 5ms])
  step_test = any_step_test(settings, edit rng)
  expected = plain_reaction(settings, profile, program, band, step_test) catch unsettled {
    answer = ("{measure_reaction(settings, profile, program, band, step_test)}") catch e { "{e}" }
    expect answer == "{unsettled}"

    // Wider margins let the gains be compared all the same.
    widest = StepTest { ..step_test, attack_margin_db: 140.0, release_margin_db: 140.0 }
    expect measure_reaction(settings, profile, program, band, widest)
      == plain_reaction(settings, profile, program, band, widest)
    return
  }

  expect measure_reaction(settings, profile, program, band, step_test) == expected
}

test "the usual rates meet the condition of the proof that the two match" {
  expect has_sound_filters(each(16_000, 44_100, 48_000))
}

// Band 8's first feedback is 43,303,456.50000005 there.
test "so does a rate where a coefficient is almost halfway between two integers" {
  expect has_sound_filters(30_224)
}

test "reaction times match at high rates too, with a full-scale tone" {
  settings = wide_open(each(44_100, 192_000))
  (program, band, step_test) = (two_to_one(1ms, 2ms), each(0, 15), StepTest { loud_db: 110 })
  expect measure_reaction(settings, tolerant, program, band, step_test)
    == plain_reaction(settings, tolerant, program, band, step_test)
}

// Two sounds of one length. Each may be as loud as can be, so long as their sum fits.
fn any_inputs(edit rng: Rng) -> (List<i16>, List<i16>) {
  var speech = any_sound(edit rng), noise = any_sound(edit rng)
  size = max(speech.size, noise.size)
  speech.grow_to(size, 0)
  noise.grow_to(size, 0)
  for at, edit sample in noise { sample = speech[at].saturating_add(sample) - speech[at] }
  (speech, noise)
}

test "a trial's parts match the plain version's, to within rounding" (seed: u32) {
  var rng = random.new(seed)
  settings = any_settings(edit rng)
  profile = any_profile(edit rng)
  program = any_program(edit rng)
  var trial = Trial(settings, profile, program), plain = PlainTrial(settings, profile, program)
  for _ in 0..4 {
    (speech, noise) = any_inputs(edit rng)
    (output, expected) = (trial.process(speech, noise), plain.process(speech, noise))
    expect output.sound == expected.sound
    for at, sound in output.sound {
      expect output.speech[at] + output.noise[at] == sound

      // One part is only rounded. The other also has whatever the sound has beyond the plain parts.
      errors = [
        F64(output.speech[at]) - expected.speech[at],
        F64(output.noise[at]) - expected.noise[at],
      ]
      expect min(errors[0].abs(), errors[1].abs()) <= 0.501

      // That is the sound's own rounding, and the filters', which 80 dB of gain makes much larger.
      expect (errors[0] + errors[1]).abs() <= 1.0 + 0.05 * expected.highest_gains[at]
    }

    changes = any_changes(edit rng, volume_chance: 0.5, glide_count: 1)
    trial.apply(changes)
    plain.apply(changes)
  }
}

// Half of the rates are low, since only there is the sound long enough for many frames.
test "a trial's report matches the plain version's, and blocks change nothing" (seed: u32) {
  set_time_limit(120s)
  var rng = random.new(seed)
  var settings = any_settings(edit rng)
  if rng.chance(0.5) { settings.sample_rate = 16_000 + rng.below(100) }
  profile = any_profile(edit rng)
  program = any_program(edit rng)
  var trial = Trial(settings, profile, program), plain = PlainTrial(settings, profile, program)
  var split = copy trial, speech_parts = List<F64>(), noise_parts = List<F64>()
  for _ in 0..12 {
    (speech, noise) = any_inputs(edit rng)
    output = trial.process(speech, noise)
    _ = plain.process(speech, noise)
    speech_parts.append(output.speech.map(F64))
    noise_parts.append(output.noise.map(F64))

    var start = 0
    while start < speech.size {
      end = min(start + rng.below(pick(edit rng, [2, 10, 70, 1000])), speech.size)
      piece = split.process(speech[start..end], noise[start..end])
      expect piece.speech == output.speech[start..end] and piece.noise == output.noise[start..end]
      start = end
    }

    changes = any_changes(edit rng, volume_chance: 0.2, glide_count: Int(rng.chance(0.3)))
    trial.apply(changes)
    split.apply(changes)
    plain.apply(changes)

    if rng.chance(0.1) {
      trial.restart_report()
      split.restart_report()
      plain.restart_report()
      (speech_parts, noise_parts) = ([], [])
    }
  }

  report = trial.report()
  expect split.report() == report
  expect balances_agree(report.input, plain.input_balance())
  expect balances_agree(report.output, plain.balance(speech_parts, noise_parts))
  for k, band in report.bands { expect bands_agree(band, plain.band_report(k)) }
}
