// The plain version: one band and one sample at a time, in checked 64-bit arithmetic, with no
// lanes, wrapping operators or blocks.
//
// It only takes the records that a caller passes and gets back from the package. Its coefficients,
// times and tables come from design.stet.

part plain_trial, proofs/bands, proofs/programs, proofs/whole

import math { tau }
import ../compressor { Compressor, Reading, Settings, Traced }
import ../engine/amplifier { BandReading }
import ../fitting { BandProgram, Curve, Hearing, LevelDb, Profile, Program }
import ../reaction { Reaction, StepTest, UnsettledGain }
import ../report { Balance, BandReport }
import ./design {
  band_sections, curve_gain_db, db_per_step, edges_hz, fixed, step_share, whole_steps,
}

// These are only for the claims that it matches the engine.
import ../engine/bands as engine_bands { SampleRate, scaled }
import ../engine/decibels as engine_decibels {
  Level, Levels, blended, gain_of, largest_gain, level_of,
}
import ../engine/filters { FilterBank, band_is_exact, bank_goes_on_fitting }
import ../engine/follower { Follower, masked_by }
import ../engine/glide { Glide, GlideTime, Shortfalls, shortfall_in }
import ../engine/headroom { Cascade, Coefficients, Exact, at_rest, design_of, has_headroom }
import ../engine/limiter { Limiter, decay_at }
import ../engine/mixer { Mixer }
import ../engine/proofs/sums { mix_is_exact }
import ../engine/state { Control, Lanes, State, sample_ramps, silence }
import ../engine/steps as engine_steps { share_for, steps_in }
import ../engine/tuning { Tuning, capped }
import ../engine/volume { Volume, VolumeDb, is_toward }

const one_db = 1 << 22
const whole = 1 << 30

data Section { drive: Int, damping: Int, feedback: Int, band_pass: Int = 0, low_pass: Int = 0 }

fn Section.new(given: design.Coefficients) -> Section {
  Section { drive: given.drive, damping: given.damping, feedback: given.feedback }
}

fn Section.filter(edit self, input: Int) -> Int {
  claim (@exact(), result) == (old self).exact().next(input)

  change = @drive * (input - (@low_pass >> 24)) - @damping * (@band_pass >> 24)
  output = (@band_pass + change) >> 24
  @band_pass += 2 * change
  @low_pass += @feedback * output
  output
}

// One band's part of a program.
data Rules { gains: List<Int>, attack: Int, release: Int, noise_cut: Int }

fn Rules.new(program: BandProgram, hearing: Hearing, rate: SampleRate) -> Rules {
  claim result.is_for(program, hearing, rate)

  Rules {
    gains: List.filled_by(187, level => table_gain(program.curve, hearing, level)),
    attack: step_share(program.attack, rate),
    release: step_share(program.release, rate),
    noise_cut: fixed(program.noise_cut_db, 22),
  }
}

fn table_gain(curve: Curve, hearing: Hearing, level: Int) -> Int {
  claim if 0 <= level < 187 { result == capped(curve, hearing.discomfort_db, level) }

  min(fixed(curve_gain_db(curve, level), 22), (hearing.discomfort_db - level) * one_db)
}

fn look_up(table: [Int], level: Int) -> Int {
  claim result == on_line(table, level)

  below = table[level / one_db]
  above = table[level / one_db + 1]
  below + ((above - below) * (level % one_db)).floor_div(one_db)
}

fn Rules.toward(self, other: Rules, share: Int) -> Rules {
  claim result.is_between(self, other, share)

  Rules {
    gains: List.filled_by(@gains.size, level => between(@gains[level], other.gains[level], share)),
    attack: between(@attack, other.attack, share),
    release: between(@release, other.release, share),
    noise_cut: between(@noise_cut, other.noise_cut, share),
  }
}

fn between(from: Int, to: Int, share: Int) -> Int {
  claim result == blended(from, to, share)

  from + ((to - from) * share).floor_div(whole)
}

fn decibels(magnitude: Int) -> Int {
  claim if 0 <= magnitude < 1 << 31 { result == level_of(i32(magnitude)) }

  if magnitude == 0 { return 0 }
  octaves = magnitude.bit_width() - 1
  fraction = (magnitude << 15 >> octaves) - 32768
  proof if 0 < magnitude < 1 << 31 { finds_the_same_bits(u32(magnitude)) }
  bow = fraction * (32768 - fraction) / 32768
  octaves * 25_252_226 + (fraction + bow * (13856 - fraction * 5125 / 32768) / 32768) * 771
}

fn linear_gain(db: Int) -> Int {
  claim if -206 * one_db <= db <= 80 * one_db { result == gain_of(i32(db)) }

  octaves = (db * 5_573_270) >> 32
  fraction = octaves.floor_mod(32768)
  bow = fraction * (32768 - fraction) / 32768
  power = 32768 + fraction - bow * (9978 + fraction * 2562 / 32768) / 32768
  (power << 15) >> (16 - octaves.floor_div(32768))
}

// The numbers that all bands share.
data Constants {
  calibration: Int,
  average_share: Int,
  settling_steps: Int,
  needed_steps: Int,
  tolerance: Int,
  drift_share: Int,
  deepen_by: Int,
  lift_by: Int,
}

fn Constants.new(settings: Settings) -> Constants {
  claim result.is_for(settings)

  rate = settings.sample_rate
  Constants {
    calibration: settings.full_scale_db * one_db - decibels(32768 * 1024),
    average_share: step_share(40ms, rate),
    settling_steps: whole_steps(80ms, rate),
    needed_steps: whole_steps(settings.steady_time, rate),
    tolerance: fixed(settings.steady_tolerance_db, 22),
    drift_share: step_share(1s, rate),
    deepen_by: db_per_step(20.0, rate),
    lift_by: db_per_step(1000.0, rate),
  }
}

data Noise {
  average: Int = 0,
  estimate: Int = 0,
  wait_starts: Int = 0,
  allowance: Int = 0,
  cut: Int = 0,
}

fn Noise.step(edit self, steps: Int, envelope: Int, depth: Int, constants: Constants) {
  claim every lane: Lane {
    (control, k) = (lane.lanes.control, lane.k)
    if (old self).matches(control, k, steps - 1)
        and constants.matches(control)
        and envelope == control.follower.envelope(k)
        and depth == depth_of(control, k) {
      @matches(control.stepped(), k, steps)
    }
  } by {
    lane_steps(lane.lanes.control, lane.k)
  }

  @average = between(@average, envelope, constants.average_share)
  if (@average - @estimate).abs() > constants.tolerance {
    (@estimate, @wait_starts) = (@average, steps + constants.settling_steps)
  } else if steps == @wait_starts {
    @estimate = @average
  } else if steps - @wait_starts > constants.needed_steps {
    @estimate = between(@estimate, @average, constants.drift_share)
  }

  if steps - @wait_starts >= constants.needed_steps {
    @allowance = min(@allowance + constants.deepen_by, 60 * one_db)
    @cut = min(depth, @allowance)
  } else {
    @cut = max(@cut - constants.lift_by, 0)
    @allowance = @cut
  }
}

data Band {
  sections: [Section; 4],
  from: Rules,
  to: Rules,

  // At each whole level, how far under `from` and the volume the gain was when the glide began.
  shortfalls: List<Int> = List.filled(187, 0),

  discomfort: Int,
  window_steps: Int,
  this_window: Int = 0,
  last_window: Int = 0,
  level: Int = 0,
  noise: Noise = Noise {},

  // The linear gains at the start and the end of this step.
  start_gain: Int,
  end_gain: Int,

  // The gain that the last sample got, in eighths.
  gain: Int,
}

fn Band.new(band: Int, rules: Rules, hearing: Hearing, rate: Int) -> Band {
  claim result.is_new(band, rate) and result.to == rules
  claim result.discomfort == hearing.discomfort_db * one_db

  [a, b, c, d] = band_sections(band, rate)
  gain = linear_gain(look_up(rules.gains, 0))
  Band {
    sections: [Section(a), Section(b), Section(c), Section(d)],
    from: rules,
    to: rules,
    discomfort: hearing.discomfort_db * one_db,
    window_steps: rate.ceil_div(2 * edges_hz[band] * 8),
    start_gain: gain,
    end_gain: gain,
    gain: 8 * gain,
  }
}

// `place` counts this step's samples, from 1 to 8.
fn Band.amplify(edit self, sample: i16, place: Int) -> Int {
  claim every lane: Lane {
    if (old self).matches(lane)
        and place == lane.place + 1
        and lane.lanes.bank.always_fits()
        and lane.lanes.is_on_course() {
      @matches(lane.amplified(sample))
        and result
          == Int(lane.lanes.bank.next(sample).1[lane.k]) * lane.lanes.mixer.ramped().gains[lane.k]
    }
  } by {
    band_is_exact(lane.lanes.bank, sample, lane.k)
    sample_ramps(lane.lanes, sample, lane.k)
  }

  var signal = Int(sample) * 1024
  for edit section in @sections { signal = section.filter(signal) }
  prove (@cascade(), signal) == (old self).cascade().next(sample)
  @this_window = max(@this_window, signal.abs())
  @gain = @start_gain * (8 - place) + @end_gain * place
  signal * @gain
}

// What a program alone would give at this level and volume.
fn Band.given_by(self, rules: Rules, level: Int, volume: Int) -> Int {
  min(min(look_up(rules.gains, level) + volume, 80 * one_db), @discomfort - level)
}

fn Band.gain_db(self, level: Int, share: Int, volume: Int) -> Int {
  claim result == @band_gain(level, share, volume)

  given = @given_by(@from, level, volume)
  added = max(given - look_up(@from.gains, level), 0)
  first = given - look_up(@shortfalls, level).clamp(0, added)
  between(first, @given_by(@to, level, volume), share)
}

// What a glide from `from` needs to set out from the gain reached: at each whole level that a band
// can have, and exactly at the level that it has now.
fn Band.shortfalls_under(self, from: Rules, share: Int, volume: Int) -> List<Int> {
  claim @hands_over(result, from, share, volume)

  var table = List.filled_by(187, whole_db => {
    if whole_db == 186 { 0 } else { @shortfall(from, whole_db * one_db, share, volume) }
  })

  miss = @shortfall(from, @level, share, volume) - look_up(table, @level)
  table[@level / one_db] += miss
  table[@level / one_db + 1] += miss
  table
}

fn Band.shortfall(self, from: Rules, level: Int, share: Int, volume: Int) -> Int {
  claim result == @shortfall_at(from, level, share, volume)

  @given_by(from, level, volume) - @gain_db(level, share, volume)
}

fn Band.envelope(self, constants: Constants) -> Int {
  claim every lane: Lane {
    if @matches(lane) and constants.matches(lane.lanes.control) {
      result == lane.lanes.control.follower.envelope(lane.k)
    }
  }

  max(decibels(max(@this_window, @last_window)) + constants.calibration, 0)
}

// A band's own envelope, or another band's if that is louder once 16 dB has come off for the next
// band, and 6 dB for each one further.
fn loudest_for(envelopes: [Int], k: Int) -> Int {
  claim every row: Levels {
    if has_envelopes(envelopes, row) and 0 <= k < 16 { result == masked_by(row, k, 16) }
  }

  var loudest = envelopes[k]
  for other, envelope in envelopes {
    invariant every row: Levels {
      if has_envelopes(envelopes, row) and 0 <= k < 16 { loudest == masked_by(row, k, other) }
    }

    if other == k { continue }
    further = (other - k).abs() - 1
    loudest = max(loudest, envelope - (16 + 6 * further) * one_db)
  }

  loudest
}

fn Band.step(edit self, loudest: Int, steps: Int, share: Int, volume: Int, constants: Constants) {
  claim every lane: Lane {
    if (old self).is_due(lane, loudest, steps, share, volume, constants) { @matches(lane.ended()) }
  }

  envelope = @envelope(constants)
  if steps % @window_steps == 0 { (@last_window, @this_window) = (@this_window, 0) }

  attack = between(@from.attack, @to.attack, share)
  release = between(@from.release, @to.release, share)
  @level = between(@level, loudest, if loudest > @level { attack } else { release })
  @noise.step(steps, envelope, between(@from.noise_cut, @to.noise_cut, share), constants)

  gain_db = @gain_db(@level, share, volume)
  (@start_gain, @end_gain) = (@end_gain, linear_gain(gain_db - @noise.cut))

  prove every lane: Lane {
    if (old self).is_due(lane, loudest, steps, share, volume, constants) { @matches(lane.ended()) }
  } by {
    (control, k) = (lane.lanes.control, lane.k)
    next = control.stepped()
    prove (old self).has_control(control, k, steps - 1)
    lane_steps(control, k)
    reads_the_table(@from, control.glide.from, k, next.follower.levels[k])
    reads_the_table(@to, control.glide.to, k, next.follower.levels[k])
    prove next.volume.discomforts == control.volume.discomforts
    prove (next.glide.from, next.glide.to) == (control.glide.from, control.glide.to)
    prove next.glide.shortfalls == control.glide.shortfalls
    gains_match(old self, next.glide, next.volume, k, next.follower.levels[k])
    prove envelope == control.follower.envelope(k)
    prove @has_level(next.follower, k, steps)
    prove gain_db - @noise.cut == next.gain_db(k)
    prove @end_gain == next.goals()[k] and 0 <= @end_gain <= largest_gain
    prove @has_gain(lane.ended().lanes.mixer, k, 0)
  }
}

pub type Plain {
  pub readonly settings: Settings,
  pub readonly profile: Profile,
  bands: List<Band>,
  constants: Constants,
  decay: Int,
  peak: Int = 0,
  samples: Int = 0,
  volume_db: VolumeDb = 0.0,
  wanted_volume_db: VolumeDb = 0.0,

  // It starts as if a glide had just ended.
  glide_starts: Int = -1,
  glide_steps: Int = 1,
}
  claim every pub method {
    identical(@settings, old @settings) and @profile == old @profile
  }

pub fn Plain.new(settings: Settings, profile: Profile, program: Program) -> Plain {
  claim identical(result.settings, settings)
    and result.profile == profile
    and result.is_new(program)

  rate = settings.sample_rate
  bands = List.filled_by(16, k => {
    Band(k, Rules(program.bands[k], profile.bands[k], rate), profile.bands[k], rate)
  })

  decay = fixed((-1.0 / (0.02 * F64(rate))).exp(), 18)
  Plain { settings, profile, bands, constants: Constants(settings), decay }
}

fn Plain.glide_share(self) -> Int {
  min((@samples / 8 - @glide_starts) * whole / @glide_steps, whole)
}

pub fn Plain.change_program(edit self, program: Program, glide_time: Duration) {
  claim @has_changed(old self, program, glide_time)

  (share, volume) = (@glide_share(), fixed(@volume_db, 22))
  for k, edit band in @bands {
    from = band.from.toward(band.to, share)
    band.shortfalls = if share < whole {
      band.shortfalls_under(from, share, volume)
    } else {
      List.filled(187, 0)
    }

    band.from = from
    band.to = Rules(program.bands[k], @profile.bands[k], @settings.sample_rate)
  }

  @glide_starts = @samples / 8
  @glide_steps = max(whole_steps(glide_time, @settings.sample_rate), 1)
}

pub fn Plain.set_volume(edit self, volume_db: VolumeDb) {
  claim @has_turned(old self, volume_db)

  @wanted_volume_db = volume_db
}

// In a step of 8 samples, a volume gets as near as 100 dB a second can take it.
fn next_volume(volume_db: VolumeDb, wanted_db: VolumeDb, rate: SampleRate) -> VolumeDb {
  claim is_toward(result, volume_db, wanted_db, 800.0 / F64(rate))

  reach = 800.0 / F64(rate)
  if wanted_db > volume_db + reach { return volume_db + reach }
  if wanted_db < volume_db - reach { return volume_db - reach }
  wanted_db
}

pub fn Plain.next(edit self, sample: i16) -> i16 {
  claim every state: State {
    if (old self).matches(state) {
      @matches(state.next(sample).0) and result == state.next(sample).1
    }
  }

  sum = amplify_bands(edit @bands, sample, @samples)
  @samples += 1
  spec amplified = self
  if @samples % 8 == 0 {
    @volume_db = next_volume(@volume_db, @wanted_volume_db, @settings.sample_rate)
    step_bands(edit @bands, @samples / 8, @glide_share(), fixed(@volume_db, 22), @constants)
  }

  output = @limit(sum >> 19)

  prove every state: State {
    if (old self).matches(state) {
      @matches(state.next(sample).0) and output == state.next(sample).1
    }
  } by {
    (lanes, next) = (state.lanes.amplified(sample), state.lanes.next(sample))
    mix_is_exact(state.lanes, sample)
    bank_goes_on_fitting(state.lanes.bank, sample)
    if @samples % 8 == 0 {
      step_ends(lanes)
      constants_stay(@constants, lanes.control)
      volumes_match(amplified, lanes.control.volume)
      shares_match(amplified, lanes.control.glide.stepped())
    }

    prove @constants.matches(next.control) and @has_glide(next.control.glide)
  }

  output
}

fn amplify_bands(edit bands: [Band], sample: i16, position: Int) -> Int {
  spec steps = position / 8
  spec place = position % 8

  claim every lanes: Lanes {
    if can_amplify(old bands, lanes, steps, place) {
      bands_match(bands, 16, lanes.amplified(sample), steps, place + 1)
        and result == lanes.mixer.ramped().sum_of(lanes.bank.next(sample).1, 16)
    }
  }

  var sum = 0
  for k, edit band in bands {
    invariant every lanes: Lanes {
      if can_amplify(old bands, lanes, steps, place) {
        bands_match(bands, k, lanes.amplified(sample), steps, place + 1)
          and sum == lanes.mixer.ramped().sum_of(lanes.bank.next(sample).1, k)
      }
    }

    sum += band.amplify(sample, position % 8 + 1)
  }

  sum
}

fn step_bands(edit bands: [Band], steps: Int, share: Int, volume: Int, constants: Constants) {
  claim every lanes: Lanes {
    if can_step(old bands, lanes, steps, share, volume, constants) {
      bands_match(bands, 16, stepped(lanes), steps, 0)
    }
  }

  envelopes = bands.map(band => band.envelope(constants))
  prove every lanes: Lanes {
    if can_step(bands, lanes, steps, share, volume, constants) {
      has_envelopes(envelopes, lanes.control.follower.envelopes())
    }
  }

  for k, edit band in bands {
    invariant every lanes: Lanes {
      if can_step(old bands, lanes, steps, share, volume, constants) {
        bands_match(bands, k, stepped(lanes), steps, 0)
      }
    }

    band.step(loudest_for(envelopes, k), steps, share, volume, constants)
  }
}

fn Plain.limit(edit self, mix: Int) -> i16 {
  claim every limiter: Limiter {
    if (old self).has_limiter(limiter) and mix.abs() <= 1 << 44 {
      @has_limiter(limiter.next(mix).0) and result == limiter.next(mix).1
    }
  }

  @peak = max(mix.abs(), (@peak * @decay) >> 18)
  is_too_loud = @peak > @settings.ceiling * 256
  i16(if is_too_loud { mix * @settings.ceiling / @peak } else { (mix + 128).floor_div(256) })
}

pub fn Plain.process(edit self, input: [i16]) -> List<i16> {
  claim every state: State {
    if (old self).matches(state) {
      @has_followed(state, input, result) and result.size == input.size
    }
  }

  var output = List<i16>()
  for at, sample in input {
    invariant output.size == at
    invariant every state: State {
      if (old self).matches(state) { @has_followed(state, input, output) }
    }

    output.push(@next(sample))
  }

  output
}

fn Band.reading(self, steps: Int, constants: Constants) -> BandReading {
  BandReading {
    level_db: F64(@level) / F64(one_db),
    gain_db: 20.0 * (F64(@gain) / F64(1 << 17)).log10(),
    noise_estimate_db: F64(@noise.estimate) / F64(one_db),
    is_noise: steps - @noise.wait_starts >= constants.needed_steps,
    noise_cut_db: F64(@noise.cut) / F64(one_db),
  }
}

pub fn Plain.band_reading(self, band: Int) -> BandReading {
  claim every state: State {
    if @matches(state) and 0 <= band < 16 { identical(result, state.lanes.reading(band)) }
  } by {
    prove @bands[band].matches(Lane {
      lanes: state.lanes,
      k: band,
      steps: @samples / 8,
      place: @samples % 8,
    })
  }

  @bands[band].reading(@samples / 8, @constants)
}

pub fn Plain.reading(self) -> Reading {
  claim every state: State {
    if @matches(state) { result.volume_db == state.lanes.control.volume.now_db }
  }

  var bands = [@band_reading(0); 16]
  for band in 1..16 { bands[band] = @band_reading(band) }
  excess = max(F64(@peak) / F64(@settings.ceiling * 256), 1.0)
  Reading {
    position: @samples,
    bands,
    limiter_cut_db: 20.0 * excess.log10(),
    volume_db: @volume_db,
  }
}

pub fn Plain.process_traced(edit self, input: [i16], interval: Int) -> Traced {
  var traced = Traced { sound: [], trace: [] }
  for sample in input {
    traced.sound.push(@next(sample))
    if @samples % interval == 0 { traced.trace.push(@reading()) }
  }

  traced
}

// Runs all sixteen bands, and reads the gain in dB after every step.
pub fn plain_reaction(
  settings: Settings,
  profile: Profile,
  program: Program,
  band: Int,
  step_test: StepTest,
) -> Reaction {
  var tested = copy program
  tested.bands[band].noise_cut_db = 0.0
  var plain = Plain(settings, profile, tested)
  length = max(tested.bands[band].attack, tested.bands[band].release) * 12 + 100ms
  steps = whole_steps(length, settings.sample_rate)
  _ = plain.play_tone(band, step_test.quiet_db, steps)
  loud = plain.play_tone(band, step_test.loud_db, steps)
  plain.check_settled(band, step_test.loud_db, step_test.attack_margin_db)
  quiet = plain.play_tone(band, step_test.quiet_db, steps)
  plain.check_settled(band, step_test.quiet_db, step_test.release_margin_db)
  Reaction {
    attack: plain.settling_time(loud, step_test.attack_margin_db),
    release: plain.settling_time(quiet, step_test.release_margin_db),
    quiet_gain_db: quiet[steps - 1],
    loud_gain_db: loud[steps - 1],
  }
}

fn Plain.play_tone(edit self, band: Int, level_db: Int, steps: Int) -> List<F64> {
  peak = 32768.0 * 10.0.pow(F64(level_db - @settings.full_scale_db) / 20.0)
  cycles_per_sample = F64(edges_hz[band] * edges_hz[band + 1]).sqrt() / F64(@settings.sample_rate)
  var gains = List<F64>()
  for _ in 0..steps {
    for _ in 0..8 {
      phase = (cycles_per_sample * F64(@samples)).floor_mod(1.0)
      _ = @next(i16((peak * (tau * phase).sin()).round().to_int_clamped(-32768, 32767)))
    }

    gains.push(@band_reading(band).gain_db)
  }

  gains
}

// Fails if another half second of the tone would move the gain by more than the margin.
fn Plain.check_settled(self, band: Int, level_db: LevelDb, margin_db: F64) {
  settled = @band_reading(band).gain_db
  var held = copy self
  later = held.play_tone(band, level_db, whole_steps(500ms, @settings.sample_rate))
  if later.any(gain => (gain - settled).abs() > margin_db) { fail UnsettledGain { level_db } }
}

fn Plain.settling_time(self, gains: [F64], margin_db: F64) -> Duration {
  settled = gains[gains.size - 1]
  last = gains.find_last_where(gain => (gain - settled).abs() > margin_db) else return 0s
  1us * ((last + 1) * 8_000_000 / @settings.sample_rate)
}
