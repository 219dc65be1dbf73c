// Everything that runs in the lanes, from splitting the sound to adding its bands up again.
//
// No stage depends on a later one. So a run of several steps goes through one stage at a time,
// which keeps that stage's state in registers and lets the processor overlap its steps. Each stage
// is a `simd fn` that ordinary code calls, since inlining it would have it store its state after
// every step.

import ./bands { Band, Row, band_count }
import ./decibels { Levels, Share, gain_of, to_db }
import ./filters { FilterBank }
import ./follower { Follower }
import ./glide { Glide }
import ./limiter { Mix }
import ./mixer { Mixer }
import ./noise { NoiseReducer }
import ./steps { run_samples, run_steps, step_samples }
import ./tuning { Tuning }

pub type Amplifier {
  bank: FilterBank,
  follower: Follower,
  noise: NoiseReducer,
  pub glide: Glide,
  mixer: Mixer,
  run: Run = Run {},
}

// What the stages pass to each other. Nothing here lasts from one run to the next.
type Run {
  signals: [i32; run_samples * band_count + 1] = [0; run_samples * band_count + 1],

  // These have an item for each step.
  peaks: [Row; run_steps] = [[0; band_count]; run_steps],
  shares: [Share; run_steps] = [0; run_steps],
  levels: [Levels; run_steps] = [[0; band_count]; run_steps],
  averages: [Levels; run_steps] = [[0; band_count]; run_steps],
  gains: [Row; run_steps] = [[0; band_count]; run_steps],
}

type StepCount = Int where 1 <= it <= run_steps

// What one band is doing at one moment. Levels are in dB SPL.
pub data BandReading {
  level_db: F64,

  // The gain that the last sample really got, after any noise cut and before the limiter. It is
  // minus infinity if the band was muted, as it is below -84 dB.
  gain_db: F64,

  noise_estimate_db: F64,
  is_noise: Bool,
  noise_cut_db: F64,
}

// It starts as if it had heard silence.
pub fn Amplifier.new(
  take bank: FilterBank,
  take follower: Follower,
  take noise: NoiseReducer,
  tuning: Tuning,
) -> Amplifier {
  var gains = [i32(0); band_count]
  for k in 0..band_count { gains[k] = gain_of(tuning.gain_at(k, follower.levels[k])) }
  Amplifier { bank, follower, noise, glide: Glide(tuning), mixer: Mixer(gains) }
}

// Takes one sample, for a step that is split between two blocks.
pub inline fn Amplifier.amplify(edit self, sample: i16) -> Mix {
  signal = @bank.split(sample)
  @follower.hear(signal)
  @mixer.mix(signal)
}

// Ends a step whose samples went through `amplify`.
pub simd fn Amplifier.end_step(edit self) {
  @run.peaks[0] = [0; band_count]
  @plan_gains(1)
  @mixer.aim(@run.gains[0])
}

// Takes a run of whole steps.
pub inline fn Amplifier.amplify_run(edit self, input: [i16], edit mixes: [Int]) {
  require 0 < input.size <= run_samples, input.size % step_samples == 0, mixes.size == input.size

  count = input.size / step_samples
  @bank.split_steps(input, edit @run.signals, edit @run.peaks[..count])
  @plan_gains(count)
  @mixer.mix_steps(@run.signals, @run.gains[..count], edit mixes)
}

// From each step's peaks, works out the linear gains that the step after it ramps to.
inline fn Amplifier.plan_gains(edit self, count: StepCount) {
  for step in 0..count { @run.shares[step] = @glide.step() }
  follow_levels(edit @follower, @glide, edit @run, count)
  choose_gains(edit @noise, @glide, edit @run, count)
}

// These two aren't methods, since the compiler only keeps a small record in registers.
simd fn follow_levels(edit follower: Follower, glide: Glide, edit run: Run, count: StepCount) {
  for step in 0..count {
    follower.hear(run.peaks[step])
    follower.step(glide.attack(run.shares[step]), glide.release(run.shares[step]))
    (run.levels[step], run.averages[step]) = (follower.levels, follower.averages)
  }
}

simd fn choose_gains(edit noise: NoiseReducer, glide: Glide, edit run: Run, count: StepCount) {
  for step in 0..count {
    noise.step(run.averages[step], glide.noise_cuts(run.shares[step]))
    gains_db = glide.gains_at(run.levels[step], run.shares[step])
    for k in 0..band_count { run.gains[step][k] = gains_db[k] - noise.cuts[k] }
  }

  for step in 0..count {
    var gains = [i32(0); band_count]
    for k in 0..band_count { gains[k] = gain_of(run.gains[step][k]) }
    run.gains[step] = gains
  }
}

pub fn Amplifier.reading(self, band: Band) -> BandReading {
  BandReading {
    level_db: to_db(@follower.levels[band]),
    gain_db: @mixer.gain_db(band),
    noise_estimate_db: to_db(@noise.estimates[band]),
    is_noise: @noise.is_noise(band),
    noise_cut_db: to_db(@noise.cuts[band]),
  }
}

// Gives every band's `reading`. Each kind of number is converted as a row, which is much faster.
pub inline fn Amplifier.read_all(self, edit readings: [BandReading; band_count]) {
  var levels = [0.0; band_count], gains = [0.0; band_count]
  var estimates = [0.0; band_count], cuts = [0.0; band_count]
  for k in 0..band_count {
    levels[k] = to_db(@follower.levels[k])
    gains[k] = @mixer.gain_db(k)
    estimates[k] = to_db(@noise.estimates[k])
    cuts[k] = to_db(@noise.cuts[k])
  }

  for k in 0..band_count {
    readings[k] = BandReading {
      level_db: levels[k],
      gain_db: gains[k],
      noise_estimate_db: estimates[k],
      is_noise: @noise.is_noise(k),
      noise_cut_db: cuts[k],
    }
  }
}
