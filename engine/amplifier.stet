// Everything that runs in the lanes, from splitting the sound to adding its bands up again.
//
// No stage depends on a later one. So a run of several steps goes through one stage at a time,
// which keeps that stage's state in registers and lets the processor overlap its steps. Each stage
// is a `simd fn` that ordinary code calls, since inlining it would have it store its state after
// every step.

import ./bands { Band, Row, band_count }
import ./decibels { Levels, Share, gain_of, to_db }
import ./filters { FilterBank }
import ./follower { Follower }
import ./glide { Glide }
import ./limiter { Mix }
import ./mixer { Mixer }
import ./noise { NoiseReducer }
import ./state { Control, Lanes, stages_in_turn }
import ./steps { run_samples, run_steps, step_samples }
import ./tuning { Tuning }
import ./volume { Volume }

pub type Amplifier {
  bank: FilterBank,
  pub readonly follower: Follower,
  noise: NoiseReducer,
  pub glide: Glide,
  pub volume: Volume,
  pub readonly mixer: Mixer,
  run: Run = Run {},
}

// What the stages pass to each other. Nothing here lasts from one run to the next.
type Run {
  signals: [i32; run_samples * band_count + 1] = [0; run_samples * band_count + 1],

  // These have an item for each step.
  peaks: [Row; run_steps] = [[0; band_count]; run_steps],
  shares: [Share; run_steps] = [0; run_steps],
  levels: [Levels; run_steps] = [[0; band_count]; run_steps],
  averages: [Levels; run_steps] = [[0; band_count]; run_steps],
  gains: [Row; run_steps] = [[0; band_count]; run_steps],
}

type RunSteps = Int where 1 <= it <= run_steps

// What one band is doing at one moment. Levels are in dB SPL.
pub data BandReading {
  level_db: F64,

  // The gain that the last sample really got, after the volume and any noise cut, and before the
  // limiter. It is minus infinity if the band was muted, as it is below -84 dB.
  gain_db: F64,

  noise_estimate_db: F64,
  is_noise: Bool,
  noise_cut_db: F64,
}

// It starts as if it had heard silence.
pub fn Amplifier.new(
  take bank: FilterBank,
  take follower: Follower,
  take noise: NoiseReducer,
  take volume: Volume,
  tuning: Tuning,
) -> Amplifier {
  claim result.bank == bank
    and identical(result.control(), Control { follower, noise, glide: Glide(tuning), volume })
  claim every k in 0..band_count {
    result.mixer.gains[k] == gain_of(tuning.gain_at(k, follower.levels[k])) * step_samples
      and result.mixer.slopes[k] == 0
  }

  claim result.at(0).is_on_course()

  var gains = [i32(0); band_count]
  for k in 0..band_count { gains[k] = gain_of(tuning.gain_at(k, follower.levels[k])) }
  Amplifier { bank, follower, noise, glide: Glide(tuning), volume, mixer: Mixer(gains) }
}

spec fn Amplifier.control(self) -> Control {
  Control { follower: @follower, noise: @noise, glide: @glide, volume: @volume }
}

pub spec fn Amplifier.at(self, position: Int) -> Lanes {
  Lanes { bank: @bank, control: @control(), mixer: @mixer, position }
}

// Takes one sample, for a step that is split between two blocks.
pub inline fn Amplifier.amplify(edit self, sample: i16) -> Mix {
  claim identical(@at(1), (old self).at(0).amplified(sample))
    and result == (old self).at(0).mix(sample)

  signal = @bank.split(sample)
  @follower.hear(signal)
  @mixer.mix(signal)
}

// Ends a step whose samples went through `amplify`.
pub simd fn Amplifier.end_step(edit self) {
  claim identical(@at(0), (old self).at(0).ended())

  @run.peaks[0] = [0; band_count]
  @plan_gains(1)
  @mixer.aim(@run.gains[0])
}

// Takes a run of whole steps.
pub inline fn Amplifier.amplify_run(
  edit self,
  input: [i16],
  edit mixes: [Int],
  position: ProofOnly<Int>,
) {
  require 0 < input.size <= run_samples, input.size % step_samples == 0, mixes.size == input.size
  proved require position.floor_mod(step_samples) == 0

  spec lanes = (old self).at(position)

  claim identical(@at(position + input.size), lanes.after(input, input.size))
  claim every at in 0..input.size { mixes[at] == lanes.after(input, at).mix(input[at]) }

  count = input.size / step_samples
  @bank.split_steps(input, edit @run.signals, edit @run.peaks[..count])
  @plan_gains(count)
  @mixer.mix_steps(@run.signals, @run.gains[..count], edit mixes)

  spec goals = @run.gains[..count]
  proof stages_in_turn(lanes, input, @run.peaks, goals, input.size)
  prove every at in 0..input.size { mixes[at] == lanes.after(input, at).mix(input[at]) } by {
    stages_in_turn(lanes, input, @run.peaks, goals, at)
  }
}

// From each step's peaks, works out the linear gains that the step after it ramps to.
inline fn Amplifier.plan_gains(edit self, count: RunSteps) {
  spec control = (old self).control()

  claim identical(@control(), control.after(@run.peaks, count))
  claim every step in 0..count {
    @run.gains[step] == control.after(@run.peaks, step + 1).goals()
  }

  claim @run.peaks == old @run.peaks and @run.signals == old @run.signals

  for step in 0..count {
    invariant @glide == control.after(@run.peaks, step).glide
    invariant @run.has_shares(control, step)

    @run.shares[step] = @glide.step()
  }

  follow_levels(edit @follower, @glide, edit @run, count, proof_only(control))
  choose_gains(edit @noise, @glide, edit @volume, edit @run, count, proof_only(control))
}

// These say that the run has what its first steps should, if it started from `control`.
spec fn Run.has_shares(self, control: Control, count: Int) -> Bool {
  every step in 0..min(count, run_steps) {
    @shares[step] == control.after(@peaks, step + 1).glide.share
  }
}

spec fn Run.has_levels(self, control: Control, count: Int) -> Bool {
  every step in 0..min(count, run_steps) {
    follower = control.after(@peaks, step + 1).follower
    @levels[step] == follower.levels and @averages[step] == follower.averages
  }
}

// These two aren't methods, since the compiler only keeps a small record in registers.
simd fn follow_levels(
  edit follower: Follower,
  glide: Glide,
  edit run: Run,
  count: RunSteps,
  control: ProofOnly<Control>,
) {
  proved require follower == control.follower, run.has_shares(control, count)
  proved require glide.from == control.glide.from, glide.to == control.glide.to
  claim follower == control.after(run.peaks, count).follower and run.has_levels(control, count)

  for step in 0..count {
    invariant follower == control.after(run.peaks, step).follower

    follower.hear(run.peaks[step])
    follower.step(glide.attack(run.shares[step]), glide.release(run.shares[step]))
    prove follower == control.after(run.peaks, step + 1).follower
    (run.levels[step], run.averages[step]) = (follower.levels, follower.averages)
  }
}

simd fn choose_gains(
  edit noise: NoiseReducer,
  glide: Glide,
  edit volume: Volume,
  edit run: Run,
  count: RunSteps,
  control: ProofOnly<Control>,
) {
  proved require noise == control.noise,
    run.has_shares(control, count),
    run.has_levels(control, count)
  proved require glide.from == control.glide.from, glide.to == control.glide.to
  proved require glide.shortfalls == control.glide.shortfalls
  proved require identical(volume, control.volume)
  claim noise == control.after(run.peaks, count).noise
  claim identical(volume, control.after(run.peaks, count).volume)
  claim every step in 0..count {
    run.gains[step] == control.after(run.peaks, step + 1).goals()
  }

  for step in 0..count {
    invariant noise == control.after(run.peaks, step).noise
    invariant identical(volume, control.after(run.peaks, step).volume)
    invariant every done in 0..step {
      every k in 0..band_count {
        run.gains[done][k] == control.after(run.peaks, done + 1).gain_db(k)
      }
    }

    noise.step(run.averages[step], glide.noise_cuts(run.shares[step]))
    prove noise == control.after(run.peaks, step + 1).noise
    volume.step()
    prove identical(volume, control.after(run.peaks, step + 1).volume)
    gains_db = glide.band_gains(volume, run.levels[step], run.shares[step])
    for k in 0..band_count { run.gains[step][k] = gains_db[k] - noise.cuts[k] }
    prove every k in 0..band_count {
      run.gains[step][k] == control.after(run.peaks, step + 1).gain_db(k)
    }
  }

  for step in 0..count {
    var gains = [i32(0); band_count]
    for k in 0..band_count { gains[k] = gain_of(run.gains[step][k]) }
    run.gains[step] = gains
  }
}

pub fn Amplifier.reading(self, band: Band) -> BandReading {
  claim identical(result, @at(0).reading(band))

  BandReading {
    level_db: to_db(@follower.levels[band]),
    gain_db: @mixer.gain_db(band),
    noise_estimate_db: to_db(@noise.estimates[band]),
    is_noise: @noise.is_noise(band),
    noise_cut_db: to_db(@noise.cuts[band]),
  }
}

// Gives every band's `reading`. Each kind of number is converted as a row, which is much faster.
pub inline fn Amplifier.read_all(self, edit readings: [BandReading; band_count]) {
  claim every band in 0..band_count { identical(readings[band], @at(0).reading(band)) }

  var levels = [0.0; band_count], gains = [0.0; band_count]
  var estimates = [0.0; band_count], cuts = [0.0; band_count]
  for k in 0..band_count {
    levels[k] = to_db(@follower.levels[k])
    gains[k] = @mixer.gain_db(k)
    estimates[k] = to_db(@noise.estimates[k])
    cuts[k] = to_db(@noise.cuts[k])
  }

  for k in 0..band_count {
    readings[k] = BandReading {
      level_db: levels[k],
      gain_db: gains[k],
      noise_estimate_db: estimates[k],
      is_noise: @noise.is_noise(k),
      noise_cut_db: cuts[k],
    }
  }
}
