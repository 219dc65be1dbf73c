// Turns down the bands that hold only steady noise.
//
// Each band has a noise estimate, and is steady while its averaged level is within a tolerance of
// it. If the level strays, the estimate jumps to it, and the band goes through three stages:
// - Settling. The average is still catching up with the new sound, so the estimate is taken again
//   at the end of this stage. Without that it would be off center, and noise would often stray.
// - Waiting, for the steady time. The estimate holds still, so that a swell can't pass as steady.
// - Noise. The estimate drifts toward the level, so that noise which wanders stays turned down.

part proofs/noise

import ./bands { Band, Row, SampleRate, band_count, scaled }
import ./decibels { Cut, Cuts, Levels, Share, blend, blended, db_bits, deepest_cut, from_db, to_db }
import ./steps { share_for, share_per_step, step_samples, steps_in }

// A lane counts steps in 32 bits, which is a little over a day at the highest rate.
pub type SteadyTime = Duration where 0s < it <= 24h

pub type ToleranceDb = F64 where 0.0 <= it <= 140.0

const settling_time = 80ms
const drift_time = 1s

// A cut fades in slowly, so that it isn't noticed, and lifts quickly, so that a word isn't lost.
const deepen_db_per_second = 20.0
const lift_db_per_second = 1000.0

type Positive = i32 where it > 0
type CutPerStep = Cut where it > 0

pub type NoiseReducer {
  pub readonly settling_steps: Positive,
  pub readonly needed_steps: Positive,
  pub readonly tolerance: i32 where it >= 0,

  // How far an estimate and a cut move in one step.
  pub readonly drift_share: Share,
  pub readonly deepen_by: CutPerStep,
  pub readonly lift_by: CutPerStep,

  pub readonly estimates: Levels = [0; band_count],

  // The count is negative while a band settles, and stops at needed_steps.
  pub readonly steady_steps: Row = [0; band_count],

  // How deep a cut has had time to fade in. It goes on past the program's depth, so that a glide
  // to a deeper cut keeps pace with the glide's gain.
  pub readonly allowances: Cuts = [0; band_count],

  // How many dB each band is turned down by.
  pub readonly cuts: Cuts = [0; band_count],

  // How it started, and how each step has left it. Only proofs keep this.
  pub readonly history: ProofOnly<List<Snapshot>> = proof_only([Snapshot {}]),
}
  claim @history.last() is some(last)
    and last.estimates == @estimates
    and last.steady_steps == @steady_steps
    and last.cuts == @cuts
  claim every band in 0..band_count { keeps_the_wait(@history, band, @needed_steps, @tolerance) }
  claim every band in 0..band_count {
    count = @steady_steps[band]
    count >= @needed_steps or has_held(@history, band, count, @estimates[band], @tolerance)
  }

pub spec data Snapshot {
  levels: Levels = [0; band_count],
  estimates: Levels = [0; band_count],
  steady_steps: Row = [0; band_count],
  cuts: Cuts = [0; band_count],
}

// Whether a band's levels in the `steps` steps up to `end` were all within twice the tolerance of
// each other.
pub spec fn was_steady(
  history: [Snapshot],
  band: Band,
  end: Int,
  steps: Int,
  tolerance: Int,
) -> Bool {
  opaque
  0 < steps <= end < history.size and every a in end - steps + 1..end + 1 {
    every b in end - steps + 1..end + 1 {
      history[a].levels[band] - history[b].levels[band] <= 2 * tolerance
    }
  }
}

// Whether a band has only ever become noise after a whole steady wait, and only been cut as noise.
pub spec fn keeps_the_wait(history: [Snapshot], band: Band, needed: Int, tolerance: Int) -> Bool {
  opaque
  history.first() == Snapshot {} and every step in 1..history.size {
    (before, now) = (history[step - 1], history[step])
    if now.steady_steps[band] < needed {
      now.cuts[band] == 0 or now.cuts[band] < before.cuts[band]
    } else if before.steady_steps[band] < needed {
      was_steady(history, band, step, needed, tolerance)
    } else {
      (now.levels[band] - before.estimates[band]).abs() <= tolerance
    }
  }
}

pub fn NoiseReducer.new(
  steady_time: SteadyTime,
  tolerance_db: ToleranceDb,
  rate: SampleRate,
) -> NoiseReducer {
  claim result.needed_steps * step_samples * 1_000_000 >= steady_time.micros() * rate
  claim result.is_new(steady_time, tolerance_db, rate)
  claim (to_db(result.tolerance) - tolerance_db).abs() <= 1e-6
  claim every k in 0..band_count { result.steady_steps[k] == 0 and result.cuts[k] == 0 }

  step_seconds = F64(step_samples) / F64(rate)
  NoiseReducer {
    settling_steps: i32(steps_in(settling_time, rate)),
    needed_steps: i32(steps_in(steady_time, rate)),
    tolerance: from_db(tolerance_db),
    drift_share: share_per_step(drift_time, rate),
    deepen_by: from_db(deepen_db_per_second * step_seconds),
    lift_by: from_db(lift_db_per_second * step_seconds),
  }
}

pub spec fn NoiseReducer.is_new(
  self,
  steady_time: SteadyTime,
  tolerance_db: F64,
  rate: SampleRate,
) -> Bool {
  step_seconds = F64(step_samples) / F64(rate)
  @settling_steps == steps_in(settling_time, rate)
    and @needed_steps == steps_in(steady_time, rate)
    and @tolerance == scaled(tolerance_db, db_bits)
    and @drift_share == share_for(drift_time, rate)
    and @deepen_by == scaled(deepen_db_per_second * step_seconds, db_bits)
    and @lift_by == scaled(lift_db_per_second * step_seconds, db_bits)
    and @history == [Snapshot {}]
    and every k in 0..band_count { @allowances[k] == 0 }
}

pub inline fn NoiseReducer.is_noise(self, band: Band) -> Bool {
  @steady_steps[band] >= @needed_steps
}

// Takes each band's averaged level for one step, and how far the program turns its noise down.
pub inline fn NoiseReducer.step(edit self, levels: Levels, depths: Cuts) {
  claim every k in 0..band_count { (old self).steps_to(self, k, levels[k], depths[k]) }
  claim @needed_steps == old @needed_steps and @tolerance == old @tolerance
  claim @history
    == old @history
      + [Snapshot { levels, estimates: @estimates, steady_steps: @steady_steps, cuts: @cuts }]
  claim every k in 0..band_count {
    if (levels[k] - old @estimates[k]).abs() > @tolerance {
      @steady_steps[k] < 0
    } else if (old self).is_noise(k) {
      @is_noise(k)
    } else {
      @steady_steps[k] == old @steady_steps[k] + 1
        and (@steady_steps[k] == 0 or @estimates[k] == old @estimates[k])
    }
  }

  // A band that isn't noise is never turned down further, and gets back what it has lost.
  claim every k in 0..band_count {
    lifted = max(old @cuts[k] - @lift_by, 0)
    if not @is_noise(k) {
      @cuts[k] <= lifted and (old @cuts[k] < 0 or @cuts[k] == lifted)
    }
  }

  for k in 0..band_count {
    distance = levels[k] - @estimates[k]
    is_steady = (distance <= @tolerance) & (distance >= -@tolerance)
    drift_share = if @steady_steps[k] >= @needed_steps { @drift_share } else { 0 }
    drifted = blend(@estimates[k], levels[k], drift_share)
    count = min(@steady_steps[k], @needed_steps - 1) + 1
    @estimates[k] = if is_steady & (count != 0) { drifted } else { levels[k] }
    @steady_steps[k] = if is_steady { count } else { -@settling_steps }
  }

  for k in 0..band_count {
    is_noise = @steady_steps[k] >= @needed_steps
    deepened = min(@allowances[k] + @deepen_by, deepest_cut)
    lifted = max(@cuts[k] - @lift_by, 0)
    @allowances[k] = if is_noise { deepened } else { lifted }
    @cuts[k] = if is_noise { min(deepened, depths[k]) } else { lifted }
  }

  spec now = Snapshot { levels, estimates: @estimates, steady_steps: @steady_steps, cuts: @cuts }
  @history = proof_only(@history + [now])
  prove every k in 0..band_count { (old self).may_become(now, k) }
  prove every k in 0..band_count {
    keeps_the_wait(@history, k, @needed_steps, @tolerance)
      and (@steady_steps[k] >= @needed_steps
        or has_held(@history, k, @steady_steps[k], @estimates[k], @tolerance))
  } by {
    step_keeps_the_wait(old self, now, k)
  }
}

// What a step does to one lane.
pub spec fn NoiseReducer.steps_to(
  self,
  next: NoiseReducer,
  k: Band,
  level: Int,
  depth: Int,
) -> Bool {
  has_strayed = (level - @estimates[k]).abs() > @tolerance
  count = if has_strayed { -@settling_steps } else { min(@steady_steps[k] + 1, @needed_steps) }
  drifted = if @is_noise(k) { blended(@estimates[k], level, @drift_share) } else { @estimates[k] }
  next.steady_steps[k] == count
    and next.estimates[k] == (if has_strayed or count == 0 { level } else { drifted })
    and if count >= @needed_steps {
      next.allowances[k] == min(@allowances[k] + @deepen_by, deepest_cut)
        and next.cuts[k] == min(next.allowances[k], depth)
    } else {
      next.cuts[k] == max(@cuts[k] - @lift_by, 0) and next.allowances[k] == next.cuts[k]
    }
}

pub spec fn NoiseReducer.stepped(self, levels: Levels, depths: Cuts) -> NoiseReducer {
  opaque

  claim result.settling_steps == @settling_steps and result.drift_share == @drift_share
  claim result.deepen_by == @deepen_by and result.lift_by == @lift_by
  claim every k in 0..band_count { @steps_to(result, k, levels[k], depths[k]) }

  claim result.follows(self) and result.history.size == @history.size + 1
  claim result.history[@history.size].levels == levels

  var reducer = self
  reducer.step(levels, depths)
  reducer
}

// Whether this has the same wait and tolerance as an earlier reducer, and carries on its history.
pub spec fn NoiseReducer.follows(self, earlier: NoiseReducer) -> Bool {
  @needed_steps == earlier.needed_steps
    and @tolerance == earlier.tolerance
    and earlier.history.is_prefix_of(@history)
}
