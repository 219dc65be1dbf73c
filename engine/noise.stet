// Turns down the bands that hold only steady noise.
//
// Each band has a noise estimate, and is steady while its averaged level is within a tolerance of
// it. If the level strays, the estimate jumps to it, and the band goes through three stages:
// - Settling. The average is still catching up with the new sound, so the estimate is taken again
//   at the end of this stage. Without that it would be off center, and noise would often stray.
// - Waiting, for the steady time. The estimate holds still, so that a swell can't pass as steady.
// - Noise. The estimate drifts toward the level, so that noise which wanders stays turned down.

import ./bands { Band, Row, SampleRate, band_count }
import ./decibels { Cut, Cuts, Levels, Share, blend, from_db }
import ./steps { share_per_step, step_samples, steps_in }

// A lane counts steps in 32 bits, which is a little over a day at the highest rate.
pub type SteadyTime = Duration where 0s < it <= 24h

pub type ToleranceDb = F64 where 0.0 <= it <= 140.0

const settling_time = 80ms
const drift_time = 1s

// A cut fades in slowly, so that it isn't noticed, and lifts quickly, so that a word isn't lost.
const deepen_db_per_second = 20.0
const lift_db_per_second = 1000.0

type Positive = i32 where it > 0
type Pace = Cut where it > 0

pub type NoiseReducer {
  pub readonly settling_steps: Positive,
  pub readonly needed_steps: Positive,
  pub readonly tolerance: i32 where it >= 0,

  // How far an estimate and a cut move in one step.
  pub readonly drift_share: Share,
  pub readonly deepen_by: Pace,
  pub readonly lift_by: Pace,

  pub readonly estimates: Levels = [0; band_count],

  // The count is negative while a band settles, and stops at needed_steps.
  pub readonly steady_steps: Row = [0; band_count],

  // How many dB each band is turned down by.
  pub readonly cuts: Cuts = [0; band_count],
}

pub fn NoiseReducer.new(
  steady_time: SteadyTime,
  tolerance_db: ToleranceDb,
  rate: SampleRate,
) -> NoiseReducer {
  claim result.needed_steps * step_samples * 1_000_000 >= steady_time.micros() * rate
  claim every k in 0..band_count { result.steady_steps[k] == 0 and result.cuts[k] == 0 }

  step_seconds = F64(step_samples) / F64(rate)
  NoiseReducer {
    settling_steps: i32(steps_in(settling_time, rate)),
    needed_steps: i32(steps_in(steady_time, rate)),
    tolerance: from_db(tolerance_db),
    drift_share: share_per_step(drift_time, rate),
    deepen_by: from_db(deepen_db_per_second * step_seconds),
    lift_by: from_db(lift_db_per_second * step_seconds),
  }
}

pub inline fn NoiseReducer.is_noise(self, band: Band) -> Bool {
  @steady_steps[band] >= @needed_steps
}

// Takes each band's averaged level for one step, and how far the program turns its noise down.
pub inline fn NoiseReducer.step(edit self, levels: Levels, depths: Cuts) {
  claim @needed_steps == old @needed_steps and @tolerance == old @tolerance
  claim every k in 0..band_count {
    if (levels[k] - old @estimates[k]).abs() > @tolerance {
      @steady_steps[k] < 0
    } else if (old self).is_noise(k) {
      @is_noise(k)
    } else {
      @steady_steps[k] == old @steady_steps[k] + 1
        and (@steady_steps[k] == 0 or @estimates[k] == old @estimates[k])
    }
  }

  // A band that isn't noise is never turned down further, and gets back what it has lost.
  claim every k in 0..band_count {
    lifted = max(old @cuts[k] - @lift_by, 0)
    if not @is_noise(k) {
      @cuts[k] <= lifted and (old @cuts[k] < 0 or @cuts[k] == lifted)
    }
  }

  for k in 0..band_count {
    distance = levels[k] - @estimates[k]
    is_steady = (distance <= @tolerance) & (distance >= -@tolerance)
    drift_share = if @is_noise(k) { @drift_share } else { 0 }
    drifted = blend(@estimates[k], levels[k], drift_share)
    count = min(@steady_steps[k], @needed_steps - 1) + 1
    @estimates[k] = if is_steady & (count != 0) { drifted } else { levels[k] }
    @steady_steps[k] = if is_steady { count } else { -@settling_steps }
  }

  for k in 0..band_count {
    goal = if @is_noise(k) { depths[k] } else { 0 }
    @cuts[k] = min(max(goal, @cuts[k] - @lift_by), @cuts[k] + @deepen_by)
  }
}

pub spec fn NoiseReducer.stepped(self, levels: Levels, depths: Cuts) -> NoiseReducer {
  opaque
  var reducer = self
  reducer.step(levels, depths)
  reducer
}
