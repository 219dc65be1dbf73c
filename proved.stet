// Laws about several calls. This file is only here for its proofs, and callers can't import it.

import ./engine/bands { Band }
import ./engine/decibels { Cuts, Levels }
import ./engine/noise { NoiseReducer }

// Runs a band from the start, or from a step in which it strayed, until it counts as noise, and
// returns how many steps that took. By then it has been steady for the whole of the wait: any two
// of its levels in that time are within twice the tolerance of each other.
pub fn steps_until_noise(
  edit reducer: NoiseReducer,
  levels: [Levels],
  depths: Cuts,
  band: Band,
) -> Int? {
  require reducer.steady_steps[band] <= 0

  claim if result is some(steps) {
    reducer.needed_steps <= steps <= levels.size
      and every a in steps - reducer.needed_steps..steps {
        every b in steps - reducer.needed_steps..steps {
          levels[a][band] - levels[b][band] <= 2 * reducer.tolerance
        }
      }
  }

  for done, row in levels {
    invariant reducer.steady_steps[band] <= done and not reducer.is_noise(band)
    invariant every at in done - reducer.steady_steps[band]..done {
      (levels[at][band] - reducer.estimates[band]).abs() <= reducer.tolerance
    }

    reducer.step(row, depths)
    if reducer.is_noise(band) { return done + 1 }
  }

  none
}
