// Why each step keeps the claims on a NoiseReducer.

part of noise

// Whether a band's last levels have all been near an estimate.
spec fn has_held(
  history: [Snapshot],
  band: Band,
  steps: Int,
  estimate: Int,
  tolerance: Int,
) -> Bool {
  opaque
  steps < history.size and every at in history.size - steps..history.size {
    (history[at].levels[band] - estimate).abs() <= tolerance
  }
}

spec fn NoiseReducer.may_become(self, now: Snapshot, band: Band) -> Bool {
  opaque
  count = now.steady_steps[band]
  (count >= @needed_steps or now.cuts[band] == 0 or now.cuts[band] < @cuts[band])
    and if (now.levels[band] - @estimates[band]).abs() > @tolerance {
      count < 0
    } else if @is_noise(band) {
      count >= @needed_steps
    } else {
      count == @steady_steps[band] + 1 and (count == 0 or now.estimates[band] == @estimates[band])
    }
}

proof fn step_keeps_the_wait(reducer: NoiseReducer, now: Snapshot, band: Band) {
  require reducer.may_become(now, band)

  spec history = reducer.history + [now]
  spec needed = reducer.needed_steps
  spec count = now.steady_steps[band]

  claim keeps_the_wait(history, band, needed, reducer.tolerance)
  claim count >= needed or has_held(history, band, count, now.estimates[band], reducer.tolerance)
}
