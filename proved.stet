// The rules as a listener would put them, for a compressor that any series of calls has led to.
// This file is only here for its proofs, and callers can't import it.

import ./compressor { Compressor }
import ./engine/bands { Band }
import ./engine/noise { Snapshot, keeps_the_wait, was_steady }

// A band that is noise, or has any cut, has been steady for the whole of the configured time.
pub proof fn no_cut_without_a_wait(compressor: Compressor, band: Band) {
  spec noise = compressor.noise()
  spec settings = compressor.settings

  require noise.is_noise(band) or noise.cuts[band] > 0

  claim settings.is_kept_by(noise)
  claim any end in 0..noise.history.size {
    was_steady(noise.history, band, end, noise.needed_steps, noise.tolerance)
  }

  claim compressor.position * 1_000_000 >= settings.steady_time.micros() * settings.sample_rate

  finds_the_wait(noise.history, band, noise.history.size - 1, noise.needed_steps, noise.tolerance)
}

proof fn finds_the_wait(history: [Snapshot], band: Band, step: Int, needed: Int, tolerance: Int) {
  require keeps_the_wait(history, band, needed, tolerance), 0 <= step < history.size, needed > 0
  require history[step].steady_steps[band] >= needed or history[step].cuts[band] > 0
  decreases step

  claim any end in 0..history.size { was_steady(history, band, end, needed, tolerance) }

  if not was_steady(history, band, step, needed, tolerance) {
    finds_the_wait(history, band, step - 1, needed, tolerance)
  }
}
