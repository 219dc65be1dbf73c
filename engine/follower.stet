// Measures each band's level.
//
// A band's envelope is its highest peak in the last one or two windows. A window is half a cycle of
// the band's lowest frequency, so a fast attack doesn't chase a steady tone's cycles. The level
// then follows the envelope in decibels, so it takes as long over a quiet change as a loud one.
//
// Only samples count, so the envelope is low while a high tone's peaks fall between them.
//
// A much louder envelope in another band masks a band's own, and the level follows that instead.
// Otherwise the bands around a loud tone would hear it as faint, and amplify their leaks until they
// cancelled it.

import ./bands { Band, Row, SampleRate, band_count, band_edges_hz, raised }
import ./decibels {
  Level, Levels, Share, Shares, blend, blended, db_bits, level_limit_db, level_of, one_db,
}
import ./filters { signal_bits }
import ./steps { share_for, share_per_step, step_samples }

// The level in dB SPL of a sine whose peaks just reach the ends of an i16.
pub type FullScaleDb = Int where 0 <= it <= 140

// Added to a magnitude's level to make it dB SPL. Full scale is a magnitude of 150.5 dB.
type Calibration = i32 where -151 * (1 << db_bits) <= it <= -10 * (1 << db_bits)

// Long enough to even out the flutter of noise in a narrow band, and short enough to show
// syllables.
const average_time = 40ms

// With these, the worst curve that bands can share leaves a tone about 2.6 dB short.
const next_band_db = 16
const further_band_db = 6

// How far under a band's envelope it holds another band.
pub inline fn masking_depth(from: Band, to: Band) -> i32 {
  bands_between = (from - to).abs() - 1
  i32(next_band_db + further_band_db * bands_between) * one_db
}

pub type Follower {
  pub readonly window_steps: Row,

  pub readonly calibration: Calibration,
  pub readonly average_share: Share,

  pub readonly steps_done: Row = [0; band_count],
  pub readonly this_window: Row = [0; band_count],
  pub readonly last_window: Row = [0; band_count],

  // In dB SPL. Anything below 0 dB, which nobody hears, counts as 0.
  pub readonly levels: Levels = [0; band_count],

  // The same, but never masked, and with a time constant that no program changes. Steadiness is
  // judged by these.
  pub readonly averages: Levels = [0; band_count],
}
  claim every k in 0..band_count { @this_window[k] >= 0 }

pub fn Follower.new(rate: SampleRate, full_scale_db: FullScaleDb) -> Follower {
  claim result.is_new(rate, full_scale_db)

  var window_steps = [i32(0); band_count]
  for band in 0..band_count { window_steps[band] = half_cycle_steps(band, rate) }
  calibration = i32(full_scale_db) * one_db - level_of(32768 << signal_bits)
  Follower { window_steps, calibration, average_share: share_per_step(average_time, rate) }
}

pub spec fn Follower.is_new(self, rate: SampleRate, full_scale_db: FullScaleDb) -> Bool {
  self == Follower {
    window_steps: @window_steps,
    calibration: @calibration,
    average_share: @average_share,
  }
    and @calibration == full_scale_db * one_db - level_of(32768 << signal_bits)
    and @average_share == share_for(average_time, rate)
    and every k in 0..band_count { @window_steps[k] == half_cycle_steps(k, rate) }
}

fn half_cycle_steps(band: Band, rate: SampleRate) -> i32 {
  i32(rate.ceil_div(2 * band_edges_hz[band] * step_samples))
}

// Takes one sample of each band.
pub inline fn Follower.hear(edit self, signal: Row) {
  claim self == (old self).heard(signal)

  for k in 0..band_count {
    @this_window[k] = max(@this_window[k], i32.wrap(signal[k].abs()))
  }
}

pub spec fn Follower.heard(self, signal: Row) -> Follower {
  Follower { ..self, this_window: raised(@this_window, signal) }
}

// Ends a step.
pub inline fn Follower.step(edit self, attack: Shares, release: Shares) {
  claim every k in 0..band_count { (old self).steps_to(self, k, attack[k], release[k]) }

  var envelopes: Levels = [0; band_count]
  for k in 0..band_count {
    envelopes[k] = envelope_of(max(@this_window[k], @last_window[k]), @calibration)
  }

  prove envelopes == @envelopes()
  goals = masked(envelopes)
  for k in 0..band_count {
    @levels[k] = follow(@levels[k], goals[k], attack[k], release[k])
    @averages[k] = blend(@averages[k], envelopes[k], @average_share)
  }

  for k in 0..band_count {
    done = @steps_done[k] +% 1
    is_full = done == @window_steps[k]
    @last_window[k] = if is_full { @this_window[k] } else { @last_window[k] }
    @this_window[k] = if is_full { 0 } else { @this_window[k] }
    @steps_done[k] = if is_full { 0 } else { done }
  }
}

pub spec fn Follower.envelope(self, k: Band) -> Level {
  envelope_of(max(@this_window[k], @last_window[k]), @calibration)
}

// What a band's level would follow, if only the first `count` bands could mask it.
pub spec fn masked_by(envelopes: Levels, k: Band, count: Int) -> Int {
  claim envelopes[k] <= result < level_limit_db * one_db

  if not (0 < count <= band_count) { return envelopes[k] }
  max(masked_by(envelopes, k, count - 1), envelopes[count - 1] - masking_depth(count - 1, k))
}

pub spec fn Follower.envelopes(self) -> Levels {
  opaque

  claim every k in 0..band_count { result[k] == @envelope(k) }

  var row: Levels = [0; band_count]
  for k in 0..band_count { row[k] = @envelope(k) }
  row
}

// What a step does to one lane.
pub spec fn Follower.steps_to(self, next: Follower, k: Band, attack: Int, release: Int) -> Bool {
  goal = masked_by(@envelopes(), k, band_count)
  share = if goal > @levels[k] { attack } else { release }
  done = @steps_done[k] +% 1
  next.levels[k] == blended(@levels[k], goal, share)
    and next.averages[k] == blended(@averages[k], @envelope(k), @average_share)
    and next.window_steps[k] == @window_steps[k]
    and (next.last_window[k], next.this_window[k], next.steps_done[k])
      == if done == @window_steps[k] {
        (@this_window[k], 0, 0)
      } else {
        (@last_window[k], @this_window[k], done)
      }
}

pub spec fn Follower.stepped(self, attack: Shares, release: Shares) -> Follower {
  opaque

  claim result.calibration == @calibration and result.average_share == @average_share
  claim every k in 0..band_count { @steps_to(result, k, attack[k], release[k]) }

  var follower = self
  follower.step(attack, release)
  follower
}

inline fn envelope_of(peak: i32, calibration: Calibration) -> Level {
  max(level_of(peak) + calibration, 0)
}

inline fn masked(envelopes: Levels) -> Levels {
  claim every k in 0..band_count { result[k] == masked_by(envelopes, k, band_count) }

  var row = envelopes
  for from in 0..band_count {
    invariant every k in 0..band_count { row[k] == masked_by(envelopes, k, from) }

    for k in 0..band_count {
      row[k] = max(row[k], envelopes[from] - masking_depth(from, k))
    }
  }

  row
}

// The level covers the share `attack` of its way up, or `release` of its way down.
inline fn follow(level: Level, goal: Level, attack: Share, release: Share) -> Level {
  blend(level, goal, if goal > level { attack } else { release })
}
