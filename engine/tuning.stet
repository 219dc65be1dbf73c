// A program in the form that the lanes read: fixed point, with the curves as a table.

import cpu/simd
import ../fitting { Profile, Program }
import ./bands { Band, SampleRate, band_count }
import ./decibels {
  Cuts, Gain, Gains, Level, Levels, Shares, blend, blended, db_bits, from_db, level_limit_db,
  one_db, share_bits,
}
import ./steps { share_per_step }

pub const table_size = level_limit_db + 1

pub data Tuning {
  // The gains for each whole level in dB SPL. A curve's points are at whole levels too.
  gains: [Gains; table_size],
  attack: Shares,
  release: Shares,
  noise_cuts: Cuts,
}

pub fn Tuning.new(program: Program, profile: Profile, rate: SampleRate) -> Tuning {
  var tuning = Tuning {
    gains: [[0; band_count]; table_size],
    attack: [0; band_count],
    release: [0; band_count],
    noise_cuts: [0; band_count],
  }

  for k, band in program.bands {
    tuning.attack[k] = share_per_step(band.attack, rate)
    tuning.release[k] = share_per_step(band.release, rate)
    tuning.noise_cuts[k] = from_db(band.noise_cut_db)
    for level in 0..table_size {
      bearable_db = F64(profile.bands[k].discomfort_db - level)
      tuning.gains[level][k] = from_db(min(band.curve.gain_db(F64(level)), bearable_db))
    }
  }

  tuning
}

// Returns a band's gain in dB, for its level.
pub inline fn Tuning.gain_at(self, band: Band, level: Level) -> Gain {
  claim never panics

  // It is on the straight line between the gains for the whole levels on either side.
  claim result
    == blended(@gains[level / one_db][band], @gains[level / one_db + 1][band], level % one_db * 256)

  whole = level >> db_bits
  share = (level & (one_db - 1)) << (share_bits - db_bits)
  blend(@gains[whole][band], @gains[whole + 1][band], share)
}

pub inline fn Tuning.gains_at(self, levels: Levels) -> Gains {
  simd.enable_gathers()
  var gains: Gains = [0; band_count]
  for k in 0..band_count { gains[k] = @gain_at(k, levels[k]) }
  gains
}
