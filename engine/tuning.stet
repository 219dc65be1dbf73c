// A program in the form that the lanes read: fixed point, with the curves as a table.

import cpu/simd
import ../fitting { Profile, Program }
import ./bands { Band, Row, SampleRate, band_count }
import ./decibels { blend, db_bits, from_db, one_db, share_bits }
import ./steps { share_per_step }

// A band's level is at most 36.2 dB above full scale, which is at most 140 dB.
const table_size = 178

pub data Tuning {
  // The gains for each whole level in dB SPL. A curve's points are at whole levels too.
  gains: [Row; table_size],
  attack: Row,
  release: Row,
  noise_cuts: Row,
}

pub fn Tuning.new(program: Program, profile: Profile, rate: SampleRate) -> Tuning {
  zeros = [i32(0); band_count]
  var tuning = Tuning {
    gains: [zeros; table_size],
    attack: zeros,
    release: zeros,
    noise_cuts: zeros,
  }

  for k, band in program.bands {
    tuning.attack[k] = share_per_step(band.attack, rate)
    tuning.release[k] = share_per_step(band.release, rate)
    tuning.noise_cuts[k] = from_db(band.noise_cut_db)
    for level in 0..table_size {
      bearable_db = F64(profile.bands[k].discomfort_db - level)
      tuning.gains[level][k] = from_db(min(band.curve.gain_db(F64(level)), bearable_db))
    }
  }

  tuning
}

// Returns a band's gain in dB, for its level.
pub inline fn Tuning.gain_at(self, band: Band, level: i32) -> i32 {
  whole = level >> db_bits
  share = (level & (one_db - 1)) << (share_bits - db_bits)
  blend(@gains[whole][band], @gains[whole + 1][band], share)
}

// Returns each band's gain in dB, for its level.
pub inline fn Tuning.gains_at(self, levels: Row) -> Row {
  simd.enable_gathers()
  var below = [i32(0); band_count], above = [i32(0); band_count]
  for k in 0..band_count {
    whole = levels[k] >> db_bits
    below[k] = @gains[whole][k]
    above[k] = @gains[whole + 1][k]
  }

  var gains = [i32(0); band_count]
  for k in 0..band_count {
    gains[k] = blend(below[k], above[k], (levels[k] & (one_db - 1)) << (share_bits - db_bits))
  }

  gains
}
