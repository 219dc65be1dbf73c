// A program in the form that the lanes read: fixed point, with the curves as a table.

import cpu/simd
import ../fitting { Curve, DiscomfortDb, Profile, Program }
import ./bands { Band, SampleRate, band_count, scaled }
import ./decibels {
  Cuts, Gain, Gains, Level, Levels, Share, Shares, blend, blended, db_bits, from_db, level_limit_db,
  one_db, share_bits, to_db,
}
import ./steps { share_for, share_per_step }

pub const table_size = level_limit_db + 1

pub type WholeLevel = Int where 0 <= it < table_size

// A row for each whole level in dB SPL. A curve's points are at whole levels too.
pub type Table = [Gains; table_size]

pub data Tuning { gains: Table, attack: Shares, release: Shares, noise_cuts: Cuts }

pub fn Tuning.new(program: Program, profile: Profile, rate: SampleRate) -> Tuning {
  claim result.is_for(program, profile, rate) and result.is_capped(profile)

  var tuning = Tuning {
    gains: [[0; band_count]; table_size],
    attack: [0; band_count],
    release: [0; band_count],
    noise_cuts: [0; band_count],
  }

  for k, band in program.bands {
    invariant every done in 0..k { tuning.has_cap(done, profile) }

    tuning.attack[k] = share_per_step(band.attack, rate)
    tuning.release[k] = share_per_step(band.release, rate)
    tuning.noise_cuts[k] = from_db(band.noise_cut_db)
    for level in 0..table_size {
      tuning.gains[level][k] = capped_gain(band.curve, profile.bands[k].discomfort_db, level)
    }
  }

  tuning
}

// The curve's gain for a level, unless that would take the level past discomfort.
pub spec fn capped(curve: Curve, discomfort_db: Int, level_db: WholeLevel) -> Int {
  opaque
  min(scaled(curve.gain_db(F64(level_db)), db_bits), (discomfort_db - level_db) * one_db)
}

fn capped_gain(curve: Curve, discomfort_db: DiscomfortDb, level_db: WholeLevel) -> Gain {
  spec bearable = (discomfort_db - level_db) * one_db

  claim result == capped(curve, discomfort_db, level_db) and result <= bearable
  claim result == bearable or (to_db(result) - curve.gain_db(F64(level_db))).abs() <= 1e-6

  min(from_db(curve.gain_db(F64(level_db))), i32(discomfort_db - level_db) * one_db)
}

// Whether every band has its own times, noise cut and curve from the program.
pub spec fn Tuning.is_for(self, program: Program, profile: Profile, rate: SampleRate) -> Bool {
  opaque
  every band in 0..band_count { @has_band(band, program, profile, rate) }
}

pub spec fn Tuning.has_band(
  self,
  band: Band,
  program: Program,
  profile: Profile,
  rate: SampleRate,
) -> Bool {
  asked = program.bands[band]
  @attack[band] == share_for(asked.attack, rate)
    and @release[band] == share_for(asked.release, rate)
    and @noise_cuts[band] == scaled(asked.noise_cut_db, db_bits)
    and every level in 0..table_size {
      @gains[level][band] == capped(asked.curve, profile.bands[band].discomfort_db, level)
    }
}

// Whether no whole level, with its gain, is above the listener's discomfort.
pub spec fn Tuning.is_capped(self, profile: Profile) -> Bool {
  opaque
  every band in 0..band_count { @has_cap(band, profile) }
}

pub spec fn Tuning.has_cap(self, band: Band, profile: Profile) -> Bool {
  every level in 0..table_size {
    level * one_db + @gains[level][band] <= profile.bands[band].discomfort_db * one_db
  }
}

// The whole level that is at or under this one, and how far this is on the way to the next.
pub inline fn place_in_table(level: Level) -> (i32, Share) {
  claim never panics
  claim result.0 == level / one_db and result.1 == level % one_db * 256

  (level >> db_bits, (level & (one_db - 1)) << (share_bits - db_bits))
}

// Reads a table on the straight line between the whole levels on either side.
pub inline fn look_up(table: Table, band: Band, level: Level) -> Gain {
  claim never panics
  claim result
    == blended(table[level / one_db][band], table[level / one_db + 1][band], level % one_db * 256)

  (whole, share) = place_in_table(level)
  blend(table[whole][band], table[whole + 1][band], share)
}

// Returns a band's gain in dB, for its level.
pub inline fn Tuning.gain_at(self, band: Band, level: Level) -> Gain {
  claim never panics
  claim result
    == blended(@gains[level / one_db][band], @gains[level / one_db + 1][band], level % one_db * 256)

  look_up(@gains, band, level)
}

pub inline fn Tuning.gains_at(self, levels: Levels) -> Gains {
  simd.enable_gathers()
  var gains: Gains = [0; band_count]
  for k in 0..band_count { gains[k] = @gain_at(k, levels[k]) }
  gains
}
