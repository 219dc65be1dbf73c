// What a glide needs to set out from the gain reached, if it begins during another glide.
//
// Its first end is then one table, blended from the two earlier programs. But those were each given
// the volume, and stopped at their limits, before they were blended. So the gain reached can be
// less than the table and the volume would give. The difference is a shortfall.
//
// For example, discomfort leaves a band room for 20 dB, the volume is +20, and a glide is halfway
// from a gain of 20 dB to one of -20.
// - With the volume, the first end is held at 20 and the last is 0, so the band has reached 10.
// - The blended table has 0, which with the volume would be 20.
// - So the shortfall is 10, and the next glide takes that off its first end.

part of glide

// A shortfall is at most the 20 dB that the volume adds. Fitting the table to a band's level can
// move one by as much again, either way.
pub type Shortfall = i32 where -60 * (1 << db_bits) <= it <= 60 << db_bits

// A row for each whole level in dB SPL.
pub type Shortfalls = [[Shortfall; band_count]; table_size]

const no_shortfalls: Shortfalls = [[0; band_count]; table_size]

// Reads the table on the straight line between the whole levels on either side.
pub inline fn shortfall_in(table: Shortfalls, band: Band, level: Level) -> Shortfall {
  claim never panics
  claim result
    == blended(table[level / one_db][band], table[level / one_db + 1][band], level % one_db * 256)

  (whole, share) = place_in_table(level)
  blend(table[whole][band], table[whole + 1][band], share)
}

// The shortfalls for a glide that sets out now, from these blended gains.
fn Glide.shortfalls_under(self, gains: Table, volume: Volume, levels: Levels) -> Shortfalls {
  claim every k in 0..band_count {
    every whole in 0..table_size {
      result[whole][k] == @fitted(gains, volume, k, levels[k], whole)
    }
  }

  var table = no_shortfalls
  for whole in 0..level_limit_db {
    invariant every k in 0..band_count {
      every at in 0..table_size {
        table[at][k] == if at < whole { @unfitted(gains, volume, k, at) } else { 0 }
      }
    }

    for k in 0..band_count {
      table[whole][k] = @shortfall(gains, volume, k, i32(whole) * one_db)
    }
  }

  // A limit can begin between two whole levels, where a straight line would cut the corner. So the
  // line at each band's present level is moved to fit, or its gain would jump.
  for k, level in levels {
    invariant every band in 0..band_count {
      every at in 0..table_size {
        table[at][band]
          == if band < k {
            @fitted(gains, volume, band, levels[band], at)
          } else {
            @unfitted(gains, volume, band, at)
          }
      }
    }

    miss = @shortfall(gains, volume, k, level) - shortfall_in(table, k, level)
    table[level / one_db][k] += miss
    table[level / one_db + 1][k] += miss
  }

  table
}

// How far a band's present gain at this level is under what these gains would give it.
pub fn Glide.shortfall(self, gains: Table, volume: Volume, band: Band, level: Level) -> i32 {
  claim never panics

  volume.applied(band, level, look_up(gains, band, level)) - @band_gain(volume, band, level, @share)
}
