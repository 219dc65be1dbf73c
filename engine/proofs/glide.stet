// Why a glide makes no jump, and stays under discomfort.

import ../../fitting { Profile }
import ../bands { Band }
import ../decibels { Level, Share, blended, one_db, whole_share }
import ../glide { Glide }
import ../tuning { Tuning }
import ./arithmetic { product_is_within }

// Starting a glide leaves the gain for every level where it was, but for rounding.
pub proof fn start_makes_no_jump(glide: Glide, next: Glide, steps: Int, band: Band, level: Level) {
  require glide.sets_out(next, steps)
  claim (next.gain_at(band, level) - glide.gain_at(band, level)).abs() <= 1

  (whole, across) = (level / one_db, level % one_db * 256)
  (a, b) = (glide.from.gains[whole][band], glide.from.gains[whole + 1][band])
  (c, d) = (glide.to.gains[whole][band], glide.to.gains[whole + 1][band])
  prove next.from.gains[whole][band] == blended(a, c, glide.share)
  prove next.from.gains[whole + 1][band] == blended(b, d, glide.share)
  blends_commute(a, b, c, d, across, glide.share)
}

proof fn blends_commute(a: Int, b: Int, c: Int, d: Int, across: Share, down: Share) {
  spec one_way = blended(blended(a, b, across), blended(c, d, across), down)
  spec other_way = blended(blended(a, c, down), blended(b, d, down), across)

  claim (one_way - other_way).abs() <= 1

  rounds_twice(a, b, c, d, across, down)
  rounds_twice(a, c, b, d, down, across)
}

proof fn rounds_twice(a: Int, b: Int, c: Int, d: Int, across: Share, down: Share) {
  spec (top, bottom) = (a * whole_share + (b - a) * across, c * whole_share + (d - c) * across)
  spec rounded = blended(blended(a, b, across), blended(c, d, across), down)

  claim 0 <= top * (whole_share - down) + bottom * down - (rounded << 60) < 1 << 61

  product_grows(
    top - blended(a, b, across) * whole_share,
    whole_share - down,
    whole_share,
    whole_share - down,
  )
  product_grows(bottom - blended(c, d, across) * whole_share, down, whole_share, down)
}

// A step moves the gain for any level by its even share of the way, but for rounding.
pub proof fn step_makes_no_jump(glide: Glide, band: Band, level: Level) {
  spec way = Int(glide.to.gain_at(band, level)) - glide.from.gain_at(band, level)
  spec moved = Int(glide.stepped().gain_at(band, level)) - glide.gain_at(band, level)

  claim if glide.is_moving() {
    (moved * glide.step_count - way).abs() <= 2 * glide.step_count
  } else {
    moved == 0 and glide.gain_at(band, level) == glide.to.gain_at(band, level)
  }

  if glide.is_moving() {
    more = Int(glide.stepped().share) - glide.share
    prove (moved * whole_share - way * more).abs() <= whole_share
    product_is_within(way, more * glide.step_count - whole_share, whole_share, glide.step_count)
  }
}

// The cap on a table's whole levels holds between them too.
pub proof fn gain_is_capped(tuning: Tuning, profile: Profile, band: Band, level: Level) {
  require tuning.is_capped(profile)
  claim level + tuning.gain_at(band, level) <= profile.bands[band].discomfort_db * one_db

  (whole, across) = (level / one_db, level % one_db * 256)
  most = (profile.bands[band].discomfort_db - whole) * one_db
  mul_monotonic(tuning.gains[whole][band], most, whole_share - across)

  // The next whole level has a decibel less to spare.
  mul_monotonic(tuning.gains[whole + 1][band], most - one_db, across)
}
