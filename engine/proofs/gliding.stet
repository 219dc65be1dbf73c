// Why a glide makes no jump, and stays under discomfort.

import ../../fitting { Profile }
import ../bands { Band }
import ../decibels { Level, Levels, Share, blended, one_db, whole_share }
import ../glide { Glide, shortfall_in }
import ../tuning { Tuning }
import ../volume { Volume }
import ./arithmetic { product_is_within }

// Starting a glide leaves the gain for every level where it was, but for rounding.
pub proof fn start_makes_no_jump(glide: Glide, next: Glide, steps: Int, band: Band, level: Level) {
  require glide.sets_out(next, steps)
  claim (next.gain_without_volume(band, level) - glide.gain_without_volume(band, level)).abs() <= 1

  (whole, across) = (level / one_db, level % one_db * 256)
  (a, b) = (glide.from.gains[whole][band], glide.from.gains[whole + 1][band])
  (c, d) = (glide.to.gains[whole][band], glide.to.gains[whole + 1][band])
  prove next.from.gains[whole][band] == blended(a, c, glide.share)
  prove next.from.gains[whole + 1][band] == blended(b, d, glide.share)
  blends_commute(a, b, c, d, across, glide.share)
}

// With the volume, a band's own gain stays where it was too, but for rounding.
pub proof fn start_keeps_the_gain(
  glide: Glide,
  next: Glide,
  steps: Int,
  volume: Volume,
  levels: Levels,
  band: Band,
) {
  spec (level, offset) = (levels[band], volume.offset)
  spec room = volume.discomforts[band] - level
  spec (from, to) = (glide.from.gain_at(band, level), glide.to.gain_at(band, level))
  spec reached = glide.band_gain(volume, band, level, glide.share)

  require glide.sets_out(next, steps), glide.hands_over(next, volume, levels)
  require from <= room, to <= room

  claim (next.band_gain(volume, band, level, next.share) - reached).abs() <= 1

  start_makes_no_jump(glide, next, steps, band, level)
  prove next.share == 0
  prove next.gain_without_volume(band, level) == next.from.gain_at(band, level)
  (first, last) = (glide.starting_gain(volume, band, level), volume.applied(band, level, to))
  blends_keep_order(first, last, from, to, offset, glide.share)
  blends_keep_order(from, to, first, last, max(-offset, 0), glide.share)
  if glide.is_moving() {
    (gains, below) = (next.from.gains, level / one_db)
    (a, b) =
      (glide.unfitted(gains, volume, band, below), glide.unfitted(gains, volume, band, below + 1))
    miss = glide.shortfall(gains, volume, band, level) - blended(a, b, level % one_db * 256)
    prove next.shortfalls[below][band] == a + miss and next.shortfalls[below + 1][band] == b + miss
    prove shortfall_in(next.shortfalls, band, level) == glide.shortfall(gains, volume, band, level)
  } else {
    prove shortfall_in(next.shortfalls, band, level) == 0
  }

  prove next.band_gain(volume, band, level, next.share) == next.starting_gain(volume, band, level)
}

pub proof fn starts_from_the_program(
  glide: Glide,
  next: Glide,
  steps: Int,
  volume: Volume,
  levels: Levels,
  band: Band,
  level: Level,
) {
  require not glide.is_moving(), glide.sets_out(next, steps), glide.hands_over(next, volume, levels)
  claim next.from.gain_at(band, level) == glide.to.gain_at(band, level)
  claim shortfall_in(next.shortfalls, band, level) == 0
}

// If neither end of one blend is more than `most` above another's, then nor is the blend.
pub proof fn blends_keep_order(a: Int, b: Int, c: Int, d: Int, most: Int, share: Share) {
  require a <= c + most, b <= d + most
  claim blended(a, b, share) <= blended(c, d, share) + most
}

pub proof fn blends_add(a: Int, b: Int, c: Int, d: Int, share: Share) {
  claim 0 <= blended(a + c, b + d, share) - blended(a, b, share) - blended(c, d, share) <= 1
}

proof fn blends_commute(a: Int, b: Int, c: Int, d: Int, across: Share, down: Share) {
  spec one_way = blended(blended(a, b, across), blended(c, d, across), down)
  spec other_way = blended(blended(a, c, down), blended(b, d, down), across)

  claim (one_way - other_way).abs() <= 1

  rounds_twice(a, b, c, d, across, down)
  rounds_twice(a, c, b, d, down, across)
}

proof fn rounds_twice(a: Int, b: Int, c: Int, d: Int, across: Share, down: Share) {
  spec (top, bottom) = (a * whole_share + (b - a) * across, c * whole_share + (d - c) * across)
  spec rounded = blended(blended(a, b, across), blended(c, d, across), down)

  claim 0 <= top * (whole_share - down) + bottom * down - (rounded << 60) < 1 << 61

  product_grows(
    top - blended(a, b, across) * whole_share,
    whole_share - down,
    whole_share,
    whole_share - down,
  )
  product_grows(bottom - blended(c, d, across) * whole_share, down, whole_share, down)
}

// A step moves the blend of any two gains by its even share of the way, but for rounding.
pub proof fn step_makes_no_jump(glide: Glide, first: Int, last: Int) {
  spec way = last - first
  spec moved = blended(first, last, glide.stepped().share) - blended(first, last, glide.share)

  require way.abs() <= 256 * one_db

  claim if glide.is_moving() {
    (moved * glide.step_count - way).abs() <= 2 * glide.step_count
  } else {
    moved == 0 and blended(first, last, glide.share) == last
  }

  if glide.is_moving() {
    more = Int(glide.stepped().share) - glide.share
    prove (moved * whole_share - way * more).abs() <= whole_share
    product_is_within(way, more * glide.step_count - whole_share, whole_share, glide.step_count)
  }
}

// The cap on a table's whole levels holds between them too.
pub proof fn gain_is_capped(tuning: Tuning, profile: Profile, band: Band, level: Level) {
  require tuning.is_capped(profile)
  claim level + tuning.gain_at(band, level) <= profile.bands[band].discomfort_db * one_db

  (whole, across) = (level / one_db, level % one_db * 256)
  most = (profile.bands[band].discomfort_db - whole) * one_db
  mul_monotonic(tuning.gains[whole][band], most, whole_share - across)

  // The next whole level has a decibel less to spare.
  mul_monotonic(tuning.gains[whole + 1][band], most - one_db, across)
}
