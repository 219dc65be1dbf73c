// What it means for one glide to carry on from another. Only claims use this.

part of glide

// Whether `next` is at the start of a glide of this many steps, from the present blend.
pub spec fn Glide.sets_out(self, next: Glide, step_count: Int) -> Bool {
  next.steps_done == 0 and next.step_count == max(step_count, 1) and every k in 0..band_count {
    next.from.attack[k] == blended(@from.attack[k], @to.attack[k], @share)
      and next.from.release[k] == blended(@from.release[k], @to.release[k], @share)
      and next.from.noise_cuts[k] == blended(@from.noise_cuts[k], @to.noise_cuts[k], @share)
      and every level in 0..table_size {
        next.from.gains[level][k] == blended(@from.gains[level][k], @to.gains[level][k], @share)
      }
  }
}

// Whether `next` has the shortfalls that it needs to carry on from the present gains.
pub spec fn Glide.hands_over(self, next: Glide, volume: Volume, levels: Levels) -> Bool {
  every k in 0..band_count {
    every whole in 0..table_size {
      next.shortfalls[whole][k]
        == if @is_moving() { @fitted(next.from.gains, volume, k, levels[k], whole) } else { 0 }
    }
  }
}

// These two are an item of `shortfalls_under`, before and after it is fitted to the band's level.
pub spec fn Glide.unfitted(self, gains: Table, volume: Volume, band: Band, whole: Int) -> Int {
  opaque
  if 0 <= whole < level_limit_db { @shortfall(gains, volume, band, i32(whole * one_db)) } else { 0 }
}

pub spec fn Glide.fitted(
  self,
  gains: Table,
  volume: Volume,
  band: Band,
  level: Level,
  whole: Int,
) -> Int {
  opaque
  below = level / one_db
  line = blended(
    @unfitted(gains, volume, band, below),
    @unfitted(gains, volume, band, below + 1),
    level % one_db * 256,
  )
  miss = if below <= whole <= below + 1 { @shortfall(gains, volume, band, level) - line } else { 0 }
  @unfitted(gains, volume, band, whole) + miss
}
