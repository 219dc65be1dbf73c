// Moves from one program to another. Meanwhile everything that a program sets is a blend of the
// two, so a band's gain is always between what the two would give it at its level. Each end gets
// the volume, and stops at its limits, before they are blended.

part shortfalls, proofs/handover

import cpu/simd
import ./bands { Band, Row, band_count }
import ./decibels {
  Cuts, Gain, Gains, Level, Levels, Share, Shares, blend, blend_rows, blended, db_bits,
  level_limit_db, one_db, share_bits, whole_share,
}
import ./tuning { Table, Tuning, look_up, place_in_table, table_size }
import ./volume { Volume }

pub type GlideTime = Duration where 0s <= it <= 24h

// This is enough for the longest glide at the highest rate.
pub type GlideSteps = Int where 0 <= it < 1 << 31

pub type Glide {
  pub readonly from: Tuning,
  pub readonly to: Tuning,

  // These are all 0, unless this glide began during another. shortfalls.stet explains them.
  pub readonly shortfalls: Shortfalls = no_shortfalls,

  pub readonly steps_done: Int = 0,
  pub readonly step_count: GlideSteps = 0,

  // How much of the blend is `to`.
  pub readonly share: Share = whole_share,
}
  claim 0 <= @steps_done <= @step_count
  claim @share
    == if @step_count == 0 { whole_share } else { (@steps_done << share_bits) / @step_count }

// It starts at rest.
pub fn Glide.new(tuning: Tuning) -> Glide {
  claim every row in result.shortfalls {
    every shortfall in row { shortfall == 0 }
  }

  Glide { from: tuning, to: tuning }
}

// Sets out from the present blend, so that it makes no jump if an earlier glide is unfinished.
pub fn Glide.start(
  edit self,
  take to: Tuning,
  step_count: GlideSteps,
  volume: Volume,
  levels: Levels,
) {
  claim (old self).sets_out(self, step_count) and @to == to
  claim (old self).hands_over(self, volume, levels)

  var gains = @from.gains
  for level, edit row in gains { row = blend_rows(row, @to.gains[level], @share) }
  @shortfalls = if @is_moving() { @shortfalls_under(gains, volume, levels) } else { no_shortfalls }
  @from.gains = gains
  @from.attack = @attack(@share)
  @from.release = @release(@share)
  @from.noise_cuts = @noise_cuts(@share)
  @to = to

  // Even an instant change takes one step, since gains only change from step to step.
  (@steps_done, @step_count, @share) = (0, max(step_count, 1), 0)
}

pub inline fn Glide.is_moving(self) -> Bool { @steps_done < @step_count }

// Returns the new share. The methods below take one, since a run moves through all of its steps
// before it uses them.
pub inline fn Glide.step(edit self) -> Share {
  if @is_moving() {
    @steps_done += 1
    @share = i32((@steps_done << share_bits) / @step_count)
  }

  @share
}

pub spec fn Glide.stepped(self) -> Glide {
  opaque

  claim result.from == @from and result.to == @to and result.step_count == @step_count
  claim result.shortfalls == @shortfalls
  claim result.steps_done == min(@steps_done + 1, @step_count)

  var glide = self
  _ = glide.step()
  glide
}

pub inline fn Glide.attack(self, share: Share) -> Shares {
  claim never panics
  claim every k in 0..band_count { result[k] == blended(@from.attack[k], @to.attack[k], share) }

  if share == whole_share { @to.attack } else { blend_rows(@from.attack, @to.attack, share) }
}

pub inline fn Glide.release(self, share: Share) -> Shares {
  claim never panics
  claim every k in 0..band_count {
    result[k] == blended(@from.release[k], @to.release[k], share)
  }

  if share == whole_share { @to.release } else { blend_rows(@from.release, @to.release, share) }
}

pub inline fn Glide.noise_cuts(self, share: Share) -> Cuts {
  claim never panics
  claim every k in 0..band_count {
    result[k] == blended(@from.noise_cuts[k], @to.noise_cuts[k], share)
  }

  if share == whole_share {
    @to.noise_cuts
  } else {
    blend_rows(@from.noise_cuts, @to.noise_cuts, share)
  }
}

// The gain that the glide sets out from. A shortfall only ever takes back what the volume adds.
pub inline fn Glide.starting_gain(self, volume: Volume, band: Band, level: Level) -> i32 {
  claim never panics

  own = @from.gain_at(band, level)
  full = volume.applied(band, level, own)
  max(full - max(shortfall_in(@shortfalls, band, level), 0), min(own, full))
}

// The gain in dB that a band really gets, before any noise cut.
pub inline fn Glide.band_gain(self, volume: Volume, band: Band, level: Level, share: Share) -> i32 {
  claim never panics

  last = volume.applied(band, level, @to.gain_at(band, level))
  blend(@starting_gain(volume, band, level), last, share)
}

pub inline fn Glide.band_gains(self, volume: Volume, levels: Levels, share: Share) -> Row {
  claim every k in 0..band_count { result[k] == @band_gain(volume, k, levels[k], share) }

  simd.enable_gathers()
  var row = [i32(0); band_count]
  if share == whole_share {
    gains = @to.gains_at(levels)
    for k in 0..band_count { row[k] = volume.applied(k, levels[k], gains[k]) }
  } else {
    for k in 0..band_count { row[k] = @band_gain(volume, k, levels[k], share) }
  }

  row
}

// The blend of the two programs' own gains. A band only gets this at a volume of 0.
pub spec fn Glide.gain_without_volume(self, band: Band, level: Level) -> Gain {
  i32(blended(@from.gain_at(band, level), @to.gain_at(band, level), @share))
}
