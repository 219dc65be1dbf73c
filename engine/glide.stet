// Moves from one program to another. Meanwhile everything that a program sets is a blend of the
// two, so a band's gain is always between what the two would give it at its level.

import ./bands { Band, band_count }
import ./decibels {
  Cuts, Gain, Gains, Level, Levels, Share, Shares, blend, blended, share_bits, whole_share,
}
import ./tuning { Tuning, table_size }

pub type GlideTime = Duration where 0s <= it <= 24h

// This is enough for the longest glide at the highest rate.
pub type StepCount = Int where 0 <= it < 1 << 31

pub type Glide {
  pub readonly from: Tuning,
  pub readonly to: Tuning,
  pub readonly steps_done: Int = 0,
  pub readonly step_count: StepCount = 0,

  // How much of the blend is `to`.
  pub readonly share: Share = whole_share,
}
  claim 0 <= @steps_done <= @step_count
  claim @share
    == if @step_count == 0 { whole_share } else { (@steps_done << share_bits) / @step_count }

// It starts at rest.
pub fn Glide.new(tuning: Tuning) -> Glide { Glide { from: tuning, to: tuning } }

// Sets out from the present blend, so that it makes no jump if an earlier glide is unfinished.
pub fn Glide.start(edit self, take to: Tuning, step_count: StepCount) {
  claim (old self).sets_out(self, step_count) and @to == to

  for level, edit gains in @from.gains { gains = blend_gains(gains, @to.gains[level], @share) }
  @from.attack = @attack(@share)
  @from.release = @release(@share)
  @from.noise_cuts = @noise_cuts(@share)
  @to = to

  // Even an instant change takes one step, since gains only change from step to step.
  (@steps_done, @step_count, @share) = (0, max(step_count, 1), 0)
}

// Whether `next` is at the start of a glide of this many steps, from the present blend.
pub spec fn Glide.sets_out(self, next: Glide, step_count: Int) -> Bool {
  next.steps_done == 0 and next.step_count == max(step_count, 1) and every k in 0..band_count {
    next.from.attack[k] == blended(@from.attack[k], @to.attack[k], @share)
      and next.from.release[k] == blended(@from.release[k], @to.release[k], @share)
      and next.from.noise_cuts[k] == blended(@from.noise_cuts[k], @to.noise_cuts[k], @share)
      and every level in 0..table_size {
        next.from.gains[level][k] == blended(@from.gains[level][k], @to.gains[level][k], @share)
      }
  }
}

pub inline fn Glide.is_moving(self) -> Bool { @steps_done < @step_count }

// Returns the new share. The methods below take one, since a run moves through all of its steps
// before it uses them.
pub inline fn Glide.step(edit self) -> Share {
  if @is_moving() {
    @steps_done += 1
    @share = i32((@steps_done << share_bits) / @step_count)
  }

  @share
}

pub spec fn Glide.stepped(self) -> Glide {
  opaque

  claim result.from == @from and result.to == @to and result.step_count == @step_count
  claim result.steps_done == min(@steps_done + 1, @step_count)

  var glide = self
  _ = glide.step()
  glide
}

// The gain in dB that a band would get now, if it had this level.
pub spec fn Glide.gain_at(self, band: Band, level: Level) -> Gain {
  i32(blended(@from.gain_at(band, level), @to.gain_at(band, level), @share))
}

pub inline fn Glide.attack(self, share: Share) -> Shares {
  claim never panics
  claim every k in 0..band_count { result[k] == blended(@from.attack[k], @to.attack[k], share) }

  if share == whole_share { @to.attack } else { blend_shares(@from.attack, @to.attack, share) }
}

pub inline fn Glide.release(self, share: Share) -> Shares {
  claim never panics
  claim every k in 0..band_count {
    result[k] == blended(@from.release[k], @to.release[k], share)
  }

  if share == whole_share { @to.release } else { blend_shares(@from.release, @to.release, share) }
}

pub inline fn Glide.noise_cuts(self, share: Share) -> Cuts {
  claim never panics
  claim every k in 0..band_count {
    result[k] == blended(@from.noise_cuts[k], @to.noise_cuts[k], share)
  }

  if share == whole_share { return @to.noise_cuts }
  var cuts: Cuts = [0; band_count]
  for k in 0..band_count {
    cuts[k] = blend(@from.noise_cuts[k], @to.noise_cuts[k], share)
  }

  cuts
}

pub inline fn Glide.gains_at(self, levels: Levels, share: Share) -> Gains {
  claim every k in 0..band_count { result[k] == Glide { ..self, share }.gain_at(k, levels[k]) }

  gains = @to.gains_at(levels)
  if share == whole_share { gains } else { blend_gains(@from.gains_at(levels), gains, share) }
}

inline fn blend_shares(from: Shares, to: Shares, share: Share) -> Shares {
  var row: Shares = [0; band_count]
  for k in 0..band_count { row[k] = blend(from[k], to[k], share) }
  row
}

inline fn blend_gains(from: Gains, to: Gains, share: Share) -> Gains {
  claim every k in 0..band_count { result[k] == blended(from[k], to[k], share) }

  var row: Gains = [0; band_count]
  for k in 0..band_count { row[k] = blend(from[k], to[k], share) }
  row
}
