// The volume control, which adds the same number of decibels to every band that has room for them.

import ../fitting { Profile }
import ./bands { Band, SampleRate, band_count }
import ./decibels { Gain, Level, Levels, db_bits, from_db, one_db }
import ./steps { step_samples }

pub type VolumeDb = F64 where -20.0 <= it <= 20.0

// A volume in fixed point, as the lanes add it.
pub type Offset = i32 where -20 * (1 << db_bits) <= it <= 20 << db_bits

const db_per_second = 100.0

const highest_gain: i32 = 80 << db_bits

pub type Volume {
  pub readonly discomforts: Levels,

  // These are floats, so that it stops at the very number that the caller gave.
  pub readonly db_per_step: F64 where it > 0.0,
  pub readonly goal_db: VolumeDb = 0.0,
  pub readonly now_db: VolumeDb = 0.0,

  // This is `now_db`, and is only converted when that moves.
  pub readonly offset: Offset = 0,
}

// It starts at rest, at 0.
pub fn Volume.new(profile: Profile, rate: SampleRate) -> Volume {
  var discomforts: Levels = [0; band_count]
  for k, hearing in profile.bands { discomforts[k] = i32(hearing.discomfort_db) * one_db }
  Volume { discomforts, db_per_step: db_per_second * F64(step_samples) / F64(rate) }
}

pub fn Volume.set(edit self, goal_db: VolumeDb) { @goal_db = goal_db }

// Returns the new offset. `applied` takes one, since a run moves through all of its steps before it
// uses them.
pub inline fn Volume.step(edit self) -> Offset {
  if @now_db != @goal_db {
    @now_db = if @now_db < @goal_db {
      min(@now_db + @db_per_step, @goal_db)
    } else {
      max(@now_db - @db_per_step, @goal_db)
    }

    @offset = from_db(@now_db)
  }

  @offset
}

pub spec fn Volume.stepped(self) -> Volume {
  var volume = self
  _ = volume.step()
  volume
}

// Adds a volume to a program's gain, up to 80 dB in all. A program's gain already stops at
// discomfort, so the sum has to be stopped there again.
pub inline fn Volume.applied(self, band: Band, level: Level, gain: Gain, offset: Offset) -> i32 {
  min(gain + offset, min(highest_gain, @discomforts[band] - level))
}
