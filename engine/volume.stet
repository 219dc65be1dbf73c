// The volume control, which adds the same number of decibels to every band that has room for them.

import ../fitting { Profile }
import ./bands { Band, SampleRate, band_count, scaled }
import ./decibels { Gain, Level, Levels, db_bits, from_db, max_gain, one_db, to_db }
import ./steps { step_samples }

pub type VolumeDb = F64 where -20.0 <= it <= 20.0

// A volume in fixed point, as the lanes add it.
type Offset = i32 where -20 * (1 << db_bits) <= it <= 20 << db_bits

const db_per_second = 100.0

// How far it moves in a step, which depends on the sample rate.
pub type VolumePerStep = F64 where 0.004 <= it <= 0.06

pub type Volume {
  pub readonly discomforts: Levels,

  // These are floats, so that it stops at the very number that the caller gave.
  pub readonly db_per_step: VolumePerStep,
  pub readonly goal_db: VolumeDb = 0.0,
  pub readonly now_db: VolumeDb = 0.0,

  // This is `now_db`, and is only converted when that moves.
  pub readonly offset: Offset = 0,
}
  claim @offset == scaled(@now_db, db_bits) and (to_db(@offset) - @now_db).abs() <= 1e-6

// Whether it moves at 100 dB a second, and knows each band's discomfort.
pub spec fn Volume.is_for(self, profile: Profile, rate: SampleRate) -> Bool {
  identical(@db_per_step, 800.0 / F64(rate))
    and every k in 0..band_count { @discomforts[k] == profile.bands[k].discomfort_db * one_db }
}

pub spec fn Volume.is_untouched(self) -> Bool { @goal_db == 0.0 and @now_db == 0.0 }

// It starts at rest, at 0.
pub fn Volume.new(profile: Profile, rate: SampleRate) -> Volume {
  claim result.is_for(profile, rate) and result.is_untouched()

  var discomforts: Levels = [0; band_count]
  for k, hearing in profile.bands { discomforts[k] = i32(hearing.discomfort_db) * one_db }
  Volume { discomforts, db_per_step: db_per_second * F64(step_samples) / F64(rate) }
}

pub fn Volume.set(edit self, goal_db: VolumeDb) { @goal_db = goal_db }

pub inline fn Volume.step(edit self) {
  claim (old self).steps_to(self)

  if @now_db != @goal_db {
    @now_db = toward(@now_db, @goal_db, @db_per_step)
    @offset = offset_of(@now_db)
  }
}

// Whether `next` has covered a step's decibels toward the goal, or else is exactly there.
pub spec fn Volume.steps_to(self, next: Volume) -> Bool {
  next.discomforts == @discomforts
    and identical((next.db_per_step, next.goal_db), (@db_per_step, @goal_db))
    and is_toward(next.now_db, @now_db, @goal_db, @db_per_step)
}

pub spec fn is_toward(next: F64, now: F64, goal: F64, most: F64) -> Bool {
  next == if now + most < goal { now + most } else if now - most > goal { now - most } else { goal }
}

pub spec fn Volume.stepped(self) -> Volume {
  opaque

  claim @steps_to(result)

  var volume = self
  volume.step()
  volume
}

pub spec fn Volume.after(self, steps: Int) -> Volume {
  claim identical((result.db_per_step, result.goal_db), (@db_per_step, @goal_db))

  if steps <= 0 { self } else { @after(steps - 1).stepped() }
}

fn toward(now: VolumeDb, goal: VolumeDb, most: VolumePerStep) -> VolumeDb {
  claim is_toward(result, now, goal, most)

  if now < goal { min(now + most, goal) } else { max(now - most, goal) }
}

fn offset_of(volume_db: VolumeDb) -> Offset {
  claim never panics
  claim result == scaled(volume_db, db_bits) and (to_db(result) - volume_db).abs() <= 1e-6

  from_db(volume_db)
}

// Adds the volume to a program's gain, up to 80 dB in all. A program's gain already stops at
// discomfort, so the sum has to be stopped there again.
pub inline fn Volume.applied(self, band: Band, level: Level, gain: Gain) -> i32 {
  min(gain + @offset, min(max_gain, @discomforts[band] - level))
}
