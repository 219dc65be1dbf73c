// Why a volume's steps add up to a steady speed, although each is rounded.

import ../volume { Volume, VolumeDb, VolumePerStep, is_toward }

pub spec fn is_between(now: F64, from: F64, goal: F64) -> Bool {
  from <= now <= goal or goal <= now <= from
}

// Whether it has gone as far as these steps should take it, or else is exactly at its goal and no
// further than that. The margin for rounding is at most a millionth of a decibel.
pub spec fn is_on_time(now: F64, from: F64, goal: F64, pace: F64, steps: Int) -> Bool {
  0 <= steps <= 10_000
    and (now - from).abs() <= F64(steps) * pace + F64(steps) * 1e-10
    and (now == goal or (now - from).abs() >= F64(steps) * pace - F64(steps) * 1e-10)
}

pub proof fn volume_travels(volume: Volume, steps: Int) {
  require steps >= 0
  decreases steps

  spec (from, goal, pace) = (volume.now_db, volume.goal_db, volume.db_per_step)
  spec now = volume.after(steps).now_db

  claim is_between(now, from, goal)
  claim if steps <= 10_000 { is_on_time(now, from, goal, pace, steps) }

  if steps > 0 {
    last = volume.after(steps - 1).now_db
    volume_travels(volume, steps - 1)
    step_nears(now, last, goal, pace)
    if steps <= 10_000 { stays_on_time(now, last, from, goal, pace, steps) }
  }
}

spec fn has_moved(next: F64, now: F64, goal: F64, pace: F64) -> Bool {
  (next - now).abs() <= pace + 1e-12 and (next == goal or (next - now).abs() >= pace - 1e-12)
}

proof fn step_nears(next: VolumeDb, now: VolumeDb, goal: VolumeDb, pace: VolumePerStep) {
  require is_toward(next, now, goal, pace)
  claim is_between(next, now, goal) and has_moved(next, now, goal, pace)
}

proof fn stays_on_time(
  next: VolumeDb,
  now: VolumeDb,
  from: VolumeDb,
  goal: VolumeDb,
  pace: VolumePerStep,
  steps: Int,
) {
  require 0 < steps <= 10_000
  require is_between(now, from, goal), is_on_time(now, from, goal, pace, steps - 1)
  require is_between(next, now, goal), has_moved(next, now, goal, pace)
  claim is_on_time(next, from, goal, pace, steps)

  prove (F64(steps) - F64(steps - 1) - 1.0).abs() <= 1e-11
  prove (F64(steps) * pace - F64(steps - 1) * pace - pace).abs() <= 1e-11
  prove (F64(steps) * 1e-10 - F64(steps - 1) * 1e-10 - 1e-10).abs() <= 1e-15
}
