import ../fitting { BandProgram, Curve, Hearing, Point }
import ./decibels { level_of, to_db }
import ./filters { signal_bits }

test "the table gives the curve's gain, up to the listener's discomfort" (level: Level) {
  curve = Curve([Point { level_db: 41, gain_db: 30.5 }, Point { level_db: 70, gain_db: 20.0 }])
  profile = Profile.uniform(Hearing { threshold_db: 50, discomfort_db: 100 })
  tuning = Tuning(Program.uniform(BandProgram { curve }), profile, 16_000)
  expected = min(curve.gain_db(to_db(level)), 100.0 - to_db(level))
  for gain in tuning.gains_at([level; band_count]) { expect to_db(gain).is_near(expected, 0.001) }
}

test "no curve takes a band past discomfort" (hearing: Hearing, curve: Curve, level: Level) {
  tuning = Tuning(Program.uniform(BandProgram { curve }), Profile.uniform(hearing), 16_000)
  for gain in tuning.gains_at([level; band_count]) {
    expect to_db(level + gain) <= F64(hearing.discomfort_db)
  }
}

test "the table reaches the loudest level that a lane can hold" {
  above_full_scale = to_db(level_of(i32.max_value()) - level_of(32768 << signal_bits))
  expect 140.0 + above_full_scale < F64(table_size - 1)
}

test "between two whole levels, the table cuts the corner where the cap begins" {
  profile = Profile.uniform(Hearing { threshold_db: 50, discomfort_db: 100 })
  tuning = Tuning(Program.uniform(BandProgram { curve: Curve.flat(20.5) }), profile, 16_000)
  gains = [79.0, 79.5, 80.0].map(level => to_db(tuning.gain_at(0, from_db(level))))
  expect gains == [20.5, 20.25, 20.0]
}
