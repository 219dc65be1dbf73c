fn point(level_db: LevelDb, gain_db: GainDb) -> Point { Point { level_db, gain_db } }

test "a curve joins its points, and is flat beyond them" {
  curve = Curve([point(40, 30.0), point(60, 20.0), point(100, -10.0)])
  levels = [0.0, 40.0, 45.0, 60.0, 80.0, 100.0, 170.0]
  expect levels.map(level => curve.gain_db(level)) == [30.0, 30.0, 27.5, 20.0, 5.0, -10.0, -10.0]
  expect levels.all(level => Curve.flat(12.0).gain_db(level) == 12.0)
}

test "a curve that has no single meaning is refused" {
  expect Curve(List<Point>()) fails :no_points
  expect Curve([point(40, 1.0), point(40, 2.0)]) fails :out_of_order(1)
  expect Curve([point(40, 1.0), point(60, 2.0), point(50, 3.0)]) fails :out_of_order(2)
}

test "a gain that isn't a number is out of range" { expect GainDb.of(F64.nan()) is none }

test "a moderate loss gets much gain for quiet sounds and none for loud ones" {
  curve = Hearing { threshold_db: 60, discomfort_db: 100 }.suggested_curve()
  expect curve.points == [point(40, 36.0), point(100, 0.0)]
}

test "with a suggested curve, a louder sound never comes out quieter" (hearing: Hearing) {
  curve = hearing.suggested_curve()
  for level in 0..140 {
    expect curve.gain_db(F64(level + 1)) + 1.0 > curve.gain_db(F64(level))
  }
}

test "a suggested program gives each band its own curve, and the times" {
  var profile = Profile.uniform(Hearing { threshold_db: 0, discomfort_db: 100 })
  profile.bands[3].threshold_db = 60
  for k, band in profile.suggested_program(1ms, 2ms).bands {
    expect band.curve.gain_db(40.0) == if k == 3 { 36.0 } else { 0.0 }
    expect band.attack == 1ms and band.release == 2ms
  }
}
