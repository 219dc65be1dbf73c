type Magnitude = i32 where it >= 1
type Decibels = i32 where -250 * one_db <= it <= 250 * one_db

fn level_error(magnitude: i32) -> F64 {
  (to_db(level_of(magnitude)) - 20.0 * F64(magnitude).log10()).abs()
}

test "levels are right to a hundredth of a decibel" (magnitude: Magnitude) {
  expect level_error(magnitude) < 0.01
}

test "so is every level in the first sixteen octaves" {
  expect level_of(0) == 0
  for magnitude in 1..=65_536 { expect level_error(i32(magnitude)) < 0.01 }
}

test "gains are right to a fiftieth of a percent, apart from rounding" {
  expect gain_of(0) == 1 << gain_bits
  for hundredths in -18_000..=8400 {
    db = F64(hundredths) / 100.0
    exact = 10.0.pow(db / 20.0).ldexp(gain_bits)
    expect (F64(gain_of(from_db(db))) - exact).abs() <= 1.0 + exact * 0.0002
  }
}

test "a blend runs from one end to the other" (from: Decibels, to: Decibels, share: Share) {
  expect blend(from, to, 0) == from and blend(from, to, whole_share) == to
  expect min(from, to) <= blend(from, to, share) <= max(from, to)
}
