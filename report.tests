// The edges of the rules for ranges, which a filtered sound can't be made to land on exactly.

test "a range runs from the 30th percentile to the 99th, with each rank rounded up" {
  (count, low, high) = each(
    (1, 1, 1),
    (3, 1, 3),
    (4, 2, 4),
    (10, 3, 10),
    (99, 30, 99),
    (100, 30, 99),
    (101, 31, 100),
    (1000, 300, 990),
  )
  levels = List.filled_by(count, at => F64(count - at).powi(2))
  expect range_db(levels) == F64(high * high - low * low)
}

test "a frame is a pause if its input is more than 40 dB under the loudest, wherever that is" {
  frames = [
    Frame { input_db: 49.99, output_db: 95.0 },
    Frame { input_db: 50.0, output_db: 0.0 },
    Frame { input_db: 90.0, output_db: 80.0 },
  ]

  expect without_pauses(frames) == frames[1..]
}

test "a frame whose input is at 0 is a pause, however quiet the loudest is" {
  frames = [
    Frame { input_db: 0.0, output_db: 10.0 },
    Frame { input_db: 0.01, output_db: 0.0 },
    Frame { input_db: 35.0, output_db: 45.0 },
  ]

  expect without_pauses(frames) == frames[1..]
  expect without_pauses(frames[..1]).is_empty()
}

test "a muted frame is a pause, but can still be the loudest" {
  frames = [
    Frame { input_db: 90.0, output_db: -F64.infinity() },
    Frame { input_db: 49.0, output_db: 49.0 },
    Frame { input_db: 51.0, output_db: -30.0 },
  ]

  expect without_pauses(frames) == frames[2..]
}

test "a ratio needs both ranges to be at least 1 dB" {
  expect compression_ratio(1.0, 1.0) == 1.0 and compression_ratio(2.0, 8.0) == 0.25
  expect compression_ratio(0.99, 5.0) is none and compression_ratio(5.0, 0.99) is none
}
