// The edges of the rules for ranges, which a filtered sound can't be made to land on exactly.

test "a range runs from the 30th percentile to the 99th, with each rank rounded up" {
  (count, low, high) = each(
    (1, 1, 1),
    (3, 1, 3),
    (4, 2, 4),
    (10, 3, 10),
    (99, 30, 99),
    (100, 30, 99),
    (101, 31, 100),
    (1000, 300, 990),
  )
  levels = List.filled_by(count, at => F64(count - at).powi(2))
  expect range_db(levels) == F64(high * high - low * low)
}

test "a ratio needs both ranges to be at least 1 dB" {
  expect compression_ratio(1.0, 1.0) == 1.0 and compression_ratio(2.0, 8.0) == 0.25
  expect compression_ratio(0.99, 5.0) is none and compression_ratio(5.0, 0.99) is none
}
