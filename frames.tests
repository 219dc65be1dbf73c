// The edges of the rule for pauses, which a filtered sound can't be made to land on exactly.

test "a frame is a pause if its input is more than 40 dB under the loudest, wherever that is" {
  frames = [
    Frame { input_db: 49.99, output_db: 95.0 },
    Frame { input_db: 50.0, output_db: 0.0 },
    Frame { input_db: 90.0, output_db: 80.0 },
  ]

  expect without_pauses(frames) == frames[1..]
}

test "a frame whose input is at 0 is a pause, however quiet the loudest is" {
  frames = [
    Frame { input_db: 0.0, output_db: 10.0 },
    Frame { input_db: 0.01, output_db: 0.0 },
    Frame { input_db: 35.0, output_db: 45.0 },
  ]

  expect without_pauses(frames) == frames[1..]
  expect without_pauses(frames[..1]).is_empty()
}

test "a muted frame is a pause, but can still be the loudest" {
  frames = [
    Frame { input_db: 90.0, output_db: -F64.infinity() },
    Frame { input_db: 49.0, output_db: 49.0 },
    Frame { input_db: 51.0, output_db: -30.0 },
  ]

  expect without_pauses(frames) == frames[2..]
}
