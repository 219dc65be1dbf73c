import ../fitting { Hearing }
import ./decibels { to_db }

const listener = Profile.uniform(Hearing { threshold_db: 0, discomfort_db: 100 })

// Steps it until it arrives, and checks each step against the clock.
fn travel(edit volume: Volume, goal_db: VolumeDb, rate: SampleRate) {
  start_db = volume.now_db
  way = (goal_db - start_db).abs()
  volume.set(goal_db)
  expect volume.now_db == start_db

  var covered = 0.0, samples = 0
  while covered <= way + 1e-9 {
    samples += step_samples
    covered = 100.0 * F64(samples) / F64(rate)
    volume.step()
    expect to_db(volume.offset).is_near(volume.now_db, 1e-6)
    expect (volume.now_db - start_db).abs().is_near(min(covered, way), 1e-9)
    expect min(start_db, goal_db) <= volume.now_db <= max(start_db, goal_db)
  }

  expect volume.now_db == goal_db
}

test "it moves at 100 dB a second" (rate: SampleRate, first: VolumeDb, second: VolumeDb) {
  var volume = Volume(listener, rate)
  travel(edit volume, first, rate)
  travel(edit volume, second, rate)
}

test "it stops exactly at a value that fixed point can't hold, however short the way" {
  rate: SampleRate = each(16_000, 44_100, 192_000)
  var volume = Volume(listener, rate)
  for goal_db in [1e-300, 0.1, 0.1, 0.1 + 1e-12, -1.0 / 3.0, 20.0, -20.0, 0.0] {
    travel(edit volume, goal_db, rate)
  }

  expect volume.offset == 0
}

test "it adds to a gain, up to 80 dB and up to the band's own discomfort" {
  (band, level_db, gain_db, volume_db, expected) = each(
    (0, 60.0, 20.0, 6.5, 26.5),
    (0, 0.0, 75.0, 20.0, 80.0),
    (0, 0.0, -60.0, -20.0, -80.0),
    (0, 70.5, 20.0, 20.0, 29.5),
    (3, 70.5, 10.0, 20.0, 19.5),
    (3, 120.0, -30.0, 20.0, -30.0),
    (3, 120.0, -30.0, -6.0, -36.0),
  )

  var profile = listener
  profile.bands[3].discomfort_db = 90
  var volume = Volume(profile, 16_000)
  travel(edit volume, volume_db, 16_000)
  gain = volume.applied(band, from_db(level_db), from_db(gain_db))
  expect to_db(gain) == expected
}
