import ../fitting { BandProgram, Curve, Hearing, Profile, Program }

const listener = Profile.uniform(Hearing { threshold_db: 0, discomfort_db: 90 })

fn flat(gain_db: F64) -> Tuning {
  Tuning(Program.uniform(BandProgram { curve: Curve.flat(gain_db) }), listener, 16_000)
}

// This is the example in shortfalls.stet. At 50 dB there is room for the whole volume.
test "a change during a glide has a shortfall where a limit held the volume back" {
  var volume = Volume(listener, 16_000), glide = Glide(flat(20.0))
  volume.set(20.0)
  while volume.now_db < 20.0 { volume.step() }

  levels: Levels = [70 * one_db; band_count]
  glide.start(flat(-20.0), 2, volume, levels)
  expect glide.shortfalls == no_shortfalls

  _ = glide.step()
  glide.start(flat(-20.0), 2, volume, levels)
  expect shortfall_in(glide.shortfalls, 7, 70 * one_db) == 10 * one_db
  expect shortfall_in(glide.shortfalls, 7, 50 * one_db) == 0
}
