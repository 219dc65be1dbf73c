import math { tau }
import ./decibels { to_db, whole_share }

const at_once: Shares = [whole_share; band_count]

test "a tone at a band's lowest frequency has a level with no ripple" {
  band = each(0..band_count)
  var follower = Follower(192_000, 110)
  for at in 0..4000 {
    phase = tau * F64(at * band_edges_hz[band]) / 192_000.0
    value = (phase.sin() * 32768.0 * 1024.0 / 100.0).to_int() else panic("a sine is finite")
    follower.hear([i32(value); band_count])
    if at % 8 == 7 { follower.step(at_once, at_once) }
    if at > 1000 { expect to_db(follower.levels[band]).is_near(70.0, 0.06) }
  }
}

test "the level covers 63% of a change in one time constant" {
  attack: Shares = [share_per_step(10ms, 16_000); band_count]
  release: Shares = [share_per_step(100ms, 16_000); band_count]
  var follower = Follower(16_000, 100), signal = [i32(0); band_count]
  signal[15] = -32768 * 1024
  for _ in 0..20 {
    follower.hear(signal)
    follower.step(attack, release)
  }

  expect to_db(follower.levels[15]).is_near(63.21, 0.01)

  // The top band holds its peak for one more step.
  follower.step(at_once, at_once)
  for _ in 0..200 { follower.step(attack, release) }
  expect to_db(follower.levels[15]).is_near(36.79, 0.01)
}
