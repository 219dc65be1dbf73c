// The volume control. Its tests with a glide are in glide.tests.

import hearing { BandReading, Compressor, Hearing, Profile, Settings, VolumeDb }
import ./helpers {
  band_7_hz, each_rate, flat, has_gain, in_syllables, level_db, made, peak, play, tolerant,
  two_to_one, white_noise,
}

fn volume_of(compressor: Compressor) -> F64 { compressor.reading().volume_db }

test "the volume moves the gain and the sound, but no level, and isn't a glide" {
  var compressor = made(two_to_one(cut_db: 0.0))
  expect level_db(play(edit compressor, band_7_hz, 60.0, 1s)[8000..]).is_near(80.9, 0.2)
  expect volume_of(compressor) == 0.0 and has_gain(compressor, 20.0)

  compressor.set_volume(6.0)
  for passed in 1..=100 {
    expect not compressor.is_gliding()
    _ = play(edit compressor, band_7_hz, 60.0, 1ms)
    expect compressor.band_reading(7).level_db.is_near(60.0, 0.2)
    if passed == 30 {
      expect volume_of(compressor).is_near(3.0, 0.2) and has_gain(compressor, 23.0)
    }
  }

  expect volume_of(compressor) == 6.0 and has_gain(compressor, 26.0)
  expect level_db(play(edit compressor, band_7_hz, 60.0, 500ms)).is_near(86.9, 0.2)
}

test "set again on the way, it sets out from where it has got to" {
  var compressor = made(flat(10.0, cut_db: 0.0), each(16_000, 44_100, 48_000, 192_000))
  _ = play(edit compressor, band_7_hz, 60.0, 100ms)
  compressor.set_volume(-20.0)
  _ = play(edit compressor, band_7_hz, 60.0, 100ms)
  expect volume_of(compressor).is_near(-10.0, 0.2) and has_gain(compressor, 0.0)

  compressor.set_volume(5.5)
  _ = play(edit compressor, band_7_hz, 60.0, 50ms)
  expect volume_of(compressor).is_near(-5.0, 0.2)
  _ = play(edit compressor, band_7_hz, 60.0, 110ms)
  expect volume_of(compressor) == 5.5 and has_gain(compressor, 15.5)
}

test "a band stays noise, and its cut comes off after the volume and the limit of 80 dB" {
  (program_db, expected_db) = each((10.0, 12.0), (75.0, 70.0))
  var compressor = made(flat(program_db, cut_db: 10.0))
  _ = play(edit compressor, band_7_hz, 60.0, 3s)
  expect has_gain(compressor, program_db - 10.0)

  compressor.set_volume(12.0)
  for _ in 0..20 {
    expect compressor.band_reading(7).is_noise and compressor.band_reading(7).noise_cut_db == 10.0
    _ = play(edit compressor, band_7_hz, 60.0, 10ms)
  }

  expect compressor.band_reading(7).is_noise and has_gain(compressor, expected_db)
}

test "the gain stops at 80 dB, while the volume goes on" {
  var compressor = made(flat(75.0, cut_db: 0.0))
  silence = List.filled(1600, i16(0))
  compressor.set_volume(20.0)
  for _ in 0..3 { _ = compressor.process(silence) }
  expect volume_of(compressor) == 20.0 and has_gain(compressor, 80.0)

  compressor.set_volume(0.0)
  _ = compressor.process(silence)
  expect volume_of(compressor).is_near(10.0, 0.2) and has_gain(compressor, 80.0)
  for _ in 0..2 { _ = compressor.process(silence) }
  expect has_gain(compressor, 75.0)
}

test "a volume is from -20 to 20 dB" {
  expect VolumeDb.of(each(20.5, -20.5, F64.nan(), F64.infinity())) is none
  expect VolumeDb.of(20.0) == 20.0 and VolumeDb.of(-20.0) == -20.0
}

test "it can't take a band past discomfort, but turns down one that is held there" {
  // Discomfort leaves the tone room for 20 dB.
  listener = Profile.uniform(Hearing { threshold_db: 40, discomfort_db: 80 })
  (program_db, cut_db, volume_db, expected_db) = each(
    (10.0, 0.0, 6.0, 16.0),
    (10.0, 0.0, 20.0, 20.0),
    (10.0, 5.0, 20.0, 15.0),
    (40.0, 0.0, 20.0, 20.0),
    (40.0, 0.0, -6.0, 14.0),
  )

  var compressor = made(flat(program_db, cut_db: cut_db), 16_000, listener)
  compressor.set_volume(volume_db)
  _ = play(edit compressor, band_7_hz, 60.0, 2s)
  expect volume_of(compressor) == volume_db and has_gain(compressor, expected_db)
}

test "it starts within 8 samples, and no sample's gain jumps" {
  rate = each_rate()
  var compressor = made(flat(30.0, cut_db: 0.0), rate)
  _ = compressor.process(List.filled(each(0, 1, 7), i16(0)))
  compressor.set_volume(1.0 / 3.0)
  trace = compressor.process_traced(List.filled(rate / 100, i16(0)), 1).trace
  expect trace[7].volume_db > 0.0 and trace[trace.size - 1].volume_db == 1.0 / 3.0
  expect trace[0].bands[7].gain_db.is_near(30.0, 0.002)
  for at in 1..trace.size {
    rise_db = trace[at].bands[7].gain_db - trace[at - 1].bands[7].gain_db
    expect 0.0 <= rise_db <= (800.0 / F64(rate) + 0.001) / 8.0
  }
}

test "at any volume, bands hear the same, and the ceiling holds" (volume_db: VolumeDb) {
  settings = Settings { sample_rate: 16_000, ceiling: 3000, steady_time: 20ms }
  sound = in_syllables(white_noise(85.0, 100ms, 16_000), 16_000) + white_noise(60.0, 200ms, 16_000)
  var left = Compressor(settings, tolerant, two_to_one())
  var turned = copy left
  turned.set_volume(volume_db)
  (usual, traced) = (left.process_traced(sound, 40).trace, turned.process_traced(sound, 40))
  expect peak(traced.sound) <= 3000
  for at, reading in traced.trace {
    for k, band in reading.bands {
      expect BandReading { ..band, gain_db: usual[at].bands[k].gain_db } == usual[at].bands[k]
    }
  }
}
