// A trial's report.

import hearing {
  Balance, BandReport, Curve, Profile, Program, Report, Settings, Trial, TrialOutput,
  band_center_hz,
}
import random { Rng }
import ./helpers {
  bearing, each_rate, flat, steady, talk, tolerant, tone, two_to_one, white_noise, wide_open,
}

fn silence() -> List<i16> { List.filled(96_000, i16(0)) }

// Two seconds of a tone, and two more that are 10 dB louder.
fn stepping_up(hz: F64, level_db: F64, full_scale_db: Int) -> List<i16> {
  quiet = tone(hz, level_db, 2s, 16_000, full_scale_db)
  quiet + tone(hz, level_db + 10.0, 4s, 16_000, full_scale_db)[quiet.size..]
}

// Plays the first 2 s, restarts the report, and then plays the rest, whose output it returns.
fn played(
  program: Program,
  speech: [i16],
  noise: [i16],
  ceiling: Int = 32767,
  volume_db: F64 = 0.0,
  listener: Profile = tolerant,
) -> (Trial, TrialOutput) {
  var trial = Trial(Settings { sample_rate: 16_000, ceiling }, listener, program)
  trial.set_volume(volume_db)
  _ = trial.process(speech[..32_000], noise[..32_000])
  trial.restart_report()
  output = trial.process(speech[32_000..], noise[32_000..])
  (trial, output)
}

fn report_of(program: Program, speech: [i16], noise: [i16], ceiling: Int = 32767) -> Report {
  played(program, speech, noise, ceiling).0.report()
}

fn is_db(figure: F64?, expected: F64) -> Bool { figure is some(db) and db.is_near(expected, 0.2) }

fn is_ratio(figure: F64?, expected: F64) -> Bool {
  figure is some(ratio) and ratio.is_near(expected, 0.03)
}

fn has_ranges(band: BandReport, input_db: F64, output_db: F64) -> Bool {
  is_db(band.input_range_db, input_db) and is_db(band.output_range_db, output_db)
}

fn balances(report: Report) -> List<Balance> {
  var all: List<Balance> = [report.input, report.output]
  for band in report.bands { all.extend([band.input, band.output]) }
  all
}

test "a flat gain lifts speech and noise alike" {
  report = report_of(flat(10.0, cut_db: 0.0), steady(1544.0, 65.0), steady(3864.0, 55.0))
  expect is_db(report.input.speech_db, 65.0) and is_db(report.output.speech_db, 75.3)
  expect is_db(report.input.noise_db, 55.0) and is_db(report.output.noise_db, 65.2)
  band = report.bands[7]
  expect is_db(band.input.speech_db, 65.0) and is_db(band.output.speech_db, 75.0)
  expect has_ranges(band, 0.0, 0.0) and band.ratio is none
}

test "with silent noise, the speech part is the sound, and there is no SNR" {
  (trial, output) = played(two_to_one(cut_db: 0.0), talk(), silence())
  expect output.noise.all(part => part == 0) and output.speech == output.sound.map(Int)
  expect balances(trial.report()).all(balance => balance.snr_db is none)
}

test "a slow release hardly compresses, and a pause changes no range" {
  var trial = played(two_to_one(cut_db: 0.0), talk(), silence()).0
  fast = trial.report().bands[7]
  expect has_ranges(fast, 30.0, 16.0) and is_ratio(fast.ratio, 1.87)

  _ = trial.process(silence(), silence())
  paused = trial.report().bands[7]
  expect has_ranges(paused, 30.0, 16.0) and is_ratio(paused.ratio, 1.87)

  slow = report_of(two_to_one(release: 2s, cut_db: 0.0), talk(), silence()).bands[7]
  expect has_ranges(slow, 30.0, 25.9) and is_ratio(slow.ratio, 1.16)
}

test "silence is a pause in a band that never gets above 40 dB too" {
  (speech, zeros) = (stepping_up(1544.0, 25.0, 80), silence()[..64_000])
  var trial =
    Trial(Settings { ..wide_open(16_000), full_scale_db: 80 }, tolerant, flat(10.0, cut_db: 0.0))
  _ = trial.process(speech, zeros)
  spoken = trial.report().bands[7]
  expect has_ranges(spoken, 10.0, 10.0) and is_ratio(spoken.ratio, 1.0)

  _ = trial.process(zeros, zeros)
  paused = trial.report().bands[7]
  expect has_ranges(paused, 10.0, 10.0) and is_ratio(paused.ratio, 1.0)
}

test "a flat gain has a ratio of 1, even if it takes the speech below 0 dB" {
  (gain_db, k, range_db) = each((-10.0, 8, 10.3), (-30.0, 7, 10.0))
  var trial =
    Trial(Settings { ..wide_open(16_000), full_scale_db: 80 }, tolerant, flat(gain_db, cut_db: 0.0))
  _ = trial.process(stepping_up(1544.0, 25.0, 80), silence()[..64_000])
  band = trial.report().bands[k]
  expect has_ranges(band, range_db, range_db) and is_ratio(band.ratio, 1.0)
  if k == 8 { expect band.output.speech_db == 0.0 }
}

// Bursts of tones and noise at any level that the samples can hold, in whole frames at 16 kHz.
fn any_speech(edit rng: Rng) -> List<i16> {
  var speech = List<i16>()
  for _ in 0..2 + rng.below(4) {
    (level_db, length) = (30.0 + 65.0 * rng.float(), 125ms * (1 + rng.below(2)))
    speech.append(
      if rng.chance(0.7) {
        tone(100.0 * 70.0.pow(rng.float()), level_db, length, 16_000)
      } else {
        white_noise(level_db, length, 16_000, rng.below(1000))
      }
    )
  }

  speech
}

test "whatever the speech, a flat gain leaves every band's range as it was" (seed: u32) {
  set_time_limit(120s)
  var rng = random.new(seed), program = flat(0.0, cut_db: 0.0)
  for edit band in program.bands { band.curve = Curve.flat(-60.0 * rng.float()) }
  settings = Settings { ..wide_open(16_000), full_scale_db: 30 + rng.below(111) }
  speech = any_speech(edit rng)
  var trial = Trial(settings, tolerant, program)
  _ = trial.process(speech, silence()[..speech.size])
  for band in trial.report().bands {
    expect band.output_range_db.is_near(band.input_range_db, 1e-6)
    expect band.output.speech_db >= 0.0
  }
}

test "a frame in which a band is muted throughout is a pause in that band" {
  // Once the tone is noise, its cut soon takes band 7 from -80 dB to nothing.
  var program = flat(0.0, cut_db: 0.0)
  program.bands[7] = flat(-60.0, cut_db: 10.0).bands[7]
  (speech, zeros) = (stepping_up(1544.0, 60.0, 110), silence()[..64_000])
  var trial = Trial(Settings { ..wide_open(16_000), steady_tolerance_db: 140.0 }, tolerant, program)
  trial.set_volume(-20.0)
  _ = trial.process(speech[..32_000], zeros[..32_000])
  before = trial.report().bands[7]
  expect trial.band_reading(7).gain_db == -F64.infinity()

  _ = trial.process(speech[32_000..], zeros[32_000..])
  after = trial.report().bands
  expect after[7].input_range_db == before.input_range_db
  expect after[7].output_range_db == before.output_range_db
  expect after[8].input_range_db > 9.8

  trial.restart_report()
  _ = trial.process(speech, zeros)
  expect has_ranges(trial.report().bands[7], 0.0, 0.0) and trial.report().bands[7].ratio is none
}

fn ranges(trial: Trial) -> List<(F64, F64, F64?)> {
  trial.report().bands.map(band => (band.input_range_db, band.output_range_db, band.ratio))
}

test "silence changes no range, even at a full scale where the filters' hum is above 0 dB" {
  var trial =
    Trial(Settings { ..wide_open(16_000), full_scale_db: 140 }, tolerant, two_to_one(cut_db: 0.0))
  _ = trial.process(stepping_up(1220.0, 60.0, 140), silence()[..64_000])
  expect has_ranges(trial.report().bands[10], 1.8, 1.8)

  spoken = ranges(trial)
  for seconds in [1, 4] {
    zeros = silence()[..16_000 * seconds]
    _ = trial.process(zeros, zeros)
    expect ranges(trial) == spoken
  }
}

test "one sample of speech is enough for its frame to count" {
  var trial =
    Trial(Settings { ..wide_open(16_000), full_scale_db: 140 }, tolerant, flat(0.0, cut_db: 0.0))
  var speech = List.filled(6000, i16(0))
  at = each(0, 1000)
  (speech[at], speech[4000 + at]) = (1000, 100)
  _ = trial.process(speech, silence()[..6000])
  expect has_ranges(trial.report().bands[7], 20.0, 20.0)
}

test "after any speech, and over any noise, frames of silence change no range" (seed: u32) {
  set_time_limit(120s)
  var rng = random.new(seed), speech = any_speech(edit rng)

  // A click at the very end rings on into the silence, which can make that the loudest frame.
  if rng.chance(0.5) { speech[speech.size - 1] = 32767 }

  settings = Settings { ..wide_open(16_000), full_scale_db: [140, rng.below(141)][rng.below(2)] }
  var trial = Trial(settings, tolerant, two_to_one(cut_db: 0.0))
  _ = trial.process(speech, silence()[..speech.size])
  spoken = ranges(trial)

  noise = white_noise(100.0 * rng.float(), 125ms * (1 + rng.below(4)), 16_000)
  _ = trial.process(silence()[..noise.size], noise)
  expect ranges(trial) == spoken
}

test "frames count from the restart, and only once they are finished" {
  rate = each_rate()
  frame = rate / 8
  (quiet, loud) = (tone(1544.0, 60.0, 250ms, rate), tone(1544.0, 80.0, 250ms, rate))
  zeros = List.filled(frame, i16(0))
  var trial = Trial(wide_open(rate), tolerant, flat(0.0, cut_db: 0.0))
  _ = trial.process(quiet[..frame - 101], zeros[101..])
  trial.restart_report()
  _ = trial.process(quiet[frame - 101..2 * frame - 101], zeros)
  _ = trial.process(loud[..frame - 1], zeros[1..])
  expect trial.report().bands[7].input_range_db == 0.0

  _ = trial.process(loud[frame - 1..frame], [0])
  band = trial.report().bands[7]
  expect has_ranges(band, 19.9, 19.9) and is_ratio(band.ratio, 1.0)
}

test "a fast release lifts the noise between syllables" {
  fast = report_of(two_to_one(cut_db: 0.0), talk(), steady(1600.0, 60.0))
  expect is_db(fast.input.snr_db, 22.0) and is_db(fast.output.snr_db, 12.9)
  expect is_db(fast.bands[7].input.snr_db, 22.4) and is_db(fast.bands[7].output.snr_db, 14.1)
  expect is_ratio(fast.bands[7].ratio, 1.56)

  slow = report_of(two_to_one(release: 2s, cut_db: 0.0), talk(), steady(1600.0, 60.0))
  expect is_db(slow.output.snr_db, 19.5) and is_db(slow.bands[7].output.snr_db, 20.8)
  expect is_ratio(slow.bands[7].ratio, 1.13)
}

test "the volume shows in the levels out, and leaves the ratio alone" {
  report = played(two_to_one(cut_db: 0.0), talk(), steady(1600.0, 60.0), volume_db: -6.0).0.report()
  expect is_db(report.input.speech_db, 82.0) and is_db(report.output.speech_db, 84.4)
  expect is_db(report.input.noise_db, 60.0) and is_db(report.output.noise_db, 71.7)
  expect is_ratio(report.bands[7].ratio, 1.56)
}

test "near discomfort, the volume changes the SNR as well as the level" {
  (discomfort_db, volume_db, speech_db, snr_db) = each(
    (90, 0.0, 88.3, 10.8),
    (90, 6.0, 89.8, 6.5),
    (140, 0.0, 90.4, 12.9),
    (140, 6.0, 96.4, 12.9),
  )

  (program, noise) = (two_to_one(cut_db: 0.0), steady(1600.0, 60.0))
  trial = played(program, talk(), noise, volume_db: volume_db, listener: bearing(discomfort_db)).0
  output = trial.report().output
  expect is_db(output.speech_db, speech_db) and is_db(output.snr_db, snr_db)
}

test "a volume that is still on its way skews the ranges, until the report is restarted" {
  (is_restarted, output_range_db, ratio) = each((false, 14.8, 0.68), (true, 10.0, 1.0))
  (speech, zeros) = (stepping_up(1544.0, 55.0, 110), silence()[..64_000])
  var trial = Trial(wide_open(16_000), tolerant, flat(10.0, cut_db: 0.0))
  trial.set_volume(-20.0)
  _ = trial.process(speech[..8000], zeros[..8000])
  if is_restarted { trial.restart_report() }
  _ = trial.process(speech[8000..], zeros[8000..])
  band = trial.report().bands[7]
  expect has_ranges(band, 10.0, output_range_db) and is_ratio(band.ratio, ratio)
}

test "noise outside the bands counts in but hardly comes out, which flatters the SNR" {
  (speech, noise) = (steady(1544.0, 85.0), steady(60.0, 80.0))
  var trial = Trial(wide_open(16_000), tolerant, flat(0.0, cut_db: 0.0))
  _ = trial.process(speech[..16_000], noise[..16_000])
  trial.restart_report()
  _ = trial.process(speech[16_000..48_000], noise[16_000..48_000])
  report = trial.report()
  expect is_db(report.input.snr_db, 5.0) and is_db(report.output.snr_db, 34.6)
}

test "a noise cut shows in the noise's level" {
  report = report_of(flat(0.0, cut_db: 10.0), talk(), steady(320.0, 70.0))
  expect is_db(report.bands[1].input.noise_db, 70.0)
    and is_db(report.bands[1].output.noise_db, 60.0)
  expect is_db(report.input.snr_db, 12.0) and is_db(report.output.snr_db, 22.7)
}

test "the limiter turns speech and noise down alike" {
  report =
    report_of(flat(0.0, cut_db: 0.0), steady(1544.0, 90.0), steady(3864.0, 80.0), ceiling: 1000)
  expect is_db(report.output.speech_db, 77.9) and is_db(report.output.noise_db, 67.9)
  band = report.bands[7]
  expect is_db(band.input.speech_db, 90.0) and is_db(band.output.speech_db, 77.6)
}

test "speech and noise that cancel are each measured past the ceiling" {
  speech = steady(1544.0, 105.0)
  (trial, output) =
    played(flat(10.0, cut_db: 0.0), speech, speech.map(sample => -sample), ceiling: 1000)
  expect output.sound.all(sample => sample == 0)
  expect output.noise == output.speech.map(part => -part)
  expect F64(output.speech.map(part => part.abs()).max() else 0).is_near(60_200.0, 602.0)

  report = trial.report()
  expect is_db(report.output.speech_db, 115.3) and is_db(report.output.noise_db, 115.3)
  expect is_db(report.input.snr_db, 0.0) and is_db(report.output.snr_db, 0.0)
}

test "a new report is blank, and so is one that has just been restarted" {
  var trial = Trial(wide_open(16_000), tolerant, two_to_one(cut_db: 0.0))
  blank = trial.report()
  expect balances(blank)
    .all(balance => balance == Balance { speech_db: 0.0, noise_db: 0.0, snr_db: none })

  expect blank.bands.all(band => band.input_range_db == 0.0 and band.output_range_db == 0.0)
  expect blank.bands.all(band => band.ratio is none)

  _ = trial.process(talk()[..4500], steady(320.0, 70.0)[..4500])
  trial.restart_report()
  expect trial.report() == blank
}

test "a sine reads its own level at any rate and full scale, and 0 if that is below 0" {
  (rate, band) = (each_rate(), each(0, 7, 15))
  (full_scale_db, speech_db, noise_db) =
    each((140, 130.0, 100.0), (90, 80.0, 50.0), (20, 10.0, 0.0))
  hz = band_center_hz(band)
  (speech, noise) = (tone(hz, 100.0, 500ms, rate), tone(hz, 70.0, 500ms, rate))
  var trial = Trial(Settings { ..wide_open(rate), full_scale_db }, tolerant, flat(0.0, cut_db: 0.0))
  _ = trial.process(speech, noise)
  report = trial.report()
  for balance in [report.input, report.bands[band].input, report.bands[band].output] {
    expect is_db(balance.speech_db, speech_db) and is_db(balance.noise_db, noise_db)
    expect if noise_db == 0.0 { balance.snr_db is none } else { is_db(balance.snr_db, 30.0) }
  }
}
