// Sounds and fittings that several tests use.

import hearing {
  BandProgram, Compressor, Curve, FullScaleDb, Hearing, Point, Profile, Program, SampleRate,
  Settings,
}
import math { tau }
import random

// Runs the test at the lowest rate, at the highest, and at one where a millisecond isn't a whole
// number of samples.
pub fn each_rate() -> SampleRate { each(16_000, 44_100, 192_000) }

// Neither of these holds anything back, so a test sees just the curves.
pub fn wide_open(rate: SampleRate) -> Settings { Settings { sample_rate: rate, ceiling: 32767 } }
pub const tolerant = bearing(140)

pub fn bearing(discomfort_db: Int) -> Profile {
  Profile.uniform(Hearing { threshold_db: 0, discomfort_db })
}

pub fn made(
  program: Program,
  rate: SampleRate = 16_000,
  profile: Profile = tolerant,
) -> Compressor {
  Compressor(wide_open(rate), profile, program)
}

// A program has the package's own noise cut unless a test gives another. One that needs a steady
// tone to keep its gain says `cut_db: 0.0`.
const usual_cut_db = BandProgram { curve: Curve.flat(0.0) }.noise_cut_db

pub fn flat(gain_db: F64, cut_db: F64 = usual_cut_db) -> Program {
  Program.uniform(BandProgram { curve: Curve.flat(gain_db), noise_cut_db: cut_db })
}

// Compresses 2:1, from 30 dB of gain at 40 dB to none at 100 dB.
pub fn two_to_one(
  attack: Duration = 5ms,
  release: Duration = 50ms,
  cut_db: F64 = usual_cut_db,
) -> Program {
  curve = Curve([Point { level_db: 40, gain_db: 30.0 }, Point { level_db: 100, gain_db: 0.0 }])
  Program.uniform(BandProgram { curve, attack, release, noise_cut_db: cut_db })
}

pub fn to_sample(value: F64) -> i16 { i16(value.round().to_int_clamped(-32768, 32767)) }

pub fn samples_in(length: Duration, rate: SampleRate) -> Int { length.micros() * rate / 1_000_000 }

// Samples `start..end` of a sine that began at phase 0.
fn sine(settings: Settings, hz: F64, level_db: F64, start: Int, end: Int) -> List<i16> {
  peak = settings.peak_of(level_db)
  turn = tau * hz / F64(settings.sample_rate)
  List.filled_by(end - start, at => to_sample(peak * (turn * F64(start + at)).sin()))
}

pub fn tone(
  hz: F64,
  level_db: F64,
  length: Duration,
  rate: SampleRate,
  full_scale_db: FullScaleDb = 110,
) -> List<i16> {
  sine(Settings { ..wide_open(rate), full_scale_db }, hz, level_db, 0, samples_in(length, rate))
}

// Plays a tone that carries on from the phase where the last one ended, and returns the output.
pub fn play(edit compressor: Compressor, hz: F64, level_db: F64, length: Duration) -> List<i16> {
  (settings, start) = (compressor.settings, compressor.position)
  end = start + samples_in(length, settings.sample_rate)
  compressor.process(sine(settings, hz, level_db, start, end))
}

// Many tests play this tone, at the center of band 7, and then check that band's gain.
pub const band_7_hz = 1544.0

pub fn has_gain(compressor: Compressor, gain_db: F64) -> Bool {
  compressor.band_reading(7).gain_db.is_near(gain_db, 0.2)
}

// The level of a tone's output, from when its gain has settled until the tone ends.
pub fn settled_db(
  take compressor: Compressor,
  hz: F64,
  input_db: F64,
  from: Duration = 200ms,
  until: Duration = 300ms,
) -> F64 {
  settings = compressor.settings
  output = play(edit compressor, hz, input_db, until)
  level_db(output[samples_in(from, settings.sample_rate)..], settings.full_scale_db)
}

// These two are a trial's inputs, and last 6 s at 16 kHz.
pub fn steady(hz: F64, level_db: F64) -> List<i16> { tone(hz, level_db, 6s, 16_000) }

// It is at 55 dB for a second and at 85 dB for the next, in turn.
pub fn talk() -> List<i16> {
  (quiet, loud) = (steady(band_7_hz, 55.0), steady(band_7_hz, 85.0))
  List.filled_by(quiet.size, at => if at / 16_000 % 2 == 0 { quiet[at] } else { loud[at] })
}

pub fn white_noise(level_db: F64, length: Duration, rate: SampleRate, seed: Int = 1) -> List<i16> {
  var rng = random.new(seed)
  deviation = wide_open(rate).peak_of(level_db) / 2.0.sqrt()
  List.filled_by(samples_in(length, rate), _ => to_sample(deviation * rng.normal()))
}

// Swells and fades by 20 dB, four times a second, as speech does.
pub fn in_syllables(sound: [i16], rate: SampleRate) -> List<i16> {
  List.filled_by(sound.size, at => {
    dip_db = 10.0 * ((tau * 4.0 * F64(at) / F64(rate)).cos() - 1.0)
    to_sample(F64(sound[at]) * 10.0.pow(dip_db / 20.0))
  })
}

pub fn added(first: [i16], second: [i16]) -> List<i16> {
  List.filled_by(first.size, at => first[at] + second[at])
}

// The level of the sine that has the same power.
pub fn level_db(sound: [i16], full_scale_db: FullScaleDb = 110) -> F64 {
  power = sound.sum(sample => F64(sample) * F64(sample)) / F64(sound.size)
  F64(full_scale_db) + 20.0 * ((2.0 * power).sqrt() / 32768.0).log10()
}

pub fn peak(sound: [i16]) -> Int { sound.map(sample => Int(sample).abs()).max() else 0 }
