// An engineer's sweep of twelve reaction speeds. Each has its reaction times measured in every
// band, and is then played three minutes of speech over noise.
//
// The results go to standard output, with a checksum of everything that the package returned, so
// that two builds can be compared. The times go to standard error.

import hearing { Compressor, Hearing, Profile, Program, Reading, Settings, band_count }
import math { tau }
import random

const rate = 48_000
const seconds = 180

// Full scale is 110 dB SPL, so this ceiling is the peak of a 100 dB tone.
const settings = Settings { sample_rate: rate, ceiling: 10_362 }

fn sloping_loss() -> Profile {
  var profile = Profile.uniform(Hearing { threshold_db: 25, discomfort_db: 105 })
  for band in 0..band_count { profile.bands[band].threshold_db += 3 * band }
  profile
}

const listener = sloping_loss()

// One of the resonances that make a buzz into a vowel.
data Formant { pull: F64, drag: F64, last: F64 = 0.0, before: F64 = 0.0 }

fn Formant.new(hz: F64) -> Formant {
  Formant { pull: 2.0 * 0.99 * (tau * hz / F64(rate)).cos(), drag: 0.99 * 0.99 }
}

fn Formant.next(edit self, input: F64) -> F64 {
  (@last, @before) = (input - @drag * @before + @pull * @last, @last)
  @last
}

// A quarter of a second of a vowel that swells to this level and fades.
fn syllable(level_db: F64, edit rng: random.Rng) -> List<F64> {
  period = 220 + rng.below(240)
  var low = Formant(300.0 + 500.0 * rng.float()), high = Formant(900.0 + 2000.0 * rng.float())
  cycle = List.filled_by(period, at => {
    pulse = F64(Int(at == 0))
    low.next(pulse) + high.next(pulse)
  })

  scale = settings.peak_of(level_db) / (2.0 * cycle.sum(x => x * x) / F64(period)).sqrt()
  List.filled_by(rate / 4, at => {
    progress = F64(at) / F64(rate / 4)
    scale * 4.0 * progress * (1.0 - progress) * cycle[at % period]
  })
}

// Every eight seconds have five of speech and a pause of three, over noise at 45 dB. There is a
// burst of a tenth of a second in the speech, and another just before it.
fn scene() -> List<i16> {
  var rng = random.new(1), sound = List<i16>()
  sound.reserve_exact(seconds * rate)
  (quiet_peak, burst_peak) = (settings.peak_of(45.0), settings.peak_of(103.0))
  for quarter in 0..seconds * 4 {
    speech = syllable(if quarter % 32 < 20 { 50.0 + 30.0 * rng.float() } else { 0.0 }, edit rng)
    for at, value in speech {
      is_burst = quarter % 16 == 15 and at < rate / 10
      noise = (2.4 * rng.float() - 1.2) * if is_burst { burst_peak } else { quiet_peak }
      sound.push(i16((value + noise).to_int_clamped(-32768, 32767)))
    }
  }

  sound
}

// The listener's other program has less gain, and a deeper noise cut.
fn comfort_program(attack: Duration, release: Duration) -> Program {
  var milder = listener
  for edit band in milder.bands { band.threshold_db -= 10 }
  var program = milder.suggested_program(attack, release)
  for edit band in program.bands { band.noise_cut_db = 15.0 }
  program
}

data Tally { checksum: u64 = 0, readings: Int = 0, noisy_readings: Int = 0, limited: Int = 0 }

fn Tally.add(edit self, number: u64) { @checksum = @checksum.rotate_left(7) *% 31 +% number }

simd fn Tally.add_sound(edit self, sound: [i16]) {
  var sum: u32 = 0
  for at, sample in sound { sum +%= u32.wrap(sample) *% u32.wrap(at + 1) }
  @add(sum)
}

fn Tally.add_reading(edit self, reading: Reading) {
  for band in reading.bands {
    levels = band.level_db + band.noise_estimate_db + band.noise_cut_db + F64(Int(band.is_noise))
    @add(levels.bits() ^ band.gain_db.bits())
  }

  @add(reading.limiter_cut_db.bits() +% u64(reading.position))
  @readings += 1
  @noisy_readings += Int(reading.bands[8].is_noise)
  @limited += Int(reading.limiter_cut_db > 0.0)
}

fn measure(program: Program, edit tally: Tally) {
  for band in 0..band_count {
    reaction = hearing.measure_reaction(settings, listener, program, band)
    tally.add(u64(reaction.attack.micros()) ^ reaction.loud_gain_db.bits())
    tally.add(u64(reaction.release.micros()) ^ reaction.quiet_gain_db.bits())
  }
}

fn play(sound: [i16], programs: [Program; 2], is_traced: Bool, edit tally: Tally) {
  var compressor = Compressor(settings, listener, programs[0])
  var rng = random.new(2), changes = 0
  while compressor.position < sound.size {
    start = compressor.position
    if start >= (changes + 1) * 10 * rate {
      changes += 1
      compressor.change_program(programs[changes % 2], glide_time: 200ms)
    }

    block = sound[start..min(start + 32 + rng.below(993), sound.size)]
    if is_traced {
      traced = compressor.process_traced(block, interval: rate / 1000)
      tally.add_sound(traced.sound)
      for reading in traced.trace { tally.add_reading(reading) }
    } else {
      tally.add_sound(compressor.process(block))
    }
  }
}

fn main() {
  sound = scene()
  var measuring = 0s, playing = 0s, tracing = 0s
  for row, attack in [1ms, 5ms, 20ms] {
    for column, release in [10ms, 50ms, 150ms, 500ms] {
      programs = [listener.suggested_program(attack, release), comfort_program(attack, release)]
      is_traced = column % 3 == row
      var tally = Tally {}

      start = Clock.monotonic()
      measure(programs[0], edit tally)
      measured = Clock.monotonic()
      play(sound, programs, is_traced, edit tally)
      played = Clock.monotonic() - measured

      measuring += measured - start
      if is_traced { tracing += played } else { playing += played }
      Console.print("attack {attack}, release {release}: {tally}")
    }
  }

  (reactions, untraced, traced) = (measuring.ms(), playing.ms(), tracing.ms())
  Log.line("reactions {reactions} ms, 8 runs {untraced} ms, 4 traced runs {traced} ms")
}
