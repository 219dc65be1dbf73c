// Fits an invented listener, measures how fast three programs react, and plays a short scene.

import hearing { Compressor, Hearing, Profile, Settings, band_center_hz, band_count }
import math { tau }
import random

const rate = 16_000

// Full scale is 110 dB SPL, so this ceiling is the peak of a 100 dB tone.
const settings = Settings { sample_rate: rate, ceiling: 10_362 }

// A typical loss with age: mild for low notes, and severe for high ones.
fn sloping_loss() -> Profile {
  var profile = Profile.uniform(Hearing { threshold_db: 30, discomfort_db: 100 })
  for band in 0..band_count { profile.bands[band].threshold_db += 3 * band }
  profile
}

const listener = sloping_loss()

fn column(value: F64) -> Text { value.to_fixed(1).pad_start(9) }

fn print_reaction_times() {
  Console.print("Reaction to a tone that steps between 55 and 90 dB, in ms")
  Console.print("    set: attack  release  band (Hz)  measured: attack  release")
  for (attack, release) in [(0s, 10ms), (5ms, 50ms), (20ms, 500ms)] {
    program = listener.suggested_program(attack, release)
    for band in [1, 7, 13] {
      measured = hearing.measure_reaction(settings, listener, program, band)
      hz = band_center_hz(band).to_fixed(0).pad_start(11)
      set = "{in_ms(attack)}{in_ms(release)}"
      Console.print("      {set}{hz}         {in_ms(measured.attack)}{in_ms(measured.release)}")
    }
  }
}

fn in_ms(time: Duration) -> Text { column(time.float_seconds() * 1000.0) }

type Sound = speech(F64) | noise(F64)

// Makes a sound at about this level. The speech is a buzz at 125 Hz, in four syllables a second.
fn Sound.samples(self, count: Int, edit rng: random.Rng) -> List<i16> {
  List.filled_by(count, at => {
    seconds = F64(at) / F64(rate)
    value = match self {
      :noise(level_db) => settings.peak_of(level_db) * 0.7 * rng.normal()
      :speech(level_db) => {
        buzz = 2.0 * (seconds * 125.0).floor_mod(1.0) - 1.0
        settings.peak_of(level_db) * (1.0 - (tau * 4.0 * seconds).cos()) * buzz
      }
    }

    i16(value.round().to_int_clamped(-32768, 32767))  // A microphone clips too.
  })
}

fn peak_db(sound: [i16]) -> F64 {
  peak = sound.map(sample => Int(sample).abs()).max() else 0
  20.0 * (F64(peak) / settings.peak_of(0.0)).log10()
}

// Plays half a second, and prints its peaks and the mean of band 7's gain.
fn play(edit compressor: Compressor, name: Str, sound: Sound, edit rng: random.Rng) {
  input = sound.samples(rate / 2, edit rng)
  output = compressor.process_traced(input, interval: rate / 1000)
  gain_db = output.trace.sum(reading => reading.bands[7].gain_db) / F64(output.trace.size)
  noisy = compressor.reading().bands.map(band => if band.is_noise { "#" } else { "." }).join("")
  peaks = "{column(peak_db(input))}{column(peak_db(output.sound))}"
  Console.print("{name.pad_end(16)}{peaks}{column(gain_db)}  {noisy}")
}

fn print_scene() {
  Console.print("A scene in half seconds, in dB, with the gain at 1543 Hz")
  Console.print("                  peak in peak out     gain  noisy bands")
  var compressor = Compressor(settings, listener, listener.suggested_program())
  var rng = random.new(1)
  play(edit compressor, "quiet speech", :speech(50.0), edit rng)
  play(edit compressor, "loud speech", :speech(80.0), edit rng)
  play(edit compressor, "a crash", :noise(100.0), edit rng)
  for _ in 0..5 { play(edit compressor, "a fan", :noise(60.0), edit rng) }

  var comfort = listener.suggested_program()
  for edit band in comfort.bands { band.noise_cut_db = 20.0 }
  compressor.change_program(comfort, glide_time: 1s)
  for _ in 0..3 {
    play(edit compressor, "a fan, comfort", :noise(60.0), edit rng)
  }

  play(edit compressor, "quiet speech", :speech(50.0), edit rng)
}

fn main() {
  print_reaction_times()
  Console.print("")
  print_scene()
}
