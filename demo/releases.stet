// Compares what two release times do to speech in noise. README.md shows what it prints.

import hearing { BandProgram, Curve, Hearing, Point, Profile, Program, Settings, Trial }
import math { tau }

const settings = Settings { sample_rate: 16_000, ceiling: 32767 }

// One second of a tone.
fn tone(hz: F64, level_db: F64) -> List<i16> {
  List.filled_by(16_000, at => {
    value = settings.peak_of(level_db) * (tau * hz * F64(at) / 16_000.0).sin()
    i16(value.round().to_int_clamped(-32768, 32767))
  })
}

fn shown(figure: F64?) -> Text { figure.map(value => value.to_fixed(1)) else "none" }

fn main() {
  listener = Profile.uniform(Hearing { threshold_db: 55, discomfort_db: 140 })
  curve = Curve([Point { level_db: 40, gain_db: 30.0 }, Point { level_db: 100, gain_db: 0.0 }])

  // The speech is quiet for a second and loud for the next, over a steady noise in its band.
  speech = tone(1544.0, 55.0) + tone(1544.0, 85.0)
  noise = tone(1600.0, 60.0) + tone(1600.0, 60.0)

  for release in [50ms, 2s] {
    program = Program.uniform(BandProgram { curve: copy curve, release, noise_cut_db: 0.0 })
    var trial = Trial(settings, listener, program)
    _ = trial.process(speech, noise)
    trial.restart_report()  // The gains have settled.
    for _ in 0..2 { _ = trial.process(speech, noise) }

    band = trial.report().bands[7]
    snr = "SNR {shown(band.input.snr_db)} dB in, {shown(band.output.snr_db)} dB out"
    Console.print("{release}: {snr}, ratio {shown(band.ratio)}")
  }
}
