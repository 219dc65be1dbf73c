// What a trial has done to speech and noise, and the meter that works it out.
//
// The meter adds up one sample at a time, so a block's edges can't change its sums' rounding.

import arrays
import ./compressor { Settings }
import ./engine/bands { Band, band_count }
import ./engine/shadow { BandSignals, FloatRow }

// RMS levels in dB SPL, at which a steady sine reads its own level. One that would be below 0, or
// that has no samples, is 0.
pub data Balance {
  speech_db: F64,
  noise_db: F64,

  // The speech's level less the noise's, unless either is 0.
  snr_db: F64?,
}

// The input is taken after the band's filter, and the output after its gain and the limiter.
pub data BandReport { input: Balance, output: Balance }

// The whole sound's figures are those of the inputs and the parts.
pub data Report { input: Balance, output: Balance, bands: [BandReport; band_count] }

// One sample of the speech or the noise, at each place where it is measured.
internal data Passage { input: i16, bands: BandSignals, part: Int }

// An energy is a sum of squares. A part's square alone can pass 2^64, so these are floats.
data BandEnergy { input: FloatRow = [0.0; band_count], output: FloatRow = [0.0; band_count] }
data Energy { input: F64 = 0.0, output: F64 = 0.0, bands: BandEnergy = BandEnergy {} }

simd fn BandEnergy.add(edit self, signals: BandSignals) {
  for k in 0..band_count { @input[k] += signals.filtered[k] * signals.filtered[k] }
  for k in 0..band_count { @output[k] += signals.amplified[k] * signals.amplified[k] }
}

fn Energy.add(edit self, passage: Passage) {
  @input += F64(passage.input) * F64(passage.input)
  @output += F64(passage.part) * F64(passage.part)
  @bands.add(passage.bands)
}

internal type Meter {
  // The mean square of a sine at 0 dB SPL.
  reference: F64,

  samples: Int = 0,
  speech: Energy = Energy {},
  noise: Energy = Energy {},
}

internal fn Meter.new(settings: Settings) -> Meter {
  Meter { reference: settings.peak_of(0.0).powi(2) / 2.0 }
}

internal fn Meter.add(edit self, speech: Passage, noise: Passage) {
  @speech.add(speech)
  @noise.add(noise)
  @samples += 1
}

fn Meter.level_db(self, energy: F64, samples: Int) -> F64 {
  if samples == 0 { return 0.0 }
  max(10.0 * (energy / F64(samples) / @reference).log10(), 0.0)
}

fn Meter.balance(self, speech_energy: F64, noise_energy: F64) -> Balance {
  (speech_db, noise_db) = (@level_db(speech_energy, @samples), @level_db(noise_energy, @samples))
  snr_db = if speech_db == 0.0 or noise_db == 0.0 { none } else { some(speech_db - noise_db) }
  Balance { speech_db, noise_db, snr_db }
}

fn Meter.band_report(self, band: Band) -> BandReport {
  BandReport {
    input: @balance(@speech.bands.input[band], @noise.bands.input[band]),
    output: @balance(@speech.bands.output[band], @noise.bands.output[band]),
  }
}

internal fn Meter.report(self) -> Report {
  Report {
    input: @balance(@speech.input, @noise.input),
    output: @balance(@speech.output, @noise.output),
    bands: arrays.filled_by(band => @band_report(band)),
  }
}
