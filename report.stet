// What a trial has done to speech and noise, and the meter that works it out.
//
// The meter adds up one sample at a time, so a block's edges can't change its sums' rounding.

import ./compressor { Settings }
import ./engine/bands { Band, band_count }
import ./engine/energy { BandEnergy, true_level_db }
import ./engine/shadow { BandSignals }
import ./frames { Frames }

const smallest_range_db = 1.0

// RMS levels in dB SPL, at which a steady sine reads its own level. One that would be below 0, or
// that has no samples, is 0.
pub data Balance {
  speech_db: F64,
  noise_db: F64,

  // The speech's level less the noise's, unless either is 0.
  snr_db: F64?,
}

// The input is taken after the band's filter, and the output after its gain and the limiter.
pub data BandReport {
  input: Balance,
  output: Balance,

  // How widely the speech's level varies between eighths of a second, leaving out pauses.
  input_range_db: F64,
  output_range_db: F64,

  // The effective compression ratio, which is the first range over the second, unless either is
  // under 1 dB.
  ratio: F64?,
}

// The whole sound's figures are those of the inputs and the parts.
pub data Report { input: Balance, output: Balance, bands: [BandReport; band_count] }

// One sample of the speech or the noise, at each place where it is measured.
internal data Passage { input: i16, bands: BandSignals, part: Int }

data Energy { input: F64 = 0.0, output: F64 = 0.0, bands: BandEnergy = BandEnergy {} }

fn Energy.add(edit self, passage: Passage) {
  @input += F64(passage.input) * F64(passage.input)
  @output += F64(passage.part) * F64(passage.part)
  @bands.add(passage.bands)
}

internal type Meter {
  // The mean square of a sine at 0 dB SPL.
  reference: F64,

  samples: Int = 0,
  speech: Energy = Energy {},
  noise: Energy = Energy {},
  frames: Frames,
}

internal fn Meter.new(settings: Settings) -> Meter {
  reference = settings.peak_of(0.0).powi(2) / 2.0
  Meter { reference, frames: Frames(settings.sample_rate, reference) }
}

internal fn Meter.add(edit self, speech: Passage, noise: Passage) {
  @speech.add(speech)
  @noise.add(noise)
  @frames.add(speech.input, speech.bands)
  @samples += 1
}

fn Meter.level_db(self, energy: F64) -> F64 {
  if @samples == 0 { 0.0 } else { max(true_level_db(energy, @samples, @reference), 0.0) }
}

fn Meter.balance(self, speech_energy: F64, noise_energy: F64) -> Balance {
  (speech_db, noise_db) = (@level_db(speech_energy), @level_db(noise_energy))
  snr_db = if speech_db == 0.0 or noise_db == 0.0 { none } else { some(speech_db - noise_db) }
  Balance { speech_db, noise_db, snr_db }
}

fn range_db(take levels: List<F64>) -> F64 {
  if levels.is_empty() { return 0.0 }
  levels.sort()
  percentile(levels, 99) - percentile(levels, 30)
}

fn percentile(sorted: [F64], percent: Int) -> F64 {
  sorted[(percent * sorted.size).ceil_div(100) - 1]
}

fn compression_ratio(input_range_db: F64, output_range_db: F64) -> F64? {
  if input_range_db < smallest_range_db or output_range_db < smallest_range_db { return none }
  input_range_db / output_range_db
}

fn Meter.band_report(self, band: Band) -> BandReport {
  frames = @frames.counted(band)
  input_range_db = range_db(frames.map(frame => frame.input_db))
  output_range_db = range_db(frames.map(frame => frame.output_db))
  BandReport {
    input: @balance(@speech.bands.input[band], @noise.bands.input[band]),
    output: @balance(@speech.bands.output[band], @noise.bands.output[band]),
    input_range_db,
    output_range_db,
    ratio: compression_ratio(input_range_db, output_range_db),
  }
}

internal fn Meter.report(self) -> Report {
  var bands = [@band_report(0); band_count]
  for band in 1..band_count { bands[band] = @band_report(band) }
  Report {
    input: @balance(@speech.input, @noise.input),
    output: @balance(@speech.output, @noise.output),
    bands,
  }
}
