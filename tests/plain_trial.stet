// The plain version of a trial. It keeps every sample, and leaves its parts unrounded.

part of plain

// One sample of the speech or the noise, at each place where it is measured.
data Passage { input: F64, filtered: [F64; 16], amplified: [F64; 16] }

data Source { filters: List<[Section; 4]>, passages: List<Passage> = [] }

// What each band of the last sample was multiplied by.
fn Plain.gains(self) -> List<F64> {
  excess = max(F64(@peak) / F64(@settings.ceiling * 256), 1.0)
  @bands.map(band => F64(band.gain) / F64(1 << 17) / excess)
}

// Returns this sample's part.
fn Source.follow(edit self, sample: i16, gains: [F64]) -> F64 {
  var passage = Passage { input: F64(sample), filtered: [0.0; 16], amplified: [0.0; 16] }
  for k, edit sections in @filters {
    var signal = Int(sample) * 1024
    for edit section in sections { signal = section.filter(signal) }
    passage.filtered[k] = F64(signal) / 1024.0
    passage.amplified[k] = passage.filtered[k] * gains[k]
  }

  @passages.push(passage)
  passage.amplified.sum()
}

pub type PlainTrial { plain: Plain, speech: Source, noise: Source }

pub data PlainOutput {
  sound: List<i16> = [],
  speech: List<F64> = [],
  noise: List<F64> = [],
  highest_gains: List<F64> = [],
}

pub fn PlainTrial.new(settings: Settings, profile: Profile, program: Program) -> PlainTrial {
  plain = Plain(settings, profile, program)
  source = Source { filters: plain.bands.map(band => band.sections) }
  PlainTrial { plain, speech: source, noise: source }
}

pub fn PlainTrial.change_program(edit self, program: Program, glide_time: Duration) {
  @plain.change_program(program, glide_time)
}

pub fn PlainTrial.set_volume(edit self, volume_db: VolumeDb) { @plain.set_volume(volume_db) }

pub fn PlainTrial.process(edit self, speech: [i16], noise: [i16]) -> PlainOutput {
  var output = PlainOutput {}
  for at in 0..speech.size {
    output.sound.push(@plain.next(speech[at] + noise[at]))
    gains = @plain.gains()
    output.speech.push(@speech.follow(speech[at], gains))
    output.noise.push(@noise.follow(noise[at], gains))
    output.highest_gains.push(gains.max() else 0.0)
  }

  output
}

pub fn PlainTrial.restart_report(edit self) { (@speech.passages, @noise.passages) = ([], []) }

fn PlainTrial.true_level_db(self, values: [F64]) -> F64 {
  peak = (2.0 * values.sum(value => value * value) / F64(values.size)).sqrt()
  F64(@plain.settings.full_scale_db) + 20.0 * (peak / 32768.0).log10()
}

fn PlainTrial.level_db(self, values: [F64]) -> F64 {
  if values.is_empty() { 0.0 } else { max(@true_level_db(values), 0.0) }
}

pub fn PlainTrial.balance(self, speech: [F64], noise: [F64]) -> Balance {
  (speech_db, noise_db) = (@level_db(speech), @level_db(noise))
  snr_db = if speech_db > 0.0 and noise_db > 0.0 { some(speech_db - noise_db) } else { none }
  Balance { speech_db, noise_db, snr_db }
}

pub fn PlainTrial.input_balance(self) -> Balance {
  @balance(@speech.passages.map(at => at.input), @noise.passages.map(at => at.input))
}

// The quietest level that at least this share of the levels are at or under.
fn percentile(levels: [F64], percent: Int) -> F64 {
  levels.filter(level => 100 * levels.count(other => other <= level) >= percent * levels.size).min()
    else 0.0
}

pub fn PlainTrial.band_report(self, band: Int) -> BandReport {
  speech_in = @speech.passages.map(at => at.filtered[band])
  speech_out = @speech.passages.map(at => at.amplified[band])
  size = @plain.settings.sample_rate / 8
  starts = List
    .filled_by(speech_in.size / size, frame => frame * size)
    .filter(start => @speech.passages[start..start + size].any(at => at.input != 0.0))
  frames = starts.map(start => {
    end = start + size
    is_muted = speech_out[start..end].all(value => value == 0.0)
    (@level_db(speech_in[start..end]), @true_level_db(speech_out[start..end]), is_muted)
  })

  heard = frames.filter(frame => frame.0 != 0.0 and not frame.2)
  spoken = heard.filter(frame => not frames.any(other => other.0 > frame.0 + 40.0))
  (ins, outs) = (spoken.map(frame => frame.0), spoken.map(frame => frame.1))
  range_in = percentile(ins, 99) - percentile(ins, 30)
  range_out = percentile(outs, 99) - percentile(outs, 30)
  BandReport {
    input: @balance(speech_in, @noise.passages.map(at => at.filtered[band])),
    output: @balance(speech_out, @noise.passages.map(at => at.amplified[band])),
    input_range_db: range_in,
    output_range_db: range_out,
    ratio: if min(range_in, range_out) >= 1.0 { some(range_in / range_out) } else { none },
  }
}

fn are_near(first: F64?, second: F64?) -> Bool {
  if first is some(a) and second is some(b) { (a - b).abs() < 1e-6 } else { first == second }
}

// These two allow for floating-point steps that are taken in another order.
pub fn balances_agree(first: Balance, second: Balance) -> Bool {
  are_near(first.speech_db, second.speech_db)
    and are_near(first.noise_db, second.noise_db)
    and are_near(first.snr_db, second.snr_db)
}

pub fn bands_agree(first: BandReport, second: BandReport) -> Bool {
  balances_agree(first.input, second.input)
    and balances_agree(first.output, second.output)
    and are_near(first.input_range_db, second.input_range_db)
    and are_near(first.output_range_db, second.output_range_db)
    and are_near(first.ratio, second.ratio)
}
