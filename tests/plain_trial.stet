// The plain version of a trial. It keeps every sample, and leaves its parts unrounded.

part of plain

// One sample of the speech or the noise, at each place where it is measured.
data Passage { input: F64, filtered: [F64; 16], amplified: [F64; 16] }

data Source { filters: List<[Section; 4]>, passages: List<Passage> = [] }

// What each band of the last sample was multiplied by.
fn Plain.gains(self) -> List<F64> {
  excess = max(F64(@peak) / F64(@settings.ceiling * 256), 1.0)
  @bands.map(band => F64(band.gain) / F64(1 << 17) / excess)
}

// Returns this sample's part.
fn Source.follow(edit self, sample: i16, gains: [F64]) -> F64 {
  var passage = Passage { input: F64(sample), filtered: [0.0; 16], amplified: [0.0; 16] }
  for k, edit sections in @filters {
    var signal = Int(sample) * 1024
    for edit section in sections { signal = section.filter(signal) }
    passage.filtered[k] = F64(signal) / 1024.0
    passage.amplified[k] = passage.filtered[k] * gains[k]
  }

  @passages.push(passage)
  passage.amplified.sum()
}

pub type PlainTrial { plain: Plain, speech: Source, noise: Source }

pub data PlainOutput {
  sound: List<i16> = [],
  speech: List<F64> = [],
  noise: List<F64> = [],
  highest_gains: List<F64> = [],
}

pub fn PlainTrial.new(settings: Settings, profile: Profile, program: Program) -> PlainTrial {
  plain = Plain(settings, profile, program)
  source = Source { filters: plain.bands.map(band => band.sections) }
  PlainTrial { plain, speech: source, noise: source }
}

pub fn PlainTrial.change_program(edit self, program: Program, glide_time: Duration) {
  @plain.change_program(program, glide_time)
}

pub fn PlainTrial.process(edit self, speech: [i16], noise: [i16]) -> PlainOutput {
  var output = PlainOutput {}
  for at in 0..speech.size {
    output.sound.push(@plain.next(speech[at] + noise[at]))
    gains = @plain.gains()
    output.speech.push(@speech.follow(speech[at], gains))
    output.noise.push(@noise.follow(noise[at], gains))
    output.highest_gains.push(gains.max() else 0.0)
  }

  output
}
