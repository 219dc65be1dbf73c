// A compressor that is given speech and noise apart, to show what it does to each.

import ./compressor { Compressor, Reading, Settings }
import ./engine/amplifier { BandReading }
import ./engine/bands { Band }
import ./engine/glide { GlideTime }
import ./fitting { Profile, Program }

pub type Trial {
  // It hears the sum of the speech and the noise.
  pub readonly compressor: Compressor,
}

pub data TrialOutput { sound: List<i16> }

pub data UnequalLengths { speech_size: Int, noise_size: Int }

UnequalLengths is Shown {
  fn text(self) -> Text {
    "the speech has {@speech_size} samples, but the noise has {@noise_size}"
  }
}

// The first place in a block where the speech plus the noise doesn't fit in 16 bits.
pub data SumOutOfRange { index: Int }

SumOutOfRange is Shown {
  fn text(self) -> Text {
    "the sum of speech and noise at index {@index} doesn't fit in 16 bits"
  }
}

pub fn Trial.new(settings: Settings, profile: Profile, program: Program) -> Trial {
  Trial { compressor: Compressor(settings, profile, program) }
}

pub fn Trial.change_program(edit self, program: Program, glide_time: GlideTime = 200ms) {
  @compressor.change_program(program, glide_time)
}

pub fn Trial.is_gliding(self) -> Bool { @compressor.is_gliding() }

pub fn Trial.reading(self) -> Reading { @compressor.reading() }

pub fn Trial.band_reading(self, band: Band) -> BandReading { @compressor.band_reading(band) }

// Processes the next block, which may have any size. One that is refused changes nothing.
pub fn Trial.process(edit self, speech: [i16], noise: [i16]) -> TrialOutput
    fails UnequalLengths | SumOutOfRange {
  TrialOutput { sound: @compressor.process(sum_of(speech, noise)) }
}

fn sum_of(speech: [i16], noise: [i16]) -> List<i16> fails UnequalLengths | SumOutOfRange {
  if speech.size != noise.size {
    fail UnequalLengths { speech_size: speech.size, noise_size: noise.size }
  }

  var sums = List.filled(speech.size, i16(0))
  for index, edit sum in sums {
    sum = speech[index].checked_add(noise[index]) else fail SumOutOfRange { index }
  }

  sums
}
