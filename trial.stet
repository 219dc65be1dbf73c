// A compressor that is given speech and noise apart, to show what it does to each.

import ./compressor { Compressor, Reading, Settings }
import ./engine/amplifier { BandReading }
import ./engine/bands { Band }
import ./engine/glide { GlideTime }
import ./engine/shadow { Shadow }
import ./engine/state { carries_on }
import ./fitting { Profile, Program }
import ./report { Meter, Passage, Report }

pub type Trial {
  // It hears the sum of the speech and the noise.
  pub readonly compressor: Compressor,
  speech: Shadow,
  noise: Shadow,
  meter: Meter,
}

// The two parts add up to the sound. They are measurements, so nothing clips them, and they may
// pass the ceiling or 16 bits.
pub data TrialOutput { sound: List<i16>, speech: List<Int>, noise: List<Int> }

pub data UnequalLengths { speech_size: Int, noise_size: Int }

UnequalLengths is Shown {
  fn text(self) -> Text {
    "the speech has {@speech_size} samples, but the noise has {@noise_size}"
  }
}

// The first place in a block where the speech plus the noise doesn't fit in 16 bits.
pub data SumOutOfRange { index: Int }

SumOutOfRange is Shown {
  fn text(self) -> Text {
    "the sum of speech and noise at index {@index} doesn't fit in 16 bits"
  }
}

pub fn Trial.new(settings: Settings, profile: Profile, program: Program) -> Trial {
  claim identical(result.compressor, Compressor(settings, profile, program))

  shadow = Shadow(settings.sample_rate)
  Trial {
    compressor: Compressor(settings, profile, program),
    speech: shadow,
    noise: shadow,
    meter: Meter(settings),
  }
}

pub fn Trial.change_program(edit self, program: Program, glide_time: GlideTime = 200ms) {
  claim identical(self, Trial {
    ..old self,
    compressor: changed(old @compressor, program, glide_time),
  })

  @compressor.change_program(program, glide_time)
}

spec fn changed(compressor: Compressor, program: Program, glide_time: GlideTime) -> Compressor {
  var later = compressor
  later.change_program(program, glide_time)
  later
}

pub fn Trial.is_gliding(self) -> Bool { @compressor.is_gliding() }

pub fn Trial.reading(self) -> Reading { @compressor.reading() }

pub fn Trial.band_reading(self, band: Band) -> BandReading { @compressor.band_reading(band) }

// Covers everything since the trial was made, or since `restart_report`.
pub fn Trial.report(self) -> Report { @meter.report() }

// Forgets what has been measured, as when the gains have only now settled. The sound goes on as it
// would have.
pub fn Trial.restart_report(edit self) {
  claim identical(self, Trial { ..old self, meter: Meter(old @compressor.settings) })

  @meter = Meter(@compressor.settings)
}

// Processes the next block, which may have any size. One that is refused changes nothing.
pub fn Trial.process(edit self, speech: [i16], noise: [i16]) -> TrialOutput
    fails UnequalLengths | SumOutOfRange {
  claim succeeds == (speech.size == noise.size and fits_until(speech, noise, speech.size))
  claim if fails UnequalLengths { speech_size, noise_size } {
    speech_size == speech.size and noise_size == noise.size and speech_size != noise_size
  }

  claim if fails SumOutOfRange { index } {
    speech.size == noise.size
      and fits_until(speech, noise, index)
      and not fits_until(speech, noise, index + 1)
  }

  claim if fails { identical(self, old self) }

  spec state = (old @compressor).state()

  // The sound is a compressor's for the sum, and the parts add up to it.
  claim if succeeds {
    state.leads_to(@compressor.state(), added(speech, noise), result.sound, speech.size)
  }

  claim if succeeds {
    result.speech.size == speech.size
      and result.noise.size == speech.size
      and every at, sample in result.sound { result.speech[at] + result.noise[at] == sample }
  }

  sums = sum_of(speech, noise)
  var output = TrialOutput {
    sound: List.filled(sums.size, i16(0)),
    speech: List.filled(sums.size, 0),
    noise: List.filled(sums.size, 0),
  }

  // A compressor only keeps the gains of its last sample, so it takes one at a time.
  for at in 0..sums.size {
    invariant state.leads_to(@compressor.state(), sums, output.sound, at)
    invariant every done in 0..at {
      output.speech[done] + output.noise[done] == output.sound[done]
    }

    proof carries_on(state, sums, at, at + 1)
    @compressor.process_into(sums[at..at + 1], edit output.sound[at..at + 1])
    (output.speech[at], output.noise[at]) = @follow(speech[at], noise[at], output.sound[at])
  }

  output
}

// Takes the two inputs whose sum the compressor has just turned into `sound`, and gives its parts.
fn Trial.follow(edit self, speech: i16, noise: i16, sound: i16) -> (Int, Int) {
  claim result.0 + result.1 == sound and identical(@compressor, old @compressor)

  gains = @compressor.applied_gains()
  (speech_bands, noise_bands) = (@speech.follow(speech, gains), @noise.follow(noise, gains))
  parts = whole_parts(sound, speech_bands.amplified.sum(), noise_bands.amplified.sum())
  @meter.add(
    Passage { input: speech, bands: speech_bands, part: parts.0 },
    Passage { input: noise, bands: noise_bands, part: parts.1 },
  )

  parts
}

// Rounds two parts so that they add up to the sound. The larger takes up what rounding leaves over,
// since that would show in the level of a faint part, or of a silent one.
fn whole_parts(sound: i16, speech: F64, noise: F64) -> (Int, Int) {
  is_speech_smaller = speech.abs() <= noise.abs()
  smaller = if is_speech_smaller { speech } else { noise }
  rounded = smaller.round().to_int() else panic("a part is under 2^38")
  if is_speech_smaller { (rounded, sound - rounded) } else { (sound - rounded, rounded) }
}

fn sum_of(speech: [i16], noise: [i16]) -> List<i16> fails UnequalLengths | SumOutOfRange {
  claim succeeds == (speech.size == noise.size and fits_until(speech, noise, speech.size))
  claim if succeeds { result == added(speech, noise) }

  if speech.size != noise.size {
    fail UnequalLengths { speech_size: speech.size, noise_size: noise.size }
  }

  var sums = List.filled(speech.size, i16(0))
  for index, edit sum in sums {
    sum = speech[index].checked_add(noise[index]) else fail SumOutOfRange { index }
  }

  sums
}

// Whether the first `count` sums fit in 16 bits.
spec fn fits_until(speech: [i16], noise: [i16], count: Int) -> Bool {
  every at in 0..min(count, min(speech.size, noise.size)) {
    -32768 <= speech[at] + noise[at] <= 32767
  }
}

spec fn added(speech: [i16], noise: [i16]) -> [i16] {
  claim result.size == min(speech.size, noise.size)
  claim every at in 0..result.size { result[at] == speech[at] +% noise[at] }

  range_list(0, min(speech.size, noise.size)).map(at => speech[at] +% noise[at])
}
