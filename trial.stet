// A compressor that is given speech and noise apart, to show what it does to each.

import ./compressor { Compressor, Reading, Settings }
import ./engine/amplifier { BandReading }
import ./engine/bands { Band }
import ./engine/glide { GlideTime }
import ./engine/shadow { Shadow }
import ./engine/state { carries_on }
import ./engine/volume { VolumeDb }
import ./fitting { Profile, Program }
import ./report { Meter, Passage, Report }

pub type Trial {
  // It hears the sum of the speech and the noise.
  pub readonly compressor: Compressor,
  speech: Shadow,
  noise: Shadow,
  meter: Meter,
}

// The two parts add up to the sound. They are measurements, so nothing clips them, and they may
// pass the ceiling or 16 bits.
pub data TrialOutput { sound: List<i16>, speech: List<Int>, noise: List<Int> }

pub data UnequalLengths { speech_size: Int, noise_size: Int }

UnequalLengths is Shown {
  fn text(self) -> Text {
    "the speech has {@speech_size} samples, but the noise has {@noise_size}"
  }
}

// The first place in a block where the speech plus the noise doesn't fit in 16 bits.
pub data SumOutOfRange { index: Int }

SumOutOfRange is Shown {
  fn text(self) -> Text {
    "the sum of speech and noise at index {@index} doesn't fit in 16 bits"
  }
}

pub fn Trial.new(settings: Settings, profile: Profile, program: Program) -> Trial {
  claim identical(result.compressor, Compressor(settings, profile, program))

  shadow = Shadow(settings.sample_rate)
  Trial {
    compressor: Compressor(settings, profile, program),
    speech: shadow,
    noise: shadow,
    meter: Meter(settings),
  }
}

pub fn Trial.change_program(edit self, program: Program, glide_time: GlideTime = 200ms) {
  claim identical(self, Trial {
    ..old self,
    compressor: changed(old @compressor, program, glide_time),
  })

  @compressor.change_program(program, glide_time)
}

spec fn changed(compressor: Compressor, program: Program, glide_time: GlideTime) -> Compressor {
  var later = compressor
  later.change_program(program, glide_time)
  later
}

pub fn Trial.set_volume(edit self, volume_db: VolumeDb) {
  claim identical(self, Trial { ..old self, compressor: turned(old @compressor, volume_db) })

  @compressor.set_volume(volume_db)
}

spec fn turned(compressor: Compressor, volume_db: VolumeDb) -> Compressor {
  var later = compressor
  later.set_volume(volume_db)
  later
}

pub fn Trial.is_gliding(self) -> Bool { @compressor.is_gliding() }

pub fn Trial.reading(self) -> Reading { @compressor.reading() }

pub fn Trial.band_reading(self, band: Band) -> BandReading { @compressor.band_reading(band) }

// Covers everything since the trial was made, or since `restart_report`.
pub fn Trial.report(self) -> Report { @meter.report() }

// Forgets what has been measured, as when the gains have only now settled. The sound goes on as it
// would have.
pub fn Trial.restart_report(edit self) {
  claim identical(self, Trial { ..old self, meter: Meter(old @compressor.settings) })

  @meter = Meter(@compressor.settings)
}

// Processes the next block, which may have any size. One that is refused changes nothing.
pub fn Trial.process(edit self, speech: [i16], noise: [i16]) -> TrialOutput
    fails UnequalLengths | SumOutOfRange {
  claim succeeds == (speech.size == noise.size and fits_until(speech, noise, speech.size))
  claim if fails UnequalLengths { speech_size, noise_size } {
    speech_size == speech.size and noise_size == noise.size and speech_size != noise_size
  }

  claim if fails SumOutOfRange { index } {
    speech.size == noise.size
      and fits_until(speech, noise, index)
      and not fits_until(speech, noise, index + 1)
  }

  claim if fails { identical(self, old self) }

  spec trial = old self
  spec state = trial.compressor.state()
  spec sums = added(speech, noise)

  // The sound is a compressor's for the sum, and the parts add up to it.
  claim if succeeds {
    state.leads_to(@compressor.state(), sums, result.sound, speech.size)
  }

  claim if succeeds {
    result.speech.size == speech.size
      and result.noise.size == speech.size
      and every at, sample in result.sound { result.speech[at] + result.noise[at] == sample }
  }

  // Wherever the block's edges fall, it is the same as taking one sample at a time.
  claim if succeeds { trial.leads_to(self, speech, noise, result, speech.size) }

  check_block(speech, noise)
  var output = TrialOutput {
    sound: List.filled(speech.size, i16(0)),
    speech: List.filled(speech.size, 0),
    noise: List.filled(speech.size, 0),
  }

  for at in 0..speech.size {
    invariant trial.leads_to(self, speech, noise, output, at)

    proof carries_on(state, sums, at, at + 1)
    (output.sound[at], output.speech[at], output.noise[at]) = @process_sample(speech[at], noise[at])
  }

  output
}

// Returns a sample of the sound, and its speech and noise parts. A compressor only keeps the gains
// of its last sample, so it can't be given more at a time.
fn Trial.process_sample(edit self, speech: i16, noise: i16) -> (i16, Int, Int) {
  claim result.1 + result.2 == result.0
  claim identical((old @compressor).state().next(speech +% noise), (@compressor.state(), result.0))

  var sound = [i16(0)]
  @compressor.process_into([speech + noise], edit sound)
  gains = @compressor.applied_gains()
  (speech_bands, noise_bands) = (@speech.follow(speech, gains), @noise.follow(noise, gains))
  parts = whole_parts(sound[0], speech_bands.amplified.sum(), noise_bands.amplified.sum())
  @meter.add(
    Passage { input: speech, bands: speech_bands, part: parts.0 },
    Passage { input: noise, bands: noise_bands, part: parts.1 },
  )

  (sound[0], parts.0, parts.1)
}

// Rounds two parts so that they add up to the sound. The larger takes up what rounding leaves over,
// since that would show in the level of a faint part, or of a silent one.
fn whole_parts(sound: i16, speech: F64, noise: F64) -> (Int, Int) {
  is_speech_smaller = speech.abs() <= noise.abs()
  smaller = if is_speech_smaller { speech } else { noise }
  rounded = smaller.round().to_int() else panic("a part is under 2^38")
  if is_speech_smaller { (rounded, sound - rounded) } else { (sound - rounded, rounded) }
}

fn check_block(speech: [i16], noise: [i16]) fails UnequalLengths | SumOutOfRange {
  if speech.size != noise.size {
    fail UnequalLengths { speech_size: speech.size, noise_size: noise.size }
  }

  for index, sample in speech {
    if sample.checked_add(noise[index]) is none { fail SumOutOfRange { index } }
  }
}

// Whether the first `count` sums fit in 16 bits.
spec fn fits_until(speech: [i16], noise: [i16], count: Int) -> Bool {
  every at in 0..min(count, min(speech.size, noise.size)) {
    -32768 <= speech[at] + noise[at] <= 32767
  }
}

spec fn added(speech: [i16], noise: [i16]) -> [i16] {
  claim result.size == min(speech.size, noise.size)
  claim every at in 0..result.size { result[at] == speech[at] +% noise[at] }

  range_list(0, min(speech.size, noise.size)).map(at => speech[at] +% noise[at])
}

// What `process_sample` leaves and returns. Only claims call this, but a spec function would have
// to show that the call can't panic.
internal fn Trial.next(self, speech: i16, noise: i16) -> (Trial, (i16, Int, Int)) {
  var trial = copy self
  output = trial.process_sample(speech, noise)
  (trial, output)
}

// The trial after `count` calls of `process_sample`.
internal spec fn Trial.after(self, speech: [i16], noise: [i16], count: Int) -> Trial {
  if not (0 < count <= min(speech.size, noise.size)) { return self }
  @after(speech, noise, count - 1).next(speech[count - 1], noise[count - 1]).0
}

// Whether the first `count` samples of the inputs give those of the output, and the trial `end`.
spec fn Trial.leads_to(
  self,
  end: Trial,
  speech: [i16],
  noise: [i16],
  output: TrialOutput,
  count: Int,
) -> Bool {
  0 <= count <= min(speech.size, noise.size)
    and count <= min(output.sound.size, min(output.speech.size, output.noise.size))
    and identical(end, @after(speech, noise, count))
    and every at in 0..count {
      (output.sound[at], output.speech[at], output.noise[at])
        == @after(speech, noise, at).next(speech[at], noise[at]).1
    }
}
