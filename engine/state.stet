// What the engine does when it takes one sample at a time, as values that claims can name.
//
// The code for runs and blocks claims to give exactly this, so a rule that is proved of a single
// sample holds however a caller cuts the sound.

import ./amplifier { BandReading }
import ./bands { Band, Row, band_count }
import ./decibels { gain_of, largest_gain, to_db }
import ./filters { FilterBank }
import ./follower { Follower }
import ./glide { Glide }
import ./limiter { Limiter }
import ./mixer { Mixer }
import ./noise { NoiseReducer }
import ./steps { step_samples }
import ./volume { Volume }

// The stages that move once in a step.
pub spec data Control { follower: Follower, noise: NoiseReducer, glide: Glide, volume: Volume }

pub spec fn Control.heard(self, signal: Row) -> Control {
  Control { ..self, follower: @follower.heard(signal) }
}

pub spec fn Control.stepped(self) -> Control {
  opaque

  claim result.noise.follows(@noise) and result.noise.history.size == @noise.history.size + 1
  claim result.noise.history[@noise.history.size].levels == result.follower.averages
  claim identical(result.volume, @volume.stepped())

  glide = @glide.stepped()
  follower = @follower.stepped(glide.attack(glide.share), glide.release(glide.share))
  noise = @noise.stepped(follower.averages, glide.noise_cuts(glide.share))
  Control { follower, noise, glide, volume: @volume.stepped() }
}

// The program's gain for the band's level, with the volume, less its noise cut.
pub spec fn Control.gain_db(self, band: Band) -> i32 {
  level = @follower.levels[band]
  @glide.band_gain(@volume, band, level, @glide.share) - @noise.cuts[band]
}

// The linear gains that the next step ramps to.
pub spec fn Control.goals(self) -> Row {
  opaque

  claim every k in 0..band_count { result[k] == gain_of(@gain_db(k)) }

  var goals = [i32(0); band_count]
  for k in 0..band_count { goals[k] = gain_of(@gain_db(k)) }
  goals
}

pub spec fn Control.after(self, peaks: [Row], steps: Int) -> Control {
  claim result.glide.from == @glide.from and result.glide.to == @glide.to
  claim result.glide.shortfalls == @glide.shortfalls
  claim result.volume.discomforts == @volume.discomforts

  if not (0 < steps <= peaks.size) { return self }
  @after(peaks, steps - 1).heard(peaks[steps - 1]).stepped()
}

// An amplifier without its scratch space, after `position` samples.
pub spec data Lanes { bank: FilterBank, control: Control, mixer: Mixer, position: Int }

pub const silence: Row = [0; band_count]

// Takes a sample, but leaves its step open.
pub spec fn Lanes.amplified(self, sample: i16) -> Lanes {
  (bank, signal) = @bank.next(sample)
  Lanes { bank, control: @control.heard(signal), mixer: @mixer.ramped(), position: @position + 1 }
}

pub spec fn Lanes.mix(self, sample: i16) -> Int { @mixer.ramped().mix_of(@bank.next(sample).1) }

// Ends the step, if it is full.
pub spec fn Lanes.ended(self) -> Lanes {
  if @position.floor_mod(step_samples) != 0 { return self }
  control = @control.heard(silence).stepped()
  Lanes { ..self, control, mixer: @mixer.aimed(control.goals()) }
}

// Whether the noise reducer has been given the follower's averages, once for each full step.
pub spec fn Lanes.has_history(self) -> Bool {
  history = @control.noise.history
  history.size == @position.floor_div(step_samples) + 1
    and history[history.size - 1].levels == @control.follower.averages
}

// The gain that a band will have at the end of this step, in the mixer's units.
pub spec fn Lanes.goal(self, band: Band) -> Int {
  left = step_samples - @position.floor_mod(step_samples)
  @mixer.gains[band] + left * @mixer.slopes[band]
}

// Whether a band is on its way to a whole linear gain that fits in its lane.
pub spec fn Lanes.has_course(self, band: Band) -> Bool {
  most = largest_gain * step_samples
  0 <= @mixer.gains[band] <= most and 0 <= @goal(band) <= most and @goal(band) % step_samples == 0
}

pub spec fn Lanes.is_on_course(self) -> Bool {
  opaque
  every band in 0..band_count { @has_course(band) }
}

// Whether a sample has moved a band's gain along a straight line, without wrapping. At the end of a
// step the gain is exactly at its goal, and sets out for the one that its level now calls for.
pub spec fn Lanes.ramps_to(self, next: Lanes, band: Band) -> Bool {
  next.mixer.gains[band] == @mixer.gains[band] + @mixer.slopes[band]
    and if next.position.floor_mod(step_samples) != 0 {
      next.goal(band) == @goal(band) and next.mixer.slopes[band] == @mixer.slopes[band]
    } else {
      next.mixer.gains[band] == @goal(band)
        and next.goal(band) == gain_of(next.control.gain_db(band)) * step_samples
    }
}

pub proof fn sample_ramps(lanes: Lanes, sample: i16, band: Band) {
  require lanes.is_on_course()

  spec next = lanes.amplified(sample).ended()

  claim lanes.ramps_to(next, band)
  claim next.has_course(band)

  prove lanes.has_course(band)
  prove 0 <= lanes.mixer.gains[band] + lanes.mixer.slopes[band] <= largest_gain * step_samples by {
    cases lanes.position.floor_mod(step_samples)
  }

  prove next.mixer.gains[band] == lanes.mixer.gains[band] + lanes.mixer.slopes[band]
  prove 0 <= gain_of(next.control.gain_db(band)) <= largest_gain
}

pub spec fn Lanes.next(self, sample: i16) -> Lanes {
  claim result.control.noise.follows(@control.noise)
  claim if @has_history() { result.has_history() }
  claim if @is_on_course() { result.is_on_course() }

  prove every band in 0..band_count {
    next = @amplified(sample).ended()
    if @is_on_course() { next.has_course(band) }
  } by {
    sample_ramps(self, sample, band)
  }

  @amplified(sample).ended()
}

pub spec fn Lanes.after(self, input: [i16], count: Int) -> Lanes {
  claim if 0 <= count <= input.size { result.position == @position + count }
  claim if @is_on_course() { result.is_on_course() }
  claim result.control.glide.from == @control.glide.from
  claim result.control.glide.to == @control.glide.to
  claim result.control.glide.shortfalls == @control.glide.shortfalls
  claim result.control.volume.discomforts == @control.volume.discomforts
  claim identical(result.control.volume.db_per_step, @control.volume.db_per_step)
  claim result.control.noise.follows(@control.noise)
  claim if @has_history() { result.has_history() }

  if 0 < count <= input.size { @after(input, count - 1).next(input[count - 1]) } else { self }
}

pub spec fn Lanes.reading(self, band: Band) -> BandReading {
  BandReading {
    level_db: to_db(@control.follower.levels[band]),
    gain_db: @mixer.gain_db(band),
    noise_estimate_db: to_db(@control.noise.estimates[band]),
    is_noise: @control.noise.is_noise(band),
    noise_cut_db: to_db(@control.noise.cuts[band]),
  }
}

// Whether these are the peaks and goals that the stages pass on, when each takes a whole run.
pub spec fn Lanes.passes_on(self, input: [i16], peaks: [Row], goals: [Row]) -> Bool {
  input.size == goals.size * step_samples
    and goals.size <= peaks.size
    and every step in 0..goals.size {
      goals[step] == @control.after(peaks, step + 1).goals()
        and peaks[step] == @bank.peaks(input, step * step_samples, (step + 1) * step_samples)
    }
}

// Taking a run through one stage at a time is the same as taking each sample through them all.
pub proof fn stages_in_turn(lanes: Lanes, input: [i16], peaks: [Row], goals: [Row], count: Int) {
  require lanes.position.floor_mod(step_samples) == 0, 0 <= count <= input.size
  require lanes.passes_on(input, peaks, goals)
  decreases count

  spec now = lanes.after(input, count)
  spec step = count / step_samples
  spec control = lanes.control.after(peaks, step)

  claim now.bank == lanes.bank.after(input, count)
  claim now.mixer == lanes.mixer.after(goals, count)
  claim identical(
    now.control,
    if count % step_samples == 0 {
      control
    } else {
      control.heard(lanes.bank.peaks(input, step * step_samples, count))
    },
  )

  if count > 0 {
    stages_in_turn(lanes, input, peaks, goals, count - 1)
    start = (count - 1) / step_samples * step_samples
    follower = lanes.control.after(peaks, (count - 1) / step_samples).follower
    hears_the_peak(follower, lanes.bank, input, start, count - 1)
  }
}

proof fn hears_the_peak(follower: Follower, bank: FilterBank, input: [i16], start: Int, at: Int) {
  require start <= at

  spec before = if at == start { follower } else { follower.heard(bank.peaks(input, start, at)) }
  spec after = follower.heard(bank.peaks(input, start, at + 1))

  claim before.heard(bank.signal_at(input, at)) == after
  claim after.heard(silence) == after
}

// All that decides a compressor's sound from here on, if its program and volume are left alone.
pub spec data State { lanes: Lanes, limiter: Limiter }

pub spec fn State.with_glide(self, glide: Glide) -> State {
  State { ..self, lanes: Lanes { ..@lanes, control: Control { ..@lanes.control, glide } } }
}

pub spec fn State.with_volume(self, volume: Volume) -> State {
  State { ..self, lanes: Lanes { ..@lanes, control: Control { ..@lanes.control, volume } } }
}

// The state after a sample, and the sample that comes out.
pub spec fn State.next(self, sample: i16) -> (State, i16) {
  opaque
  (limiter, output) = @limiter.next(@lanes.mix(sample))
  (State { lanes: @lanes.next(sample), limiter }, output)
}

pub spec fn State.after(self, input: [i16], count: Int) -> State {
  claim identical(result.lanes, @lanes.after(input, count))

  if 0 < count <= input.size { @after(input, count - 1).next(input[count - 1]).0 } else { self }
}

// Whether the first `count` samples of the input give those of the output, and the state `end`.
pub spec fn State.leads_to(self, end: State, input: [i16], output: [i16], count: Int) -> Bool {
  0 <= count <= input.size
    and output.size == input.size
    and identical(end, @after(input, count))
    and every at in 0..count { output[at] == @after(input, at).next(input[at]).1 }
}

// A piece of a block carries on from the pieces before it.
pub proof fn carries_on(state: State, input: [i16], start: Int, end: Int) {
  require 0 <= start <= end <= input.size
  claim every count in 0..end - start + 1 {
    identical(
      state.after(input, start).after(input[start..end], count),
      state.after(input, start + count),
    )
  }
}

// The limiter can also take a run after the lanes have finished it.
pub proof fn limiter_in_turn(state: State, input: [i16], mixes: [Int]) {
  require mixes.size == input.size
  require every at in 0..input.size { mixes[at] == state.lanes.after(input, at).mix(input[at]) }
  claim every count in 0..input.size + 1 {
    state.after(input, count).limiter == state.limiter.after(mixes, count)
  }
}
