// The whole signal path, a block at a time.

import ./engine/amplifier { Amplifier, BandReading }
import ./engine/bands { Band, SampleRate, band_count }
import ./engine/decibels { gain_of, to_db }
import ./engine/filters { FilterBank }
import ./engine/follower { Follower, FullScaleDb }
import ./engine/glide { Glide, GlideTime }
import ./engine/limiter { Ceiling, Limiter, quiet_peak_is_ignored }
import ./engine/noise { NoiseReducer, SteadyTime, ToleranceDb }
import ./engine/state { Control, State, carries_on, limiter_in_turn }
import ./engine/steps { run_samples, step_samples, steps_in }
import ./engine/tuning { Tuning }
import ./engine/volume { Volume, VolumeDb }
import ./fitting { Profile, Program }

// What stays the same for a compressor's life, whichever program it runs.
pub data Settings {
  sample_rate: SampleRate,
  ceiling: Ceiling,

  // The input and the output share this calibration.
  full_scale_db: FullScaleDb = 110,

  // A band is noise once its level has stayed within the tolerance of its estimate for this long.
  steady_time: SteadyTime = 1s,
  steady_tolerance_db: ToleranceDb = 5.0,
}

// The peak sample of a sine at this level.
pub fn Settings.peak_of(self, level_db: F64) -> F64 {
  32768.0 * 10.0.pow((level_db - F64(@full_scale_db)) / 20.0)
}

// Whether a noise reducer waits for the whole steady time, and has the tolerance.
internal spec fn Settings.is_kept_by(self, noise: NoiseReducer) -> Bool {
  noise.needed_steps * step_samples * 1_000_000 >= @steady_time.micros() * @sample_rate
    and (to_db(noise.tolerance) - @steady_tolerance_db).abs() <= 1e-6
}

pub type Compressor {
  pub readonly settings: Settings,
  internal readonly profile: Profile,
  amplifier: Amplifier,
  limiter: Limiter,

  // How many samples it has processed.
  pub readonly position: Int = 0,
}
  claim @position >= 0
  claim @limiter.ceiling == @settings.ceiling
  claim @amplifier.at(@position).has_history() and @amplifier.at(@position).is_on_course()
  claim @settings.is_kept_by(@amplifier.at(@position).control.noise)
  claim @amplifier.glide.from.is_capped(@profile) and @amplifier.glide.to.is_capped(@profile)
  claim @amplifier.volume.is_for(@profile, @settings.sample_rate)
  claim every pub method {
    identical(@settings, old @settings) and @profile == old @profile
  }

  // No block or program change can rewrite what a band has heard, and so shorten its wait.
  claim every pub method { @noise().follows((old self).noise()) }

internal spec fn Compressor.glide(self) -> Glide { @amplifier.glide }

internal spec fn Compressor.volume(self) -> Volume { @amplifier.volume }

internal spec fn Compressor.control(self) -> Control { @state().lanes.control }

internal spec fn Compressor.noise(self) -> NoiseReducer { @state().lanes.control.noise }

internal spec fn Compressor.state(self) -> State {
  State { lanes: @amplifier.at(@position), limiter: @limiter.normalized() }
}

// Whether each stage is as the settings make it, and each gain is the one for silence.
internal spec fn Compressor.is_new(self) -> Bool {
  (rate, lanes) = (@settings.sample_rate, @state().lanes)
  lanes.bank == FilterBank(rate)
    and lanes.control.follower.is_new(rate, @settings.full_scale_db)
    and @noise().is_new(@settings.steady_time, @settings.steady_tolerance_db, rate)
    and @glide() == Glide(@glide().to)
    and @volume().is_for(@profile, rate)
    and @volume().is_untouched()
    and @limiter.is_new(rate)
    and every k in 0..band_count {
      lanes.mixer.gains[k] == gain_of(@glide().to.gain_at(k, 0)) * step_samples
        and lanes.mixer.slopes[k] == 0
    }
}

pub fn Compressor.new(settings: Settings, profile: Profile, program: Program) -> Compressor {
  claim identical(result.settings, settings) and result.profile == profile
  claim result.position == 0 and not result.is_gliding()
  claim result.is_new()
  claim result.glide().to.is_for(program, profile, settings.sample_rate)

  rate = settings.sample_rate
  amplifier = Amplifier(
    FilterBank(rate),
    Follower(rate, settings.full_scale_db),
    NoiseReducer(settings.steady_time, settings.steady_tolerance_db, rate),
    Volume(profile, rate),
    Tuning(program, profile, rate),
  )

  Compressor { settings, profile, amplifier, limiter: Limiter(settings.ceiling, rate) }
}

// Glides to another program, starting within eight samples. It may be called during a glide.
pub fn Compressor.change_program(edit self, program: Program, glide_time: GlideTime = 200ms) {
  spec before = (old self).state()
  spec control = before.lanes.control

  // It starts a glide from where the last one had got to, and touches nothing else.
  claim control.glide.sets_out(@glide(), steps_in(glide_time, @settings.sample_rate))
  claim control.glide.hands_over(@glide(), control.volume, control.follower.levels)
  claim @glide().to.is_for(program, @profile, @settings.sample_rate)
  claim identical(@state(), before.with_glide(@glide()))

  rate = @settings.sample_rate
  (tuning, steps) = (Tuning(program, @profile, rate), steps_in(glide_time, rate))
  @amplifier.glide.start(tuning, steps, @amplifier.volume, @amplifier.follower.levels)
}

pub fn Compressor.is_gliding(self) -> Bool { @amplifier.glide.is_moving() }

// Asks for this many decibels more in every band, up to 80 dB in all and never past discomfort. The
// volume moves there at 100 dB a second, from wherever it is, starting within eight samples.
pub fn Compressor.set_volume(edit self, volume_db: VolumeDb) {
  // It gives the volume a new goal, and touches nothing else.
  claim identical(@volume().goal_db, volume_db)
  claim identical(@volume().now_db, (old self).volume().now_db)
  claim identical(@state(), (old self).state().with_volume(@volume()))

  @amplifier.volume.set(volume_db)
}

// Processes the next block of sound, which may have any size.
pub fn Compressor.process(edit self, input: [i16]) -> List<i16> {
  claim result.size == input.size
  claim every sample in result { -@settings.ceiling <= sample <= @settings.ceiling }
  claim (old self).state().leads_to(@state(), input, result, input.size)

  var output = List.filled(input.size, i16(0))
  @process_into(input, edit output)
  output
}

// The same, for a caller that has its own buffer, such as an audio callback.
pub fn Compressor.process_into(edit self, input: [i16], edit output: [i16]) {
  require output.size == input.size
  claim every sample in output { -@settings.ceiling <= sample <= @settings.ceiling }
  claim never allocates

  // Wherever the block's edges fall, it is the same as taking one sample at a time.
  claim (old self).state().leads_to(@state(), input, output, input.size)

  // The steps at the block's two ends may be shared with other blocks.
  head = min((-@position).floor_mod(step_samples), input.size)
  tail = input.size - (input.size - head) % step_samples
  spec state = @state()
  proof carries_on(state, input, 0, head)
  if head > 0 { @process_part_step(input[..head], edit output[..head]) }
  for start in head..tail by run_samples {
    // The pieces so far have done what their samples would have, one at a time.
    invariant state.leads_to(@state(), input, output, min(start, tail))
    invariant every at in 0..min(start, tail) { output[at].abs() <= @settings.ceiling }

    end = min(start + run_samples, tail)
    proof carries_on(state, input, start, end)
    @process_run(input[start..end], edit output[start..end])
  }

  prove state.leads_to(@state(), input, output, tail)
  proof carries_on(state, input, tail, input.size)
  if tail < input.size { @process_part_step(input[tail..], edit output[tail..]) }
}

// Takes samples that are all in one step.
inline fn Compressor.process_part_step(edit self, input: [i16], edit output: [i16]) {
  require output.size == input.size
  proved require 0 < input.size <= step_samples - @position.floor_mod(step_samples)
  claim every sample in output { -@settings.ceiling <= sample <= @settings.ceiling }
  claim (old self).state().leads_to(@state(), input, output, input.size)

  process_samples(edit @amplifier, edit @limiter, input, edit output, proof_only(@position))
  @position += input.size
  if @position.floor_mod(step_samples) == 0 { @amplifier.end_step() }
}

// This isn't a method, since a Compressor's claims only hold again once the samples are counted.
simd fn process_samples(
  edit amplifier: Amplifier,
  edit limiter: Limiter,
  input: [i16],
  edit output: [i16],
  position: ProofOnly<Int>,
) {
  require output.size == input.size
  proved require input.size <= step_samples - position.floor_mod(step_samples)

  spec state = counted(old amplifier, old limiter, position, 0)

  claim every sample in output { -limiter.ceiling <= sample <= limiter.ceiling }
  claim limiter.ceiling == old limiter.ceiling
  claim state.leads_to(counted(amplifier, limiter, position, input.size), input, output, input.size)

  for at, sample in input {
    invariant state.leads_to(counted(amplifier, limiter, position, at), input, output, at)

    spec before = counted(amplifier, limiter, position, at)
    prove identical(before.lanes, amplifier.at(position + at))
    mix = amplifier.amplify(sample)
    proof quiet_peak_is_ignored(limiter, mix)
    output[at] = limiter.limit(mix)
    prove identical(
      before.next(sample),
      (counted(amplifier, limiter, position, at + 1), output[at]),
    )
  }
}

// What the state will be, once `count` more samples have been counted and any full step has ended.
spec fn counted(amplifier: Amplifier, limiter: Limiter, position: Int, count: Int) -> State {
  lanes = amplifier.at(position + count)
  State { lanes: if count == 0 { lanes } else { lanes.ended() }, limiter: limiter.normalized() }
}

inline fn Compressor.process_run(edit self, input: [i16], edit output: [i16]) {
  require 0 < input.size <= run_samples, input.size % step_samples == 0, output.size == input.size
  proved require @position.floor_mod(step_samples) == 0
  claim every sample in output { -@settings.ceiling <= sample <= @settings.ceiling }
  claim (old self).state().leads_to(@state(), input, output, input.size)

  var mixes = [0; run_samples]
  @amplifier.amplify_run(input, edit mixes[..input.size], proof_only(@position))
  proof limiter_in_turn((old self).state(), input, mixes[..input.size])
  @limiter.limit_all(mixes[..input.size], edit output)
  @position += input.size
}

// What each band of the last sample was multiplied by, including the limiter's part.
internal simd fn Compressor.applied_gains(self) -> [F64; band_count] {
  limiter_gain = @limiter.gain()
  var gains = [0.0; band_count]
  for k in 0..band_count { gains[k] = @amplifier.mixer.gain(k) * limiter_gain }
  gains
}

// What a compressor was doing after `position` samples.
pub data Reading {
  position: Int,
  bands: [BandReading; band_count],
  limiter_cut_db: F64,

  // Where the volume has got to, on its way to the value that was last set.
  volume_db: VolumeDb,
}

internal spec fn Reading.shows(self, state: State) -> Bool {
  opaque
  @position == state.lanes.position
    and identical(@limiter_cut_db, state.limiter.cut_db())
    and identical(@volume_db, state.lanes.control.volume.now_db)
    and every band in 0..band_count { identical(@bands[band], state.lanes.reading(band)) }
}

pub fn Compressor.band_reading(self, band: Band) -> BandReading {
  claim identical(result, @state().lanes.reading(band))

  @amplifier.reading(band)
}

pub fn Compressor.reading(self) -> Reading {
  claim result.shows(@state())

  var reading = blank_reading
  @read_into(edit reading)
  reading
}

const blank_band = BandReading {
  level_db: 0.0,
  gain_db: 0.0,
  noise_estimate_db: 0.0,
  is_noise: false,
  noise_cut_db: 0.0,
}

const blank_reading = Reading {
  position: 0,
  bands: [blank_band; band_count],
  limiter_cut_db: 0.0,
  volume_db: 0.0,
}

simd fn Compressor.read_into(self, edit reading: Reading) {
  claim reading.shows(@state())

  reading.position = @position
  @amplifier.read_all(edit reading.bands)
  reading.limiter_cut_db = @limiter.cut_db()
  reading.volume_db = @amplifier.volume.now_db
}

pub data Traced { sound: List<i16>, trace: List<Reading> }

// Processes a block, and takes a reading whenever the position reaches a multiple of `interval`
// samples. So the trace doesn't depend on the blocks' sizes either.
pub fn Compressor.process_traced(edit self, input: [i16], interval: Int) -> Traced {
  require interval > 0

  claim result.sound.size == input.size
  claim every sample in result.sound { -@settings.ceiling <= sample <= @settings.ceiling }

  spec state = (old self).state()
  spec first = interval - old @position % interval

  // Tracing changes no sound, and there is a reading of each moment that was asked for.
  claim state.leads_to(@state(), input, result.sound, input.size)
  claim result.trace.size == @position / interval - old @position / interval
  claim every index, reading in result.trace {
    reading.shows(state.after(input, first + index * interval))
  }

  var sound = List.filled(input.size, i16(0))
  count = (@position + input.size) / interval - @position / interval
  var trace = List.filled(count, blank_reading)
  var start: Size = 0, size = interval - @position.floor_mod(interval)
  for index, edit reading in trace {
    invariant start + size == first + index * interval
    invariant state.leads_to(@state(), input, sound, start)

    proof if 0 <= size <= input.size - start { carries_on(state, input, start, start + size) }
    @process_into(input[start..start + size], edit sound[start..start + size])
    @read_into(edit reading)
    (start, size) = (start + size, interval)
  }

  proof carries_on(state, input, start, input.size)
  @process_into(input[start..], edit sound[start..])
  Traced { sound, trace }
}
