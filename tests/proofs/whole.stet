// What it means for the plain version to match a whole compressor. Only claims use this.

part of plain

pub spec fn Plain.matches(self, state: State) -> Bool {
  opaque
  lanes = state.lanes
  @samples >= 0
    and @samples == lanes.position
    and lanes.bank.always_fits()
    and lanes.is_on_course()
    and bands_match(@bands, 16, lanes, @samples / 8, @samples % 8)
    and @constants.matches(lanes.control)
    and @has_glide(lanes.control.glide)
    and @has_volume(lanes.control.volume)
    and @has_limiter(state.limiter)
}

// Whether the first `count` bands match their lanes.
spec fn bands_match(bands: [Band], count: Int, lanes: Lanes, steps: Int, place: Int) -> Bool {
  bands.size == 16
    and every k in 0..min(count, 16) { bands[k].matches(Lane { lanes, k, steps, place }) }
}

spec fn Plain.has_glide(self, glide: Glide) -> Bool {
  done = min(@samples / 8 - @glide_starts, @glide_steps)
  @glide_steps == max(glide.step_count, 1)
    and done == if glide.step_count == 0 { 1 } else { glide.steps_done }
}

spec fn Plain.has_volume(self, volume: Volume) -> Bool {
  @volume_db == volume.now_db
    and @wanted_volume_db == volume.goal_db
    and identical(volume.db_per_step, 800.0 / F64(@settings.sample_rate))
}

spec fn Plain.has_limiter(self, limiter: Limiter) -> Bool {
  limiter.ceiling == @settings.ceiling
    and limiter.decay == @decay
    and @peak >= 0
    and limiter.peak == if @peak > @settings.ceiling * 256 { @peak } else { 0 }
}

proof fn shares_match(plain: Plain, glide: Glide) {
  require plain.has_glide(glide)

  spec elapsed = plain.samples / 8 - plain.glide_starts

  claim glide.share == min(elapsed * whole / plain.glide_steps, whole)
}

proof fn volumes_match(plain: Plain, volume: Volume) {
  require plain.has_volume(volume)

  spec next = next_volume(plain.volume_db, plain.wanted_volume_db, plain.settings.sample_rate)

  claim next == volume.stepped().now_db and scaled(next, 22) == volume.stepped().offset

  // Equal floats can still be 0 and -0, which make no difference here.
  prove identical(plain.volume_db + volume.db_per_step, volume.now_db + volume.db_per_step)
  prove identical(plain.volume_db - volume.db_per_step, volume.now_db - volume.db_per_step)
  prove scaled(0.0, 22) == scaled(-0.0, 22)
}

proof fn step_ends(lanes: Lanes) {
  require lanes.position.floor_mod(8) == 0
  claim identical(lanes.ended(), stepped(lanes))
}

proof fn constants_stay(constants: Constants, control: Control) {
  require constants.matches(control)
  claim constants.matches(control.stepped()) and control.stepped().glide == control.glide.stepped()
}

spec fn can_amplify(bands: [Band], lanes: Lanes, steps: Int, place: Int) -> Bool {
  lanes.bank.always_fits() and lanes.is_on_course() and bands_match(bands, 16, lanes, steps, place)
}

spec fn can_step(
  bands: [Band],
  lanes: Lanes,
  steps: Int,
  share: Int,
  volume: Int,
  constants: Constants,
) -> Bool {
  bands_match(bands, 16, lanes, steps - 1, 8)
    and share == lanes.control.glide.stepped().share
    and volume == lanes.control.volume.stepped().offset
    and constants.matches(lanes.control)
}

// Whether it has given what the engine would, for as many samples as the output has.
pub spec fn Plain.has_followed(self, state: State, input: [i16], output: [i16]) -> Bool {
  output.size <= input.size
    and @matches(state.after(input, output.size))
    and every at in 0..output.size { output[at] == state.after(input, at).next(input[at]).1 }
}
