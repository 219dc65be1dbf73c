// What it means for a plain band to match one of the engine's lanes. Only claims use this.

part of plain

// A lane that has had `steps` whole steps, and `place` samples of the next.
spec data Lane { lanes: Lanes, k: engine_bands.Band, steps: Int, place: Int }

spec fn Section.exact(self) -> Exact {
  Exact {
    coefficients: Coefficients { drive: @drive, damping: @damping, feedback: @feedback },
    band_pass: @band_pass,
    low_pass: @low_pass,
  }
}

spec fn Band.cascade(self) -> Cascade {
  [a, b, c, d] = @sections
  Cascade { a: a.exact(), b: b.exact(), c: c.exact(), d: d.exact() }
}

spec fn Rules.matches(self, tuning: Tuning, k: engine_bands.Band) -> Bool {
  opaque
  @attack == tuning.attack[k]
    and @release == tuning.release[k]
    and @noise_cut == tuning.noise_cuts[k]
    and @gains.size == 187
    and every level in 0..187 { @gains[level] == tuning.gains[level][k] }
}

spec fn on_line(table: [Int], level: Int) -> Int {
  opaque
  (below, above) = (table.get(level / one_db) else 0, table.get(level / one_db + 1) else 0)
  blended(below, above, level % one_db * 256)
}

spec fn Constants.matches(self, control: Control) -> Bool {
  (follower, noise) = (control.follower, control.noise)
  @calibration == follower.calibration
    and @average_share == follower.average_share
    and @settling_steps == noise.settling_steps
    and @needed_steps == noise.needed_steps
    and @tolerance == noise.tolerance
    and @drift_share == noise.drift_share
    and @deepen_by == noise.deepen_by
    and @lift_by == noise.lift_by
}

spec fn Noise.matches(self, control: Control, k: engine_bands.Band, steps: Int) -> Bool {
  @average == control.follower.averages[k]
    and @estimate == control.noise.estimates[k]
    and @allowance == control.noise.allowances[k]
    and @cut == control.noise.cuts[k]
    and min(steps - @wait_starts, control.noise.needed_steps) == control.noise.steady_steps[k]
}

spec fn Band.has_level(self, follower: Follower, k: engine_bands.Band, steps: Int) -> Bool {
  @window_steps > 0
    and @window_steps == follower.window_steps[k]
    and steps % @window_steps == follower.steps_done[k]
    and @this_window == follower.this_window[k]
    and @last_window == follower.last_window[k]
    and @level == follower.levels[k]
}

spec fn Band.has_gain(self, mixer: Mixer, k: engine_bands.Band, place: Int) -> Bool {
  @gain == mixer.gains[k]
    and @end_gain - @start_gain == mixer.slopes[k]
    and @gain == @start_gain * (8 - place) + @end_gain * place
}

spec fn is_column(column: [Int], table: Shortfalls, k: engine_bands.Band) -> Bool {
  opaque
  column.size == 187 and every level in 0..187 { column[level] == table[level][k] }
}

spec fn Band.has_gains(self, glide: Glide, volume: Volume, k: engine_bands.Band) -> Bool {
  @from.matches(glide.from, k)
    and @to.matches(glide.to, k)
    and is_column(@shortfalls, glide.shortfalls, k)
    and @discomfort == volume.discomforts[k]
}

spec fn Band.has_control(self, control: Control, k: engine_bands.Band, steps: Int) -> Bool {
  steps >= 0
    and @has_gains(control.glide, control.volume, k)
    and @has_level(control.follower, k, steps)
    and @noise.matches(control, k, steps)
}

spec fn Band.matches(self, lane: Lane) -> Bool {
  opaque
  @cascade() == lane.lanes.bank.cascade(lane.k)
    and @has_control(lane.lanes.control, lane.k, lane.steps)
    and @has_gain(lane.lanes.mixer, lane.k, lane.place)
    and 0 <= @end_gain <= largest_gain
}

spec fn Lane.amplified(self, sample: i16) -> Lane {
  Lane { ..self, lanes: @lanes.amplified(sample), place: @place + 1 }
}

spec fn Lane.ended(self) -> Lane {
  Lane { ..self, lanes: stepped(@lanes), steps: @steps + 1, place: 0 }
}

spec fn stepped(lanes: Lanes) -> Lanes {
  control = lanes.control.stepped()
  Lanes { ..lanes, control, mixer: lanes.mixer.aimed(control.goals()) }
}

proof fn reads_the_table(rules: Rules, tuning: Tuning, k: engine_bands.Band, level: Level) {
  require rules.matches(tuning, k)
  claim on_line(rules.gains, level) == tuning.gain_at(k, level)
  claim rules.attack == tuning.attack[k] and rules.release == tuning.release[k]
  claim rules.noise_cut == tuning.noise_cuts[k]
}

proof fn reads_the_column(column: [Int], table: Shortfalls, k: engine_bands.Band, level: Level) {
  require is_column(column, table, k)
  claim on_line(column, level) == shortfall_in(table, k, level)
}

// What `Band.given_by` and `Band.gain_db` work out.
spec fn Band.given(self, rules: Rules, level: Int, volume: Int) -> Int {
  min(min(on_line(rules.gains, level) + volume, 80 * one_db), @discomfort - level)
}

spec fn Band.band_gain(self, level: Int, share: Int, volume: Int) -> Int {
  opaque
  given = @given(@from, level, volume)
  taken = on_line(@shortfalls, level).clamp(0, max(given - on_line(@from.gains, level), 0))
  blended(given - taken, @given(@to, level, volume), share)
}

proof fn gains_match(band: Band, glide: Glide, volume: Volume, k: engine_bands.Band, level: Level) {
  require band.has_gains(glide, volume, k)
  claim band.band_gain(level, glide.share, volume.offset)
    == glide.band_gain(volume, k, level, glide.share)

  reads_the_table(band.from, glide.from, k, level)
  reads_the_table(band.to, glide.to, k, level)
  reads_the_column(band.shortfalls, glide.shortfalls, k, level)
}

// Whether the band matches a lane whose step is full, and these are that step's numbers.
spec fn Band.is_due(
  self,
  lane: Lane,
  loudest: Int,
  steps: Int,
  share: Int,
  volume: Int,
  constants: Constants,
) -> Bool {
  @matches(lane)
    and lane.place == 8
    and loudest == masked_by(lane.lanes.control.follower.envelopes(), lane.k, 16)
    and steps == lane.steps + 1
    and share == lane.lanes.control.glide.stepped().share
    and volume == lane.lanes.control.volume.stepped().offset
    and constants.matches(lane.lanes.control)
}

spec fn depth_of(control: Control, k: engine_bands.Band) -> Int {
  blended(
    control.glide.from.noise_cuts[k],
    control.glide.to.noise_cuts[k],
    control.glide.stepped().share,
  )
}

proof fn lane_steps(control: Control, k: engine_bands.Band) {
  spec next = control.stepped()
  spec glide = control.glide.stepped()

  claim next.glide == glide
  claim control.follower.steps_to(
    next.follower,
    k,
    blended(glide.from.attack[k], glide.to.attack[k], glide.share),
    blended(glide.from.release[k], glide.to.release[k], glide.share),
  )
  claim control.noise.steps_to(next.noise, k, next.follower.averages[k], depth_of(control, k))
}

proof fn finds_the_same_bits(magnitude: u32) {
  require 0 < magnitude < 1 << 31

  spec octaves = Int(magnitude).bit_width() - 1
  spec zeros = (magnitude | 1).leading_zeros()

  claim zeros == 31 - octaves
  claim ((magnitude <<% zeros) >> 16) & 0x7fff == (Int(magnitude) << 15 >> octaves) - 32768
}

spec fn has_envelopes(envelopes: [Int], row: Levels) -> Bool {
  envelopes.size == 16 and every k in 0..16 { envelopes[k] == row[k] }
}
