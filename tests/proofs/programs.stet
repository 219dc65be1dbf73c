// Why the plain version matches a compressor when they are made, and after a change of program or
// volume.

part of plain

spec fn Rules.is_for(self, program: BandProgram, hearing: Hearing, rate: SampleRate) -> Bool {
  opaque
  @attack == share_for(program.attack, rate)
    and @release == share_for(program.release, rate)
    and @noise_cut == scaled(program.noise_cut_db, 22)
    and @gains.size == 187
    and every level in 0..187 {
      @gains[level] == capped(program.curve, hearing.discomfort_db, level)
    }
}

spec fn Rules.is_between(self, from: Rules, to: Rules, share: Int) -> Bool {
  opaque
  @attack == blended(from.attack, to.attack, share)
    and @release == blended(from.release, to.release, share)
    and @noise_cut == blended(from.noise_cut, to.noise_cut, share)
    and @gains.size == from.gains.size
    and every level in 0..min(from.gains.size, to.gains.size) {
      @gains[level] == blended(from.gains[level], to.gains[level], share)
    }
}

spec fn Constants.is_for(self, settings: Settings) -> Bool {
  rate = settings.sample_rate
  @calibration == settings.full_scale_db * one_db - level_of(32768 * 1024)
    and @average_share == share_for(40ms, rate)
    and @settling_steps == steps_in(80ms, rate)
    and @needed_steps == steps_in(settings.steady_time, rate)
    and @tolerance == scaled(settings.steady_tolerance_db, 22)
    and @drift_share == share_for(1s, rate)
    and @deepen_by == scaled(20.0 * (8.0 / F64(rate)), 22)
    and @lift_by == scaled(1000.0 * (8.0 / F64(rate)), 22)
}

spec fn planned(band: Int, rate: Int) -> Cascade {
  [a, b, c, d] = band_sections(band, rate)
  Cascade {
    a: Section(a).exact(),
    b: Section(b).exact(),
    c: Section(c).exact(),
    d: Section(d).exact(),
  }
}

spec fn is_blank(table: [Int]) -> Bool {
  table.size == 187 and every at in 0..187 { table[at] == 0 }
}

spec fn Band.is_new(self, band: Int, rate: Int) -> Bool {
  opaque
  0 <= band < 16
    and @cascade() == planned(band, rate)
    and @window_steps == rate.ceil_div(16 * edges_hz[band])
    and (@from, @this_window, @last_window, @level, @noise) == (@to, 0, 0, 0, Noise {})
    and is_blank(@shortfalls)
    and (@start_gain, @gain) == (@end_gain, 8 * @end_gain)
    and (not (-186 * one_db <= on_line(@to.gains, 0) <= 80 * one_db)
      or @end_gain == gain_of(i32(on_line(@to.gains, 0))))
}

pub spec fn Plain.is_new(self, program: Program) -> Bool {
  rate = @settings.sample_rate
  (@samples, @peak, @glide_starts, @glide_steps, @bands.size) == (0, 0, -1, 1, 16)
    and @constants.is_for(@settings)
    and (@volume_db, @wanted_volume_db) == (0.0, 0.0)
    and @decay == decay_at(rate)
    and every k in 0..16 {
      @bands[k].is_new(k, rate)
        and @bands[k].to.is_for(program.bands[k], @profile.bands[k], rate)
        and @bands[k].discomfort == @profile.bands[k].discomfort_db * one_db
    }
}

// Whether a new bank has the plain version's coefficients, and they have headroom.
pub spec fn is_sound(bank: FilterBank, rate: SampleRate) -> Bool {
  opaque
  bank.always_fits() and every k in 0..16 { bank.cascade(k) == planned(k, rate) }
}

// The one thing that the proof needs of a sample rate. Designing the filters takes tangents and
// roots, so this is checked for each rate in turn.
pub fn has_sound_filters(rate: SampleRate) -> Bool {
  claim if result { is_sound(FilterBank(rate), rate) }

  bank = FilterBank(rate)
  for k in 0..16 {
    invariant every done in 0..k { bank.cascade(done) == planned(done, rate) }

    for index, design.Coefficients { drive, damping, feedback } in band_sections(k, rate) {
      if bank.sections[index].lane(k) != Coefficients { drive, damping, feedback } { return false }
    }
  }

  has_headroom(bank)
}

pub proof fn start_alike(plain: Plain, compressor: Compressor, program: Program) {
  spec rate = plain.settings.sample_rate
  spec lanes = compressor.state().lanes

  require identical(plain.settings, compressor.settings), is_sound(lanes.bank, rate)
  require plain.profile == compressor.profile
  require plain.is_new(program), compressor.is_new(), compressor.position == 0
  require compressor.glide().to.is_for(program, plain.profile, rate)

  claim plain.matches(compressor.state())

  prove every k in 0..16 {
    plain.bands[k].matches(Lane { lanes, k, steps: 0, place: 0 })
  } by {
    band = plain.bands[k]
    unfold band.is_new(k, rate)
    rules_match(band.to, lanes.control.glide.to, program, plain.profile, rate, k)
    reads_the_table(band.to, lanes.control.glide.to, k, 0)
    prove band.has_level(lanes.control.follower, k, 0) by { cases k }
    prove band.has_control(lanes.control, k, 0) and band.has_gain(lanes.mixer, k, 0)
  }

  prove plain.constants.matches(lanes.control)
}

proof fn rules_match(
  rules: Rules,
  tuning: Tuning,
  program: Program,
  profile: Profile,
  rate: SampleRate,
  k: engine_bands.Band,
) {
  require rules.is_for(program.bands[k], profile.bands[k], rate),
    tuning.is_for(program, profile, rate)
  claim rules.matches(tuning, k)
}

// What `Band.shortfall` works out.
spec fn Band.shortfall_at(self, from: Rules, level: Int, share: Int, volume: Int) -> Int {
  @given(from, level, volume) - @band_gain(level, share, volume)
}

spec fn Band.whole_shortfall(self, from: Rules, at: Int, share: Int, volume: Int) -> Int {
  if 0 <= at < 186 { @shortfall_at(from, at * one_db, share, volume) } else { 0 }
}

// Whether the table is what `shortfalls_under` works out.
spec fn Band.hands_over(self, table: [Int], from: Rules, share: Int, volume: Int) -> Bool {
  opaque
  below = @level / one_db
  line = blended(
    @whole_shortfall(from, below, share, volume),
    @whole_shortfall(from, below + 1, share, volume),
    @level % one_db * 256,
  )
  miss = @shortfall_at(from, @level, share, volume) - line
  table.size == 187 and every at in 0..187 {
    table[at]
      == @whole_shortfall(from, at, share, volume) + if below <= at <= below + 1 { miss } else { 0 }
  }
}

proof fn shortfall_matches(
  band: Band,
  from: Rules,
  was: Glide,
  next: Tuning,
  volume: Volume,
  k: engine_bands.Band,
  level: Level,
) {
  require band.has_gains(was, volume, k), from.matches(next, k)
  claim band.shortfall_at(from, level, was.share, volume.offset)
    == was.shortfall(next.gains, volume, k, level)

  gains_match(band, was, volume, k, level)
}

proof fn shortfalls_match(
  band: Band,
  now: Band,
  control: Control,
  glide: Glide,
  k: engine_bands.Band,
) {
  spec (was, volume) = (control.glide, control.volume)

  require band.has_gains(was, volume, k), now.from.matches(glide.from, k)
  require band.level == control.follower.levels[k],
    was.hands_over(glide, volume, control.follower.levels)
  require if was.is_moving() {
    band.hands_over(now.shortfalls, now.from, was.share, volume.offset)
  } else {
    is_blank(now.shortfalls)
  }

  claim is_column(now.shortfalls, glide.shortfalls, k)

  shortfall_matches(band, now.from, was, glide.from, volume, k, control.follower.levels[k])
  prove every at in 0..187 {
    band.whole_shortfall(now.from, at, was.share, volume.offset)
      == was.unfitted(glide.from.gains, volume, k, at)
  }
}

pub spec fn Plain.has_changed(self, before: Plain, program: Program, time: Duration) -> Bool {
  rate = @settings.sample_rate
  (@samples, @peak, @decay, @constants)
      == (before.samples, before.peak, before.decay, before.constants)
    and (@glide_starts, @glide_steps) == (@samples / 8, max(whole_steps(time, rate), 1))
    and (@volume_db, @wanted_volume_db) == (before.volume_db, before.wanted_volume_db)
    and @bands.size == before.bands.size
    and every k in 0..min(@bands.size, 16) {
      (was, now) = (before.bands[k], @bands[k])
      now == Band { ..was, from: now.from, to: now.to, shortfalls: now.shortfalls }
        and now.from.is_between(was.from, was.to, before.glide_share())
        and now.to.is_for(program.bands[k], @profile.bands[k], rate)
        and if before.glide_share() < whole {
          was.hands_over(now.shortfalls, now.from, before.glide_share(), scaled(@volume_db, 22))
        } else {
          is_blank(now.shortfalls)
        }
    }
}

pub proof fn change_alike(
  before: Plain,
  plain: Plain,
  state: State,
  glide: Glide,
  program: Program,
  time: GlideTime,
) {
  spec rate = plain.settings.sample_rate
  spec control = state.lanes.control
  spec was = control.glide

  require before.matches(state), identical(before.settings, plain.settings)
  require plain.has_changed(before, program, time)
  require was.sets_out(glide, steps_in(time, rate)), glide.to.is_for(program, plain.profile, rate)
  require was.hands_over(glide, control.volume, control.follower.levels)

  claim plain.matches(state.with_glide(glide))

  shares_match(before, was)
  prove was.is_moving() == (was.share < whole)
  prove scaled(0.0, 22) == scaled(-0.0, 22)
  (lanes, steps, place) = (state.with_glide(glide).lanes, plain.samples / 8, plain.samples % 8)
  prove every k in 0..16 { plain.bands[k].matches(Lane { lanes, k, steps, place }) } by {
    prove before.bands[k].matches(Lane { lanes: state.lanes, k, steps, place })
    prove plain.bands[k].from.matches(glide.from, k)
    shortfalls_match(before.bands[k], plain.bands[k], control, glide, k)
  }
}

pub spec fn Plain.has_turned(self, before: Plain, volume_db: VolumeDb) -> Bool {
  identical(self, Plain { ..before, wanted_volume_db: volume_db })
}

pub proof fn turn_alike(before: Plain, plain: Plain, state: State, volume: Volume) {
  spec was = state.lanes.control.volume

  require before.matches(state), plain.has_turned(before, volume.goal_db)
  require volume.now_db == was.now_db, volume.discomforts == was.discomforts
  require identical(volume.db_per_step, was.db_per_step)

  claim plain.matches(state.with_volume(volume))

  (lanes, steps, place) = (state.with_volume(volume).lanes, plain.samples / 8, plain.samples % 8)
  prove every k in 0..16 { plain.bands[k].matches(Lane { lanes, k, steps, place }) }
}
