// The rules as a listener would put them, for a compressor that any series of calls has led to.
// This file is only here for its proofs, and callers can't import it.
//
// They come in this order: the wait for noise, a band's gain, a change of program, the glide that
// follows it, the volume, overflow, and a trial's blocks.

import ./compressor { Compressor }
import ./engine/bands { Band, band_count, scaled }
import ./engine/decibels { Level, blended, one_db, to_db }
import ./engine/filters { band_is_exact, bank_goes_on_fitting }
import ./engine/glide { GlideTime }
import ./engine/noise { Snapshot, keeps_the_wait, was_steady }
import ./engine/proofs/gliding {
  blends_add, blends_keep_order, gain_is_capped, start_keeps_the_gain, start_makes_no_jump,
  starts_from_the_program, step_makes_no_jump,
}
import ./engine/proofs/sums { mix_is_exact }
import ./engine/proofs/volume as turning { is_between, is_on_time, volume_travels }
import ./engine/state { Control, Lanes, sample_ramps }
import ./engine/volume { Volume }
import ./fitting { Program }
import ./trial { Trial }

// A band that is noise, or has any cut, has at some point been steady for the whole configured
// time. The claims on a NoiseReducer say that this is so each time that it becomes noise.
pub proof fn no_cut_without_a_wait(compressor: Compressor, band: Band) {
  spec noise = compressor.noise()
  spec settings = compressor.settings

  require noise.is_noise(band) or noise.cuts[band] > 0

  claim settings.is_kept_by(noise)
  claim any end in 0..noise.history.size {
    was_steady(noise.history, band, end, noise.needed_steps, noise.tolerance)
  }

  claim compressor.position * 1_000_000 >= settings.steady_time.micros() * settings.sample_rate

  finds_the_wait(noise.history, band, noise.history.size - 1, noise.needed_steps, noise.tolerance)
}

proof fn finds_the_wait(history: [Snapshot], band: Band, step: Int, needed: Int, tolerance: Int) {
  require keeps_the_wait(history, band, needed, tolerance), 0 <= step < history.size, needed > 0
  require history[step].steady_steps[band] >= needed or history[step].cuts[band] > 0
  decreases step

  claim any end in 0..history.size { was_steady(history, band, end, needed, tolerance) }

  if not was_steady(history, band, step, needed, tolerance) {
    finds_the_wait(history, band, step - 1, needed, tolerance)
  }
}

// A band's level plus its gain is never above discomfort, even in a glide and at any volume.
pub proof fn gain_stays_bearable(compressor: Compressor, band: Band) {
  spec control = compressor.control()
  spec level = control.follower.levels[band]

  claim level + control.gain_db(band) <= compressor.profile.bands[band].discomfort_db * one_db
}

// Between glides, a band's gain is the program's own for its level plus the volume, up to 80 dB and
// to discomfort, less any noise cut. `glide_never_swells` says what it is in a glide.
pub proof fn band_gets_its_gain(compressor: Compressor, band: Band) {
  require not compressor.is_gliding()

  spec control = compressor.control()
  spec (level, volume) = (control.follower.levels[band], control.volume)
  spec room = min(80 * one_db, compressor.profile.bands[band].discomfort_db * one_db - level)
  spec own = control.glide.to.gain_at(band, level)

  claim control.gain_db(band) == min(own + volume.offset, room) - control.noise.cuts[band]
  claim (to_db(volume.offset) - volume.now_db).abs() <= 1e-6
}

// At a volume of 0 or less, those two limits take nothing more off the program's own gain, or off
// the programs' blend in a glide. A volume of 0 adds nothing at all.
pub proof fn low_volume_meets_no_limit(compressor: Compressor, band: Band) {
  spec control = compressor.control()
  spec (level, volume) = (control.follower.levels[band], control.volume)
  spec own = control.glide.gain_without_volume(band, level)

  claim if volume.offset <= 0 {
    control.gain_db(band) == own + volume.offset - control.noise.cuts[band]
  }

  claim if not compressor.is_gliding() { own == control.glide.to.gain_at(band, level) }
  claim if volume.now_db == 0.0 { volume.offset == 0 }

  prove scaled(0.0, 22) == 0 and scaled(-0.0, 22) == 0
  gain_is_capped(control.glide.from, compressor.profile, band, level)
  gain_is_capped(control.glide.to, compressor.profile, band, level)
}

// A program change moves no band's gain by more than its last bit, which is under a millionth of a
// decibel. That holds at any volume, and in the middle of another glide too.
pub fn change_makes_no_jump(
  edit compressor: Compressor,
  program: Program,
  time: GlideTime,
  band: Band,
) {
  spec before = (old compressor).control()
  spec levels = before.follower.levels

  claim (compressor.control().gain_db(band) - before.gain_db(band)).abs() <= 1

  compressor.change_program(program, time)
  spec glide = compressor.glide()
  proof gain_is_capped(before.glide.from, compressor.profile, band, levels[band])
  proof gain_is_capped(before.glide.to, compressor.profile, band, levels[band])
  proof start_keeps_the_gain(before.glide, glide, glide.step_count, before.volume, levels, band)
}

// Nor does it move the programs' own gain for any other level that the band might come to.
pub fn change_keeps_the_curve(
  edit compressor: Compressor,
  program: Program,
  time: GlideTime,
  band: Band,
  level: Level,
) {
  spec before = (old compressor).glide()
  spec reached = before.gain_without_volume(band, level)

  claim (compressor.glide().gain_without_volume(band, level) - reached).abs() <= 1

  compressor.change_program(program, time)
  proof start_makes_no_jump(before, compressor.glide(), compressor.glide().step_count, band, level)
}

// Unless it interrupts another, a glide sets out from just what the old program gives, at any level
// and volume.
pub fn glide_starts_from_the_program(
  edit compressor: Compressor,
  program: Program,
  time: GlideTime,
  band: Band,
  level: Level,
) {
  require not compressor.is_gliding()

  spec before = (old compressor).control()
  spec own = before.glide.to.gain_at(band, level)

  claim every volume: Volume {
    compressor.glide().starting_gain(volume, band, level) == volume.applied(band, level, own)
  }

  compressor.change_program(program, time)
  spec (glide, levels) = (compressor.glide(), before.follower.levels)
  proof starts_from_the_program(
    before.glide, glide, glide.step_count, before.volume, levels, band, level,
  )
}

// A glide lasts for the time that was asked, rounded up to a step of 8 samples.
pub fn glide_lasts_as_asked(edit compressor: Compressor, program: Program, time: GlideTime) {
  spec asked = time.micros() * (old compressor).settings.sample_rate

  claim compressor.glide().steps_done == 0
  claim asked <= compressor.glide().step_count * 8_000_000 <= asked + 8_000_000

  compressor.change_program(program, time)
}

// Sound moves a glide on by one step in every 8 samples, until it arrives.
pub proof fn glide_keeps_time(lanes: Lanes, input: [i16], count: Int) {
  require 0 <= count <= input.size
  decreases count

  spec (before, now) = (lanes.control.glide, lanes.after(input, count).control.glide)
  spec steps = (lanes.position + count).floor_div(8) - lanes.position.floor_div(8)

  claim now.from == before.from and now.to == before.to and now.step_count == before.step_count
  claim now.shortfalls == before.shortfalls
  claim now.steps_done == min(before.steps_done + steps, before.step_count)

  if count > 0 { glide_keeps_time(lanes, input, count - 1) }
}

// At any steady level and volume, no sample moves a band's gain by more than one step's share of
// the way between the glide's two ends.
pub proof fn sample_makes_no_jump(
  lanes: Lanes,
  sample: i16,
  volume: Volume,
  band: Band,
  level: Level,
) {
  spec (before, now) = (lanes.control.glide, lanes.next(sample).control.glide)
  spec first = Int(before.starting_gain(volume, band, level))
  spec last = Int(volume.applied(band, level, before.to.gain_at(band, level)))
  spec reached = Int(before.band_gain(volume, band, level, before.share))
  spec moved = now.band_gain(volume, band, level, now.share) - reached

  claim if before.is_moving() {
    (moved.abs() - 2) * before.step_count <= (last - first).abs()
  } else {
    moved == 0
  }

  prove now == before or now == before.stepped()
  step_makes_no_jump(before, first, last)
}

// How far a program with this noise cut would have turned the band down by now.
spec fn cut_by(control: Control, band: Band, depth: Int) -> Int {
  noise = control.noise
  if noise.is_noise(band) { min(noise.allowances[band], depth) } else { noise.cuts[band] }
}

// After any step, a band's gain is on the straight line between the glide's two ends, each with the
// volume, its limits and its own noise cut. It is only under that line while a cut is fading in,
// and so it is never above the higher end.
pub proof fn glide_never_swells(before: Control, band: Band) {
  spec control = before.stepped()
  spec (glide, volume, level) = (control.glide, control.volume, control.follower.levels[band])
  spec (from_depth, to_depth) = (glide.from.noise_cuts[band], glide.to.noise_cuts[band])
  spec room = min(80 * one_db, volume.discomforts[band] - level)
  spec first = glide.starting_gain(volume, band, level) - cut_by(control, band, from_depth)
  spec last =
    min(glide.to.gain_at(band, level) + volume.offset, room) - cut_by(control, band, to_depth)
  spec even = blended(first, last, glide.share)

  claim control.gain_db(band) <= even + 1 <= max(first, last) + 1
  claim if not control.noise.is_noise(band)
      or control.noise.allowances[band] >= max(from_depth, to_depth) {
    control.gain_db(band) >= even
  }

  (from_cut, to_cut) = (cut_by(control, band, from_depth), cut_by(control, band, to_depth))
  prove control.noise.cuts[band]
    == cut_by(control, band, blended(from_depth, to_depth, glide.share))
  blends_add(first, last, from_cut, to_cut, glide.share)
  if control.noise.is_noise(band) {
    blends_keep_order(from_cut, to_cut, from_depth, to_depth, 0, glide.share)
  }
}

// Sound moves the volume toward the value that was last set, at 100 dB a second in steps of 8
// samples, and it stops exactly there. 10,000 steps are enough for any distance at any rate.
pub proof fn volume_keeps_time(compressor: Compressor, input: [i16]) {
  spec lanes = compressor.state().lanes
  spec (before, now) = (compressor.volume(), lanes.after(input, input.size).control.volume)
  spec steps = (lanes.position + input.size) / 8 - lanes.position / 8
  spec db_per_step = 800.0 / F64(compressor.settings.sample_rate)

  claim identical(now.goal_db, before.goal_db)
  claim is_between(now.now_db, before.now_db, before.goal_db)
  claim if steps <= 10_000 {
    is_on_time(now.now_db, before.now_db, before.goal_db, db_per_step, steps)
  }

  volume_steps(lanes, input, input.size)
  volume_travels(before, steps)
}

proof fn volume_steps(lanes: Lanes, input: [i16], count: Int) {
  require 0 <= count <= input.size
  decreases count

  spec steps = (lanes.position + count).floor_div(8) - lanes.position.floor_div(8)

  claim identical(lanes.after(input, count).control.volume, lanes.control.volume.after(steps))

  if count > 0 { volume_steps(lanes, input, count - 1) }
}

// If the filters have passed `has_headroom`, then after any sound, the next sample's filtering,
// ramping and mixing all give what numbers with no limit would.
pub proof fn nothing_wraps(compressor: Compressor, input: [i16], sample: i16, band: Band) {
  require compressor.state().lanes.bank.always_fits()

  spec lanes = compressor.state().lanes.after(input, input.size)
  spec split = lanes.bank.next(sample)

  claim lanes.bank.always_fits()
  claim (split.0.cascade(band), Int(split.1[band])) == lanes.bank.cascade(band).next(sample)
  claim lanes.ramps_to(lanes.next(sample), band)
  claim lanes.mix(sample) == lanes.mixer.ramped().sum_of(split.1, band_count) >> 19

  sound_keeps_headroom(compressor.state().lanes, input, input.size)
  band_is_exact(lanes.bank, sample, band)
  sample_ramps(lanes, sample, band)
  mix_is_exact(lanes, sample)
}

proof fn sound_keeps_headroom(lanes: Lanes, input: [i16], count: Int) {
  require lanes.bank.always_fits(), 0 <= count <= input.size
  claim lanes.after(input, count).bank.always_fits()

  if count > 0 {
    sound_keeps_headroom(lanes, input, count - 1)
    bank_goes_on_fitting(lanes.after(input, count - 1).bank, input[count - 1])
  }
}

// Cutting a trial's block in two changes none of its sound, parts or report. It leaves the very
// same trial too, so the pieces can be cut again, and later calls can't tell.
pub fn cutting_changes_nothing(
  trial: Trial,
  speech: [i16],
  noise: [i16],
  cut: Int,
) -> ProofOnly<Bool> {
  require 0 <= cut <= speech.size, noise.size == speech.size
  claim if succeeds { result }

  var whole = copy trial, split = copy trial
  all = whole.process(speech, noise)
  first = split.process(speech[..cut], noise[..cut])
  second = split.process(speech[cut..], noise[cut..])
  proof trial_carries_on(trial, speech, noise, 0, cut)
  proof trial_carries_on(trial, speech, noise, cut, speech.size)
  proof_only(
    identical(split, whole)
      and identical(split.report(), whole.report())
      and first.sound + second.sound == all.sound
      and first.speech + second.speech == all.speech
      and first.noise + second.noise == all.noise,
  )
}

proof fn trial_carries_on(trial: Trial, speech: [i16], noise: [i16], start: Int, end: Int) {
  require 0 <= start <= end <= speech.size, noise.size == speech.size
  claim every count in 0..end - start + 1 {
    identical(
      trial.after(speech, noise, start).after(speech[start..end], noise[start..end], count),
      trial.after(speech, noise, start + count),
    )
  }
}
