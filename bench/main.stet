// Times the package against the plain version, and checks that they give the same sound.
// Its argument is how many seconds of 48 kHz audio to process.

import hearing { BandProgram, Compressor, Hearing, Profile, Program, Settings }
import random
import ../tests/plain { Plain }

const settings = Settings { sample_rate: 48_000, ceiling: 10_000 }
const profile = Profile.uniform(Hearing { threshold_db: 55, discomfort_db: 100 })

// Steady noise, with a loud burst at the start of every third second.
fn scene(seconds: Int) -> List<i16> {
  var rng = random.new(1)
  List.filled_by(seconds * settings.sample_rate, at => {
    peak = if at % 144_000 < 12_000 { 30_000 } else { 300 }
    i16(rng.below(2 * peak) - peak)
  })
}

fn in_blocks(input: [i16], block_size: Int) -> List<i16> {
  var compressor = Compressor(settings, profile, profile.suggested_program())
  var output = List.filled(input.size, i16(0))
  for start in 0..input.size by block_size {
    end = min(start + block_size, input.size)
    compressor.process_into(input[start..end], edit output[start..end])
  }

  output
}

// Sets another volume and program about every tenth of a second, so that both are often still on
// their way.
fn matches_plain_at_any_volume(input: [i16]) -> Bool {
  var compressor = Compressor(settings, profile, profile.suggested_program())
  var plain = Plain(settings, profile, profile.suggested_program())
  var rng = random.new(2)
  for block in input.chunks(5003) {
    volume_db = 40.0 * rng.float() - 20.0
    compressor.set_volume(volume_db)
    plain.set_volume(volume_db)
    next = Hearing { threshold_db: rng.below(100), discomfort_db: 100 }.suggested_curve()
    program = Program.uniform(BandProgram { curve: next })
    glide_time = 1ms * rng.below(200)
    compressor.change_program(program, glide_time)
    plain.change_program(program, glide_time)
    if compressor.process(block) != plain.process(block) { return false }
    if compressor.reading() != plain.reading() { return false }
  }

  true
}

fn timed(name: Str, seconds: Int, run: fn() -> List<i16>) -> List<i16> {
  start = Clock.monotonic()
  output = run()
  taken = (Clock.monotonic() - start).float_seconds()
  each_ns = (taken * 1e9 / F64(output.size)).to_fixed(1).pad_start(6)
  speed = (F64(seconds) / taken).to_fixed(0).pad_start(4)
  Console.print("{name.pad_end(16)} {each_ns} ns a sample, {speed} times real time")
  output
}

fn main() -> u8 {
  seconds = match Env.args() {
    [] => 60
    [argument] if argument.to_int() is some(number) and number > 0 => number
    else => {
      Log.line("usage: bench [SECONDS]")
      return 2
    }
  }

  input = scene(seconds)
  expected = timed("plain", seconds, () => {
    var plain = Plain(settings, profile, profile.suggested_program())
    plain.process(input)
  })

  for block_size in [1, 37, 256, input.size] {
    if timed("blocks of {block_size}", seconds, () => in_blocks(input, block_size)) != expected {
      Log.line("blocks of {block_size} differ from the plain version")
      return 1
    }
  }

  if not matches_plain_at_any_volume(input) {
    Log.line("with a moving volume and glides, it differs from the plain version")
    return 1
  }

  0
}
