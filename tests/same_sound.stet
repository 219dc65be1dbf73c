// The law that the package gives the plain version's sound. This file is only here for its proof.

import ../compressor { Compressor, Settings }
import ../engine/bands { Band }
import ../engine/glide { GlideTime }
import ../engine/volume { VolumeDb }
import ../fitting { Profile, Program }
import ./plain { Plain, change_alike, has_sound_filters, start_alike, turn_alike }

pub type Interval = Int where it > 0

pub type Call =
  | process(List<i16>)
  | trace(List<i16>, Interval)
  | change(Program, GlideTime)
  | turn(VolumeDb)

// Whatever the settings, the blocks, the program changes and the volumes, every sample that comes
// out is the plain version's, and so are the volume and each band's reading afterward.
pub fn matches_plain(
  settings: Settings,
  profile: Profile,
  program: Program,
  calls: [Call],
  band: Band,
) -> ProofOnly<Bool> {
  require has_sound_filters(settings.sample_rate)
  claim result

  var compressor = Compressor(settings, profile, program), model = Plain(settings, profile, program)
  proof start_alike(model, compressor, program)
  var is_same = true
  for call in calls {
    invariant is_same and model.matches(compressor.state())

    spec before = model
    spec state = compressor.state()
    match call {
      :process(input) => {
        output = compressor.process(input)
        if model.process(input) != output { is_same = false }
      }
      :trace(input, interval) => {
        output = compressor.process_traced(input, interval).sound
        if model.process(input) != output { is_same = false }
      }
      :change(next, time) => {
        compressor.change_program(next, time)
        model.change_program(next, time)
        proof change_alike(before, model, state, compressor.glide(), next, time)
      }
      :turn(volume_db) => {
        compressor.set_volume(volume_db)
        model.set_volume(volume_db)
        proof turn_alike(before, model, state, compressor.volume())
      }
    }
  }

  (reading, expected) = (compressor.band_reading(band), model.band_reading(band))
  has_same_volume = compressor.reading().volume_db == model.reading().volume_db
  proof_only(is_same and has_same_volume and identical(reading, expected))
}
