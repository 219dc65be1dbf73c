// Cuts a trial's speech into frames, and decides which of them count in a band's ranges.
//
// A frame counts unless it is unfinished or a pause. It is a pause in every band if all of its
// samples are 0. Otherwise it is one in a band if its level in is 0 dB or less, if that is far
// under the band's loudest, or if the band was muted.

import ./engine/bands { Band, SampleRate }
import ./engine/energy { BandEnergy, true_level_db }
import ./engine/shadow { BandSignals }

const frames_per_second = 8

internal type Frames {
  size: Int,

  // The mean square of a sine at 0 dB SPL.
  reference: F64,

  // All are kept but the silent ones, since a later frame can show that any was a pause.
  finished: List<BandEnergy> = [],
  unfinished: Unfinished = Unfinished {},
}

// Silence is told by the samples, since the filters ring and hum after a sound.
data Unfinished { energy: BandEnergy = BandEnergy {}, samples: Int = 0, is_silent: Bool = true }

internal fn Frames.new(rate: SampleRate, reference: F64) -> Frames {
  Frames { size: rate / frames_per_second, reference }
}

internal fn Frames.add(edit self, sample: i16, signals: BandSignals) {
  @unfinished.energy.add(signals)
  @unfinished.samples += 1
  if sample != 0 { @unfinished.is_silent = false }
  if @unfinished.samples == @size {
    if not @unfinished.is_silent { @finished.push(@unfinished.energy) }
    @unfinished = Unfinished {}
  }
}

// One band's speech levels in one frame. They may be below 0, since stopping them there would
// squeeze a range.
internal data Frame { input_db: F64, output_db: F64 }

// The frames that count in a band.
internal fn Frames.counted(self, band: Band) -> List<Frame> {
  without_pauses(@finished.map(energy => Frame {
    input_db: true_level_db(energy.input[band], @size, @reference),
    output_db: true_level_db(energy.output[band], @size, @reference),
  }))
}

fn without_pauses(frames: [Frame]) -> List<Frame> {
  loudest = frames.max_by(frame => frame.input_db) else return []
  frames.filter(frame => not frame.is_pause(loudest.input_db))
}

const pause_depth_db = 40.0

fn Frame.is_pause(self, loudest_db: F64) -> Bool {
  @input_db <= 0.0 or loudest_db - @input_db > pause_depth_db or @is_muted()
}

fn Frame.is_muted(self) -> Bool { @output_db == -F64.infinity() }
