// The filter bank. Each lane is an eighth-order band-pass filter, made of four trapezoidal
// state-variable sections.
//
// The integrators are 64 bits wide and keep all of every product, like a DSP's accumulators, and
// only their upper bits are multiplied. With 32-bit integrators, rounding would keep the low bands
// humming after the sound had stopped, and a gain of 60 dB would make that audible.

part proofs/filters

import math { pi }
import ./bands { Band, Row, SampleRate, band_count, band_edges_hz, raised, row_at, to_fixed_point }
import ./headroom {
  Cascade, Coefficients, Exact, at_rest, band_pass_limit, design_of, goes_on_fitting,
}
import ./steps { step_samples }

pub const section_count = 4

// A band's signal has this many bits below the input's last, which leaves 6 bits of headroom.
pub const signal_bits = 10

pub const coefficient_bits = 24

// The factor 1 / ((s / frequency)^2 + damping * s / frequency + 1) of a low-pass filter.
data PolePair { frequency: F64, damping: F64 }

// Each band is this low-pass filter, moved up so that frequency 1 lands on the band's edges.
//
// It came from a numerical search for bands that add up flat, and that leak in phase with their
// neighbors. The second matters because a neighbor hears a tone as quiet, and so amplifies it more.
// With a sixth-order Butterworth bank, that leak cancels as much as 14 dB of a compressed tone.
const prototype = [
  PolePair { frequency: 0.73, damping: 1.63 },
  PolePair { frequency: 1.33, damping: 0.85 },
]

// The coefficients fit in 32 bits, but lanes as wide as the integrators' need no shuffling.
pub type WideRow = [Int; band_count]

pub data Section { drive: WideRow, damping: WideRow, feedback: WideRow }

pub inline fn Section.lane(self, band: Band) -> Coefficients {
  Coefficients { drive: @drive[band], damping: @damping[band], feedback: @feedback[band] }
}

pub type Integrators = [WideRow; section_count]

pub type FilterBank {
  pub readonly sections: [Section; section_count],
  pub readonly band_pass: Integrators = [[0; band_count]; section_count],
  pub readonly low_pass: Integrators = [[0; band_count]; section_count],
}

// The section scale * s / (s^2 + width * s + frequency^2), on the warped frequency axis.
data Resonance { frequency: F64, width: F64, scale: F64 }

pub fn FilterBank.new(rate: SampleRate) -> FilterBank {
  claim every band in 0..band_count { result.cascade(band) == at_rest(design_of(result, band)) }

  zeros = [0; band_count]
  var sections = [Section { drive: zeros, damping: zeros, feedback: zeros }; section_count]
  for band in 0..band_count {
    for index, Resonance { frequency, width, scale } in resonances(band, rate) {
      kept = 1.0 / (1.0 + width + frequency * frequency)
      edit section = sections[index]
      section.drive[band] = to_fixed_point(scale * kept, coefficient_bits)
      section.damping[band] = to_fixed_point(1.0 - kept, coefficient_bits)
      section.feedback[band] = to_fixed_point(2.0 * frequency * frequency / scale, coefficient_bits)
    }
  }

  FilterBank { sections }
}

fn resonances(band: Band, rate: SampleRate) -> List<Resonance> {
  low = warped(F64(band_edges_hz[band]), rate)
  high = warped(F64(band_edges_hz[band + 1]), rate)
  prototype.flat_map(pair => pair.resonances((low * high).sqrt(), high - low))
}

// The analog frequency that trapezoidal integration moves to this one.
fn warped(hz: F64, rate: SampleRate) -> F64 { (pi * hz / F64(rate)).tan() }

// A pair of low-pass poles becomes two resonances, at center / spread and center * spread.
fn PolePair.resonances(self, center: F64, band_width: F64) -> List<Resonance> {
  scale = band_width * @frequency
  squared = (scale / center).powi(2)
  root = ((4.0 + squared).powi(2) - 4.0 * @damping * @damping * squared).sqrt()
  sum = ((4.0 + squared + root) / 2.0).sqrt()  // This is spread + 1 / spread.

  // This is sum^2 - 4, in a form that keeps its precision when the band is narrow.
  excess = squared / 2.0 * (1.0 + (8.0 + squared - 4.0 * @damping * @damping) / (root + 4.0))
  spread = (sum + excess.sqrt()) / 2.0
  width = @damping * scale / sum
  [
    Resonance { frequency: center / spread, width: width / spread, scale },
    Resonance { frequency: center * spread, width: width * spread, scale },
  ]
}

// Takes one sample, and returns each band's share of it.
pub inline fn FilterBank.split(edit self, sample: i16) -> Row {
  filter_bands(@sections, edit @band_pass, edit @low_pass, sample)
}

// What `split` leaves and returns.
pub spec fn FilterBank.next(self, sample: i16) -> (FilterBank, Row) {
  opaque
  var bank = self
  signal = bank.split(sample)
  (bank, signal)
}

// The bank after `count` calls of `split`.
pub spec fn FilterBank.after(self, input: [i16], count: Int) -> FilterBank {
  if 0 < count <= input.size { @after(input, count - 1).next(input[count - 1]).0 } else { self }
}

pub spec fn FilterBank.signal_at(self, input: [i16], at: Int) -> Row {
  @after(input, at).next(input.get(at) else 0).1
}

// Each band's largest magnitude in the samples from `start` to `end`.
pub spec fn FilterBank.peaks(self, input: [i16], start: Int, end: Int) -> Row {
  decreases end - start
  claim every k in 0..band_count { result[k] >= 0 }

  if end <= start { return [0; band_count] }
  raised(@peaks(input, start, end - 1), @signal_at(input, end - 1))
}

// Takes whole steps. It writes each sample's bands in turn to `signals`, and gives each step's
// largest magnitudes.
pub simd fn FilterBank.split_steps(
  edit self,
  input: [i16],
  edit signals: [i32],
  edit peaks: [Row],
) {
  require input.size == peaks.size * step_samples, signals.size >= input.size * band_count

  spec bank = old self

  claim self == bank.after(input, input.size)
  claim every at in 0..input.size { row_at(signals, at) == bank.signal_at(input, at) }
  claim every step in 0..peaks.size {
    peaks[step] == bank.peaks(input, step * step_samples, (step + 1) * step_samples)
  }

  // These copies stay in registers. A plain assignment would have each sample store them.
  var band_pass = [[0; band_count]; section_count], low_pass = [[0; band_count]; section_count]
  copy_integrators(@band_pass, edit band_pass)
  copy_integrators(@low_pass, edit low_pass)

  for step in 0..peaks.size {
    spec start = step * step_samples

    var peak = [i32(0); band_count]
    for offset in 0..step_samples {
      invariant FilterBank { ..bank, band_pass, low_pass } == bank.after(input, start + offset)
      invariant every at in 0..start + offset { row_at(signals, at) == bank.signal_at(input, at) }
      invariant peak == bank.peaks(input, start, start + offset)

      at = step * step_samples + offset
      signal = filter_bands(@sections, edit band_pass, edit low_pass, input[at])
      for k in 0..band_count { signals[at * band_count + k] = signal[k] }
      for k in 0..band_count { peak[k] = max(peak[k], i32.wrap(signal[k].abs())) }
    }

    peaks[step] = peak
  }

  copy_integrators(band_pass, edit @band_pass)
  copy_integrators(low_pass, edit @low_pass)
}

inline fn copy_integrators(from: Integrators, edit to: Integrators) {
  claim to == from

  for index in 0..section_count {
    for k in 0..band_count { to[index][k] = from[index][k] }
  }
}

inline fn filter_bands(
  sections: [Section; section_count],
  edit band_pass: Integrators,
  edit low_pass: Integrators,
  sample: i16,
) -> Row {
  spec before = FilterBank { sections, band_pass: old band_pass, low_pass: old low_pass }

  claim every k in 0..band_count {
    if before.has_room(k, sample) {
      (FilterBank { sections, band_pass, low_pass }.cascade(k), Int(result[k]))
        == before.cascade(k).next(sample)
    }
  }

  var signal = [Int(sample) << signal_bits; band_count]
  for index in 0..section_count {
    invariant every k in 0..band_count {
      if before.has_room(k, sample) { i32.wrap(signal[k]) == before.input_to(index, k, sample) }
    }

    invariant every done in 0..index {
      before.row_is_exact(done, sample, band_pass[done], low_pass[done])
    }

    filter_row(sections[index], edit band_pass[index], edit low_pass[index], edit signal)
    prove every k in 0..band_count {
      if before.has_room(k, sample) {
        (sections[index].exact(k, band_pass[index], low_pass[index]), Int(i32.wrap(signal[k])))
          == before.exact(index, k).next(before.input_to(index, k, sample))
      }
    } by {
      prove before.exact(index, k).has_room(before.input_to(index, k, sample))
    }
  }

  var row = [i32(0); band_count]
  for k in 0..band_count { row[k] = i32.wrap(signal[k]) }
  row
}

inline fn filter_row(
  section: Section,
  edit band_pass: WideRow,
  edit low_pass: WideRow,
  edit signal: WideRow,
) {
  claim every k in 0..band_count {
    section.exact(k, old band_pass, old low_pass)
      .becomes(section.exact(k, band_pass, low_pass), i32.wrap(old signal[k]), i32.wrap(signal[k]))
  }

  for k in 0..band_count {
    signal[k] = filter_section(section.lane(k), edit band_pass[k], edit low_pass[k], signal[k])
  }
}

// Takes one sample in one lane. Only the low 32 bits of the input and the output count. The
// wrapping operators only spare the vector code its overflow guards.
inline fn filter_section(
  section: Coefficients,
  edit band_pass: Int,
  edit low_pass: Int,
  input: Int,
) -> Int {
  spec before = Exact { coefficients: section, band_pass: old band_pass, low_pass: old low_pass }
  spec exact = before.next(i32.wrap(input))

  claim before.becomes(Exact { ..before, band_pass, low_pass }, i32.wrap(input), i32.wrap(result))

  error = input -% upper_bits(low_pass)
  held = upper_bits(band_pass)
  change = multiply(section.drive, error) -% multiply(section.damping, held)
  halfway = band_pass +% change
  output = upper_bits(halfway)
  proof if before.has_room(i32.wrap(input)) {
    prove i32.wrap(error) == i32.wrap(input) - (low_pass >> coefficient_bits)
    prove i32.wrap(held) == band_pass >> coefficient_bits
    prove band_pass + 2 * change == exact.0.band_pass
  }

  band_pass = halfway +% change
  low_pass +%= multiply(section.feedback, output)
  output
}

// Only the low 32 bits of the result are read, so the sign needn't be extended. AVX2 has no
// instruction for that.
inline fn upper_bits(integrator: Int) -> Int { Int(u64.wrap(integrator) >> coefficient_bits) }

// Multiplies the low 32 bits of two lanes, which is one instruction.
inline fn multiply(a: Int, b: Int) -> Int { Int(i32.wrap(a)) * Int(i32.wrap(b)) }
