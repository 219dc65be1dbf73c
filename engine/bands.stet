// The sixteen frequency bands, and the rows that hold one number for each of them.

pub const band_count = 16

pub type Band = Int where 0 <= it < band_count

// The lowest rate is the usual one for speech, and just leaves room for the top band. The highest
// is as far as the filters' coefficients have been checked.
pub const lowest_rate = 16_000
pub const highest_rate = 192_000

pub type SampleRate = Int where lowest_rate <= it <= highest_rate

// A vector with one band in each lane.
pub type Row = [i32; band_count]

// One of the rows that are laid end to end in a list.
pub spec fn row_at(rows: [i32], at: Int) -> Row {
  opaque

  claim every k in 0..band_count { result[k] == (rows.get(at * band_count + k) else 0) }

  var row = [i32(0); band_count]
  for k in 0..band_count { row[k] = rows.get(at * band_count + k) else 0 }
  row
}

// Each band's peak, raised to its signal's magnitude if that is higher.
pub spec fn raised(peaks: Row, signal: Row) -> Row {
  opaque

  claim every k in 0..band_count { result[k] == max(peaks[k], i32.wrap(signal[k].abs())) }

  var row = peaks
  for k in 0..band_count { row[k] = max(peaks[k], i32.wrap(signal[k].abs())) }
  row
}

// Band b runs from edge b to edge b + 1. The bands are about as wide as the ear's own, and don't
// depend on the sample rate, so that a fitting means the same at every rate.
pub const band_edges_hz: [Int; band_count + 1] = [
  100, 250, 400, 560, 730, 920, 1140, 1400, 1700, 2050, 2460, 2950, 3530, 4220, 5040, 6020, 7200,
]

pub fn band_center_hz(band: Band) -> F64 {
  F64(band_edges_hz[band] * band_edges_hz[band + 1]).sqrt()
}

// Converts a real number to fixed point. The caller's ranges have to make it fit.
pub fn to_fixed_point(value: F64, fraction_bits: Int) -> i32 {
  claim result == scaled(value, fraction_bits)

  i32(value.ldexp(fraction_bits).round().to_int() else panic("a design value isn't finite"))
}

pub spec fn scaled(value: F64, fraction_bits: Int) -> Int {
  opaque
  value.ldexp(fraction_bits).round().to_int() else 0
}
