// Fixed-point decibels, and conversions to and from them that a vector lane can do.
//
// The wrapping operators spare the vector code its guards. None of them wraps for the values that
// each function describes.

import ./bands { band_count, to_fixed_point }

pub const db_bits = 22
pub const one_db: i32 = 1 << db_bits

// A linear gain of 1 is 1 << gain_bits.
pub const gain_bits = 14

// No band gets more gain than this, from its curve and the volume together.
pub const max_gain_db = 80
pub const max_gain: i32 = max_gain_db * one_db

// No linear gain is above this, which is a little over `max_gain`.
pub const largest_gain = 10_900 << gain_bits

// A number from `-under` to `over`. Shares, gains and cuts all are, so one function blends them.
// Without the conversions, its guards are slower.
pub type Within<under, over> = i32 where i32(-under) <= it <= i32(over)

// A share is a number from 0 to 1, such as how far a glide has got.
pub const share_bits = 30
pub const whole_share: i32 = 1 << share_bits

pub type Share = Within<0, whole_share>
pub type Shares = [Share; band_count]

// These ranges show that the lanes' sums fit, so that vector code needs no guards for them.
//
// A level stays under 177 dB, but this is the bound that the compiler can see for itself.
pub const level_limit_db = 186

pub type Level = i32 where 0 <= it < level_limit_db << db_bits
pub type Levels = [Level; band_count]

// The lowest gain is what brings the highest level down to 60 dB.
pub type Gain = Within<(level_limit_db - 60) * one_db, max_gain>
pub type Gains = [Gain; band_count]

pub const deepest_cut: i32 = 60 << db_bits

// How far noise is turned down.
pub type Cut = Within<0, deepest_cut>
pub type Cuts = [Cut; band_count]

// A doubling is 6.0206 dB.
const octave: i32 = 25_252_226

pub fn from_db(db: F64) -> i32 {
  claim if -200.0 <= db <= 200.0 { (to_db(result) - db).abs() <= 1e-6 }

  to_fixed_point(db, db_bits)
}

pub fn to_db(fixed: i32) -> F64 { F64(fixed) / F64(one_db) }

// Converts a linear gain. A gain of 0 is minus infinity.
pub inline fn gain_to_db(gain: i32) -> F64 { 20.0 * (F64(gain) / F64(1 << gain_bits)).log10() }

// Returns 20 log10(magnitude), to within 0.01 dB. A magnitude of 0 counts as 1.
pub inline fn level_of(magnitude: i32) -> i32 {
  bits = u32.wrap(magnitude) | 1
  zeros = i32(bits.leading_zeros())
  fraction = i32(((u32.wrap(magnitude) <<% Int(zeros & 31)) >> 16) & 0x7fff)

  // log2(1 + f) is close to f + f (1 - f) (0.4229 - 0.1564 f).
  bow = (fraction * (32768 - fraction)) >> 15
  logarithm = fraction + ((bow * (13856 - ((fraction * 5125) >> 15))) >> 15)
  (31 - zeros) * octave + logarithm * 771
}

// Returns the linear gain for up to 84 dB, rounded down. Below -84 dB that is 0.
pub inline fn gain_of(db: i32) -> i32 {
  claim if db <= max_gain { 0 <= result <= largest_gain }

  octaves = i32.wrap((Int(db) * 5_573_270) >> 32)  // This has 15 bits of fraction.
  fraction = octaves & 0x7fff

  // 2^f is close to 1 + f - f (1 - f) (0.3045 + 0.0782 f).
  bow = (fraction * (32768 - fraction)) >> 15
  power = 32768 + fraction -% ((bow *% (9978 + ((fraction * 2562) >> 15))) >> 15)
  shift = min(30 - i32(gain_bits) -% (octaves >> 15), 31)
  (power <<% 15) >> Int(shift & 31)
}

// Returns the value that is `share` of the way from `from` to `to`, rounded down.
pub inline fn blend(from: i32, to: i32, share: Share) -> i32 {
  claim result == blended(from, to, share)
  claim min(from, to) <= result <= max(from, to)

  from + i32((Int(to - from) * share) >> share_bits)
}

pub inline fn blend_rows<under, over>(
  from: [Within<under, over>; band_count],
  to: [Within<under, over>; band_count],
  share: Share,
) -> [Within<under, over>; band_count] {
  claim every k in 0..band_count { result[k] == blended(from[k], to[k], share) }

  var row: [Within<under, over>; band_count] = [0; band_count]
  for k in 0..band_count { row[k] = blend(from[k], to[k], share) }
  row
}

pub spec fn blended(from: Int, to: Int, share: Int) -> Int {
  opaque

  claim if 0 <= share <= whole_share { min(from, to) <= result <= max(from, to) }

  from + ((to - from) * share).floor_div(whole_share)
}
