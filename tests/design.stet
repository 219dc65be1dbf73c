// How the plain version gets its numbers from README.md's and NOTES.md's, with no help from the
// engine.
//
// The filters are designed by another method. Times and curves take the same floating-point steps
// as the engine's, since they have to round the same way for any value that a caller gives.

import math { pi }
import ../fitting { Curve }

// These are only for the claims that it matches the engine.
import ../engine/bands { SampleRate, scaled }
import ../engine/steps { share_for }

pub const edges_hz = [
  100, 250, 400, 560, 730, 920, 1140, 1400, 1700, 2050, 2460, 2950, 3530, 4220, 5040, 6020, 7200,
]

pub fn fixed(value: F64, fraction_bits: Int) -> Int {
  claim result == scaled(value, fraction_bits)

  value.ldexp(fraction_bits).round().to_int() else panic("a design value is finite")
}

// A step is 8 samples, and a time is rounded up to whole steps.
pub fn whole_steps(time: Duration, rate: Int) -> Int { (time.micros() * rate).ceil_div(8_000_000) }

// How much of its way a value with this time constant covers in a step.
pub fn step_share(time: Duration, rate: SampleRate) -> Int {
  claim result == share_for(time, rate)

  if time == 0s { return 1 << 30 }
  fixed(-(-1.0 / (time.float_seconds() * F64(rate) / 8.0)).expm1(), 30)
}

pub fn db_per_step(db_per_second: F64, rate: Int) -> Int {
  fixed(db_per_second * (8.0 / F64(rate)), 22)
}

pub fn curve_gain_db(curve: Curve, level_db: Int) -> F64 {
  claim if 0 <= level_db < 187 { identical(result, curve.gain_db(F64(level_db))) }

  points = curve.points
  if level_db <= points[0].level_db { return points[0].gain_db }
  next = points.find_where(point => level_db < point.level_db)
    else return points[points.size - 1].gain_db

  (below, above) = (points[next - 1], points[next])
  share = (F64(level_db) - F64(below.level_db)) / F64(above.level_db - below.level_db)
  below.gain_db + share * (above.gain_db - below.gain_db)
}

pub data Coefficients { drive: Int, damping: Int, feedback: Int }

// The prototype low-pass filter's pairs of poles, by their frequency and damping.
const prototype = [(0.73, 1.63), (1.33, 0.85)]

// Each pole p of the prototype becomes the two roots of s^2 - p (high - low) s + low high.
pub fn band_sections(band: Int, rate: Int) -> [Coefficients; 4] {
  low = (pi * F64(edges_hz[band]) / F64(rate)).tan()
  high = (pi * F64(edges_hz[band + 1]) / F64(rate)).tan()
  var sections = List<Coefficients>()
  for (frequency, damping) in prototype {
    scale = frequency * (high - low)

    // The roots are x + iy, plus or minus the square root of (x + iy)^2 - low high.
    angle = (-damping / 2.0).acos()
    (x, y) = (scale / 2.0 * angle.cos(), scale / 2.0 * angle.sin())
    (root_x, root_y) = complex_root(x * x - y * y - low * high, 2.0 * x * y)
    sections.push(section_with_pole(x + root_x, y + root_y, scale))
    sections.push(section_with_pole(x - root_x, y - root_y, scale))
  }

  [sections[0], sections[1], sections[2], sections[3]]
}

fn complex_root(x: F64, y: F64) -> (F64, F64) {
  (radius, angle) = (x.hypot(y).sqrt(), y.atan2(x) / 2.0)
  (radius * angle.cos(), radius * angle.sin())
}

fn section_with_pole(x: F64, y: F64, scale: F64) -> Coefficients {
  divisor = (1.0 - x) * (1.0 - x) + y * y
  Coefficients {
    drive: fixed(scale / divisor, 24),
    damping: fixed((divisor - 1.0) / divisor, 24),
    feedback: fixed(2.0 * (x * x + y * y) / scale, 24),
  }
}
