// What the caller says about a listener, and about the programs that they listen with.
//
// Levels are in dB SPL. The ranges cover what people can hear and bear, and keep the engine's
// fixed-point numbers from overflowing.

import ./engine/bands { band_count }
import ./engine/decibels { max_gain_db }

pub type LevelDb = Int where 0 <= it <= 140
pub type GainDb = F64 where -60.0 <= it <= F64(max_gain_db)

pub type NoiseCutDb = F64 where 0.0 <= it <= 60.0

// A longer time constant would move the level by too few bits in a step to be accurate.
pub type TimeConstant = Duration where 0s <= it <= 10s

// The gain for a band whose input is at one level.
pub data Point { level_db: LevelDb, gain_db: GainDb }

// Straight lines join the points, and the gain is constant beyond the first and the last.
pub type Curve { pub readonly points: List<Point> } where not points.is_empty()
  claim every b in 0..@points.size {
    every a in 0..b { @points[a].level_db < @points[b].level_db }
  }

pub type CurveProblem = no_points | out_of_order(Int)

CurveProblem is Shown {
  fn text(self) -> Text {
    match self {
      :no_points => "a curve needs at least one point"
      :out_of_order(index) => "point {index} isn't at a higher level than the one before it"
    }
  }
}

pub fn Curve.new(points: [Point]) -> Curve fails CurveProblem {
  claim succeeds
    == (points.size > 0
      and every at in 1..points.size { points[at - 1].level_db < points[at].level_db })
  claim if succeeds { identical(result.points, points) }

  if points.is_empty() { fail :no_points }
  for index in 1..points.size {
    if points[index].level_db <= points[index - 1].level_db { fail :out_of_order(index) }
  }

  Curve { points }
}

pub fn Curve.flat(gain_db: GainDb) -> Curve { Curve { points: [Point { level_db: 0, gain_db }] } }

pub fn Curve.gain_db(self, level_db: F64) -> F64 {
  spec first = @points[0]
  spec last = @points[@points.size - 1]

  claim result.abs() <= F64(max_gain_db) + 1.0
  claim if level_db <= F64(first.level_db) { identical(result, first.gain_db) }
  claim if level_db >= F64(last.level_db) { identical(result, last.gain_db) }
  claim every at in 1..@points.size {
    (from, to) = (@points[at - 1], @points[at])
    if F64(first.level_db) < level_db and F64(from.level_db) <= level_db < F64(to.level_db) {
      part = (level_db - F64(from.level_db)) / F64(to.level_db - from.level_db)
      identical(result, from.gain_db + part * (to.gain_db - from.gain_db))
    }
  }

  var below = @points[0]
  if level_db <= F64(below.level_db) { return below.gain_db }
  for passed, above in @points[1..] {
    invariant identical(below, @points[passed]) and not (level_db < F64(below.level_db))

    if level_db < F64(above.level_db) {
      share = (level_db - F64(below.level_db)) / F64(above.level_db - below.level_db)
      prove 0.0 <= share <= 1.0001
      return below.gain_db + share * (above.gain_db - below.gain_db)
    }

    below = above
  }

  below.gain_db
}

// How one band behaves. Its level rises with the attack's time constant, and falls with the
// release's. A time of 0 follows the sound at once.
pub data BandProgram {
  curve: Curve,
  attack: TimeConstant = 5ms,
  release: TimeConstant = 50ms,

  // How far the band is turned down while it holds only steady noise.
  noise_cut_db: NoiseCutDb = 10.0,
}

// A listening program, such as one for conversation or one for traffic.
pub data Program { bands: [BandProgram; band_count] }

pub fn Program.uniform(band: BandProgram) -> Program { Program { bands: [band; band_count] } }

pub type ThresholdDb = Int where 0 <= it <= 120
pub type DiscomfortDb = Int where 60 <= it <= 140

// The quietest level that the listener hears in one band, and the loudest that they can bear.
pub data Hearing { threshold_db: ThresholdDb, discomfort_db: DiscomfortDb }
  where threshold_db < discomfort_db

pub data Profile { bands: [Hearing; band_count] }

pub fn Profile.uniform(hearing: Hearing) -> Profile { Profile { bands: [hearing; band_count] } }

// A curve to start from, which squeezes the normal range of 0 to 100 dB into the listener's. The
// gain stops growing below 40 dB, where there is little but background to lift.
pub fn Hearing.suggested_curve(self) -> Curve {
  Curve { points: [@suggested_point(40), @suggested_point(100)] }
}

fn Hearing.suggested_point(self, level_db: LevelDb) -> Point {
  output_db = F64(@threshold_db) + F64(level_db * (@discomfort_db - @threshold_db)) / 100.0
  Point { level_db, gain_db: min(output_db - F64(level_db), F64(max_gain_db)) }
}

// A program that gives every band its suggested curve, and the same times.
pub fn Profile.suggested_program(
  self,
  attack: TimeConstant = 5ms,
  release: TimeConstant = 50ms,
) -> Program {
  var program = Program.uniform(BandProgram { curve: Curve.flat(0.0), attack, release })
  for k, hearing in @bands { program.bands[k].curve = hearing.suggested_curve() }
  program
}
