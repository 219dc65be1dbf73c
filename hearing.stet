// A sixteen-band hearing aid compressor, for trying out how quickly amplification should react.
//
// Describe a listener with a Profile, give each band a Curve in a Program, and pass sound through
// a Compressor. A Trial shows what that does to speech in noise.

pub module

import ./compressor
import ./engine/amplifier
import ./engine/bands
import ./engine/follower
import ./engine/glide
import ./engine/limiter
import ./engine/noise
import ./engine/volume
import ./fitting
import ./reaction
import ./report
import ./trial

pub const band_count = bands.band_count

// Band b runs from edge b to edge b + 1.
pub const band_edges_hz: [Int; 17] = bands.band_edges_hz

pub type Band = bands.Band

pub fn band_center_hz(band: Band) -> F64 { bands.band_center_hz(band) }

// The listener.
pub type Profile = fitting.Profile
pub type Hearing = fitting.Hearing
pub type ThresholdDb = fitting.ThresholdDb
pub type DiscomfortDb = fitting.DiscomfortDb

// Listening programs.
pub type Program = fitting.Program
pub type BandProgram = fitting.BandProgram
pub type Curve = fitting.Curve
pub type CurveProblem = fitting.CurveProblem
pub type Point = fitting.Point
pub type LevelDb = fitting.LevelDb
pub type GainDb = fitting.GainDb
pub type NoiseCutDb = fitting.NoiseCutDb
pub type TimeConstant = fitting.TimeConstant

// Processing sound.
pub type Compressor = compressor.Compressor
pub type Settings = compressor.Settings
pub type SampleRate = bands.SampleRate
pub type Ceiling = limiter.Ceiling
pub type FullScaleDb = follower.FullScaleDb
pub type GlideTime = glide.GlideTime
pub type VolumeDb = volume.VolumeDb
pub type SteadyTime = noise.SteadyTime
pub type ToleranceDb = noise.ToleranceDb

// Watching it work.
pub type Traced = compressor.Traced
pub type Reading = compressor.Reading
pub type BandReading = amplifier.BandReading

// Measuring what it does to speech in noise.
pub type Trial = trial.Trial
pub type TrialOutput = trial.TrialOutput
pub type Report = report.Report
pub type BandReport = report.BandReport
pub type Balance = report.Balance
pub type UnequalLengths = trial.UnequalLengths
pub type SumOutOfRange = trial.SumOutOfRange

// Measuring reaction times.
pub type StepTest = reaction.StepTest
pub type Reaction = reaction.Reaction
pub type UnplayableTone = reaction.UnplayableTone
pub type UnsettledGain = reaction.UnsettledGain

// Plays a tone at a band's center that jumps up and back down, and times that band's gain.
pub fn measure_reaction(
  settings: Settings,
  profile: Profile,
  program: Program,
  band: Band,
  step_test: StepTest = StepTest {},
) -> Reaction fails UnplayableTone | UnsettledGain {
  reaction.measure_reaction(settings, profile, program, band, step_test)
}
