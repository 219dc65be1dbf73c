// A check of a band's coefficients, with a proof that if they pass, no sound of any length takes
// the band's integrators past their limits. It takes milliseconds, so a compressor doesn't run it.
// test/every-rate.sh runs it for every sample rate.
//
// An integrator is a weighted sum of the integrators a sample earlier, plus that sample's part and
// some rounding. The check goes back a sample at a time, and adds up the most that those can be.
// The weights die away as an impulse response does, and it stops once what is left would fit even
// if every earlier integrator had been at its limit.

part proofs/headroom

import ./bands { Band, band_count }
import ./filters { FilterBank, coefficient_bits, section_count, signal_bits }
import ./proofs/arithmetic { product_is_within }

const one = 1 << coefficient_bits
const largest_input = 32768 << signal_bits

// In a signal's units, these are 12 and 32 times the largest input. The top band needs 11 at
// 16 kHz, and the mixer's sum has room for 13.
pub const band_pass_limit = 3 << 27
pub const low_pass_limit = 1 << 30

// A weight of 1.
const unit = 1 << 26

// While the integrators are within their limits, no section's input or output is beyond 2^33. So
// this is the most that rounding a section's weights can leave out.
const weight_rounding = 1 << 35

pub data Coefficients { drive: Int, damping: Int, feedback: Int }

// One section of one band, in numbers that have no limit.
pub spec data Exact { coefficients: Coefficients, band_pass: Int = 0, low_pass: Int = 0 }

// The section after a sample, and its output.
pub spec fn Exact.next(self, input: Int) -> (Exact, Int) {
  opaque
  Coefficients { drive, damping, feedback } = @coefficients
  change = drive * (input - @low_pass.floor_div(one)) - damping * @band_pass.floor_div(one)
  output = (@band_pass + change).floor_div(one)
  band_pass = @band_pass + 2 * change
  (Exact { ..self, band_pass, low_pass: @low_pass + feedback * output }, output)
}

pub spec fn Exact.fits(self) -> Bool {
  @coefficients.is_in_range()
    and @band_pass.abs() <= band_pass_limit * one
    and @low_pass.abs() <= low_pass_limit * one
}

// Whether it fits before and after this input, and so do the input and the output.
pub spec fn Exact.has_room(self, input: Int) -> Bool {
  opaque
  (next, output) = @next(input)
  @fits() and next.fits() and input.abs() <= band_pass_limit and output.abs() <= band_pass_limit
}

// Whether a lane that had room took a sample exactly. A lane's signal is its low 32 bits.
pub spec fn Exact.becomes(self, next: Exact, input: i32, output: i32) -> Bool {
  opaque
  not @has_room(input) or @next(input) == (next, Int(output))
}

// A band's four sections, in the order that the sound goes through them.
pub spec data Cascade { a: Exact, b: Exact, c: Exact, d: Exact }

pub type Design = [Coefficients; section_count]

pub spec fn at_rest(design: Design) -> Cascade {
  Cascade {
    a: Exact { coefficients: design[0] },
    b: Exact { coefficients: design[1] },
    c: Exact { coefficients: design[2] },
    d: Exact { coefficients: design[3] },
  }
}

pub spec fn Cascade.next(self, sample: i16) -> (Cascade, Int) {
  opaque
  (a, from_a) = @a.next(Int(sample) << signal_bits)
  (b, from_b) = @b.next(from_a)
  (c, from_c) = @c.next(from_b)
  (d, output) = @d.next(from_c)
  (Cascade { a, b, c, d }, output)
}

pub spec fn Cascade.fits(self) -> Bool {
  opaque
  @a.fits() and @b.fits() and @c.fits() and @d.fits()
}

// A sound of any length.
spec data Sound { samples: List<i16> }

spec fn Cascade.after(self, samples: [i16], count: Int) -> Cascade {
  if 0 < count <= samples.size {
    @after(samples, count - 1).next(samples[count - 1]).0
  } else {
    self
  }
}

// Whether it fits now, and after any sound.
pub spec fn Cascade.always_fits(self) -> Bool {
  opaque
  every sound: Sound { @after(sound.samples, sound.samples.size).fits() }
}

pub fn design_of(bank: FilterBank, band: Band) -> Design {
  [a, b, c, d] = bank.sections
  [a.lane(band), b.lane(band), c.lane(band), d.lane(band)]
}

pub fn has_headroom(bank: FilterBank) -> Bool {
  claim if result {
    every band in 0..band_count { at_rest(design_of(bank, band)).always_fits() }
  }

  for band in 0..band_count {
    if not stays_in_limits(design_of(bank, band)) { return false }
  }

  true
}

fn stays_in_limits(design: Design) -> Bool {
  claim if result { at_rest(design).always_fits() }

  if not design.all(section => section.is_in_range()) { return false }
  for index in 0..section_count {
    if not stays_under(design, only(index, Weight { band_pass: unit }), band_pass_limit * unit) {
      return false
    }

    if not stays_under(design, only(index, Weight { low_pass: unit }), low_pass_limit * unit) {
      return false
    }
  }

  prove every sound: Sound {
    at_rest(design).after(sound.samples, sound.samples.size).fits()
  } by {
    fits_throughout(design, sound.samples, sound.samples.size)
  }

  true
}

fn Coefficients.is_in_range(self) -> Bool {
  0 <= @drive <= one and 0 <= @damping <= one and 0 <= @feedback < 1 << 31
}

data Weight { band_pass: Int = 0, low_pass: Int = 0 }

type Weights = [Weight; section_count]

fn only(index: Int, weight: Weight) -> Weights {
  require 0 <= index < section_count

  var weights = [Weight {}; section_count]
  weights[index] = weight
  weights
}

// Whether a weighted sum of the integrators is sure to be within `limit`, if they have all been
// within their own limits until then.
fn stays_under(design: Design, target: Weights, limit: Int) -> Bool {
  proved require every section in design { section.is_in_range() }
  claim if result { is_bounded(design, target, limit) }

  var weights = target, spent = 0, age = 0
  while spent <= limit {
    // `spent` is the most that the last `age` samples, and their rounding, can have added.
    invariant is_traced_back(design, target, weights, spent, age) and age >= 0

    if age > 0 and spent + largest_sum(weights) <= limit {
      proof rest_is_bounded(design, target, weights, spent, age, limit)
      return true
    }

    (earlier, cost) = sample_back(design, weights)
    proof traces_further(design, target, weights, spent, age, earlier, cost)
    (weights, spent, age) = (earlier, spent + cost, age + 1)
  }

  false
}

fn largest_sum(weights: Weights) -> Int {
  claim result == reach(weights)

  weights[0].largest() + weights[1].largest() + weights[2].largest() + weights[3].largest()
}

fn Weight.largest(self) -> Int {
  @band_pass.abs() * band_pass_limit + @low_pass.abs() * low_pass_limit
}

// Returns the weights that give the same sum a sample earlier, and the most that they leave out.
fn sample_back(design: Design, weights: Weights) -> (Weights, Int) {
  claim result.1 >= 0
  claim if every section in design { section.is_in_range() } {
    is_sample_back(design, weights, result.0, result.1)
  }

  d = section_back(design[3], weights[3], 0)
  c = section_back(design[2], weights[2], d.input)
  b = section_back(design[1], weights[1], c.input)
  a = section_back(design[0], weights[0], b.input)
  cost = a.input.abs() * largest_input + a.cost + b.cost + c.cost + d.cost
  prove every now: Cascade {
    every sample: i16 {
      if now.has_design(design)
          and now.fits()
          and every section in design { section.is_in_range() } {
        (
          weigh(weights, now.next(sample).0) - weigh([a.weight, b.weight, c.weight, d.weight], now)
        ).abs() <= cost * one
      }
    }
  } by {
    sections_add_up(design, weights, [a, b, c, d], now, sample)
  }

  ([a.weight, b.weight, c.weight, d.weight], cost)
}

// The weights of a section's earlier integrators and of its input, and what rounding leaves out.
data Earlier { weight: Weight, input: Int, cost: Int }

// Takes the weights of a section's new integrators and of its output.
inline fn section_back(section: Coefficients, weight: Weight, output: Int) -> Earlier {
  claim result.cost >= 0 and is_section_back(section, weight, output, result)

  halfway = output + ((weight.low_pass * section.feedback) >> coefficient_bits)
  change = 2 * weight.band_pass + halfway
  input = (change * section.drive) >> coefficient_bits
  held = (change * section.damping) >> coefficient_bits
  Earlier {
    weight: Weight {
      band_pass: weight.band_pass + halfway - held,
      low_pass: weight.low_pass - input,
    },
    input,
    cost: halfway.abs() + input.abs() + held.abs() + weight_rounding,
  }
}
