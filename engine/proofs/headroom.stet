// Why the check of headroom is sound.

part of headroom

spec fn Weight.weigh(self, section: Exact) -> Int {
  opaque
  @band_pass * section.band_pass + @low_pass * section.low_pass
}

spec fn weigh(weights: Weights, now: Cascade) -> Int {
  opaque
  weights[0].weigh(now.a)
    + weights[1].weigh(now.b)
    + weights[2].weigh(now.c)
    + weights[3].weigh(now.d)
}

spec fn Weight.reach(self) -> Int {
  @band_pass.abs() * band_pass_limit + @low_pass.abs() * low_pass_limit
}

spec fn reach(weights: Weights) -> Int {
  opaque
  weights[0].reach() + weights[1].reach() + weights[2].reach() + weights[3].reach()
}

spec fn Cascade.has_design(self, design: Design) -> Bool {
  @a.coefficients == design[0]
    and @b.coefficients == design[1]
    and @c.coefficients == design[2]
    and @d.coefficients == design[3]
}

// One section, one sample back.

spec fn is_section_back(
  section: Coefficients,
  weight: Weight,
  output: Int,
  earlier: Earlier,
) -> Bool {
  opaque
  halfway = output + (weight.low_pass * section.feedback).floor_div(one)
  change = 2 * weight.band_pass + halfway
  held = (change * section.damping).floor_div(one)
  earlier.input == (change * section.drive).floor_div(one)
    and earlier.weight.band_pass == weight.band_pass + halfway - held
    and earlier.weight.low_pass == weight.low_pass - earlier.input
    and earlier.cost == halfway.abs() + earlier.input.abs() + held.abs() + weight_rounding
}

proof fn output_is_bounded(now: Exact, input: Int) {
  require now.fits(), now.coefficients.is_in_range()
  claim now.next(input).1.abs() <= input.abs() + low_pass_limit + 2 * band_pass_limit
}

// Rounding a weight in place of the value that it weighs changes little.
proof fn moves_the_rounding(weight: Int, value: Int) {
  spec rounded_weight = weight.floor_div(one)
  spec rounded_value = value.floor_div(one)

  claim (weight * rounded_value - rounded_weight * value).abs()
    <= (rounded_weight.abs() + rounded_value.abs()) * one

  product_is_within(weight - rounded_weight * one, rounded_value, one, rounded_value.abs())
  product_is_within(value - rounded_value * one, rounded_weight, one, rounded_weight.abs())
}

proof fn section_goes_back(now: Exact, input: Int, weight: Weight, output: Int, earlier: Earlier) {
  require now.fits(), input.abs() <= 1 << 33, now.next(input).1.abs() <= 1 << 33
  require is_section_back(now.coefficients, weight, output, earlier)

  spec after = weight.weigh(now.next(input).0) + output * now.next(input).1 * one
  spec before = earlier.weight.weigh(now) + earlier.input * input * one

  claim -earlier.cost * one <= after - before <= earlier.cost * one

  Coefficients { drive, damping, feedback } = now.coefficients
  (low, held) = (now.low_pass.floor_div(one), now.band_pass.floor_div(one))
  halfway = now.band_pass + drive * (input - low) - damping * held
  on_output = output * one + weight.low_pass * feedback
  on_halfway = output + (weight.low_pass * feedback).floor_div(one)
  on_change = 2 * weight.band_pass + on_halfway
  on_held = (on_change * damping).floor_div(one)

  output_error = on_output * now.next(input).1 - on_halfway * halfway
  held_error = on_change * damping * held - on_held * now.band_pass
  drive_error = (on_change * drive - earlier.input * one) * (input - low)
  low_error = earlier.input * (now.low_pass - low * one)
  prove after - before == output_error - held_error + drive_error + low_error

  prove output_error.abs() <= (on_halfway.abs() + (1 << 33)) * one by {
    prove on_output.floor_div(one) == on_halfway and halfway.floor_div(one) == now.next(input).1
    moves_the_rounding(on_output, halfway)
  }

  prove held_error.abs() <= (on_held.abs() + band_pass_limit) * one by {
    moves_the_rounding(on_change * damping, now.band_pass)
  }

  prove drive_error.abs() <= (1 << 34) * one by {
    product_is_within(on_change * drive - earlier.input * one, input - low, one, 1 << 34)
  }

  prove low_error.abs() <= earlier.input.abs() * one by {
    product_is_within(earlier.input, now.low_pass - low * one, earlier.input.abs(), one)
  }
}

// The whole band, one sample back.

spec fn is_sample_back(design: Design, weights: Weights, earlier: Weights, cost: Int) -> Bool {
  opaque
  every now: Cascade {
    every sample: i16 {
      if now.has_design(design) and now.fits() {
        (weigh(weights, now.next(sample).0) - weigh(earlier, now)).abs() <= cost * one
      }
    }
  }
}

proof fn sections_add_up(
  design: Design,
  weights: Weights,
  backs: [Earlier; section_count],
  now: Cascade,
  sample: i16,
) {
  require now.has_design(design), now.fits(), every section in design { section.is_in_range() }
  require is_section_back(design[3], weights[3], 0, backs[3])
  require every index in 0..3 {
    is_section_back(design[index], weights[index], backs[index + 1].input, backs[index])
  }

  spec earlier = [backs[0].weight, backs[1].weight, backs[2].weight, backs[3].weight]
  spec rounding = backs[0].cost + backs[1].cost + backs[2].cost + backs[3].cost

  claim (weigh(weights, now.next(sample).0) - weigh(earlier, now)).abs()
    <= (backs[0].input.abs() * largest_input + rounding) * one

  input = Int(sample) << signal_bits
  from_a = now.a.next(input).1
  from_b = now.b.next(from_a).1
  from_c = now.c.next(from_b).1

  // Each section adds under 2^31 to the bound, so every signal stays within 2^33.
  output_is_bounded(now.a, input)
  output_is_bounded(now.b, from_a)
  output_is_bounded(now.c, from_b)
  output_is_bounded(now.d, from_c)

  section_goes_back(now.a, input, weights[0], backs[1].input, backs[0])
  section_goes_back(now.b, from_a, weights[1], backs[2].input, backs[1])
  section_goes_back(now.c, from_b, weights[2], backs[3].input, backs[2])
  section_goes_back(now.d, from_c, weights[3], 0, backs[3])
  product_is_within(backs[0].input, input, backs[0].input.abs(), largest_input)
}

// Many samples back.

// A point in a sound, before which the band has always fitted.
spec data Point { samples: List<i16>, count: Int }

spec fn Point.is_reached(self, design: Design) -> Bool {
  0 <= @count <= @samples.size
    and every before in 0..@count { at_rest(design).after(@samples, before).fits() }
}

spec fn Point.sum(self, design: Design, weights: Weights, age: Int) -> Int {
  weigh(weights, at_rest(design).after(@samples, @count - age))
}

// Whether the target's sum is always within `spent` of these weights' sum, `age` samples earlier.
spec fn is_traced_back(
  design: Design,
  target: Weights,
  weights: Weights,
  spent: Int,
  age: Int,
) -> Bool {
  opaque
  every point: Point {
    if point.is_reached(design) {
      (point.sum(design, target, 0) - point.sum(design, weights, age)).abs() <= spent * one
    }
  }
}

spec fn is_bounded(design: Design, target: Weights, limit: Int) -> Bool {
  opaque
  every point: Point {
    if point.is_reached(design) { point.sum(design, target, 0).abs() <= limit * one }
  }
}

spec fn section_stays(design: Design, index: Int) -> Bool {
  0 <= index < section_count
    and design[index].is_in_range()
    and is_bounded(design, only(index, Weight { band_pass: unit }), band_pass_limit * unit)
    and is_bounded(design, only(index, Weight { low_pass: unit }), low_pass_limit * unit)
}

proof fn keeps_its_design(design: Design, samples: [i16], count: Int) {
  claim at_rest(design).after(samples, count).has_design(design)

  if count > 0 { keeps_its_design(design, samples, count - 1) }
}

proof fn traces_further(
  design: Design,
  target: Weights,
  weights: Weights,
  spent: Int,
  age: Int,
  earlier: Weights,
  cost: Int,
) {
  require is_traced_back(design, target, weights, spent, age), age >= 0
  require is_sample_back(design, weights, earlier, cost), cost >= 0
  claim is_traced_back(design, target, earlier, spent + cost, age + 1)

  prove every point: Point {
    if point.is_reached(design) {
      (point.sum(design, weights, age) - point.sum(design, earlier, age + 1)).abs() <= cost * one
    }
  } by {
    count = point.count - age - 1
    if count >= 0 { keeps_its_design(design, point.samples, count) }
  }
}

proof fn section_is_in_reach(weight: Weight, now: Exact) {
  require now.fits()
  claim -weight.reach() * one <= weight.weigh(now) <= weight.reach() * one

  product_is_within(weight.low_pass, now.low_pass, weight.low_pass.abs(), low_pass_limit * one)
}

proof fn rest_is_bounded(
  design: Design,
  target: Weights,
  weights: Weights,
  spent: Int,
  age: Int,
  limit: Int,
) {
  require is_traced_back(design, target, weights, spent, age),
    age > 0,
    spent + reach(weights) <= limit
  claim is_bounded(design, target, limit)

  prove every point: Point {
    if point.is_reached(design) {
      point.sum(design, weights, age).abs() <= reach(weights) * one
    }
  } by {
    now = at_rest(design).after(point.samples, point.count - age)

    // That was at least a sample ago, so each section still fitted.
    section_is_in_reach(weights[0], now.a)
    section_is_in_reach(weights[1], now.b)
    section_is_in_reach(weights[2], now.c)
    section_is_in_reach(weights[3], now.d)
  }
}

proof fn section_fits(design: Design, point: Point, index: Int) {
  require point.is_reached(design), section_stays(design, index)

  spec now = at_rest(design).after(point.samples, point.count)

  claim [now.a, now.b, now.c, now.d][index].fits()

  section = [now.a, now.b, now.c, now.d][index]
  prove point.sum(design, only(index, Weight { band_pass: unit }), 0) == section.band_pass * unit

  prove point.sum(design, only(index, Weight { low_pass: unit }), 0) == section.low_pass * unit
}

proof fn fits_throughout(design: Design, samples: [i16], count: Int) {
  require 0 <= count <= samples.size,
    every index in 0..section_count { section_stays(design, index) }
  claim every done in 0..count + 1 { at_rest(design).after(samples, done).fits() }

  if count > 0 { fits_throughout(design, samples, count - 1) }
  point = Point { samples, count }

  // The band has fitted until now, so the check covers each section at this sample.
  section_fits(design, point, 0)
  section_fits(design, point, 1)
  section_fits(design, point, 2)
  section_fits(design, point, 3)
}

pub proof fn goes_on_fitting(now: Cascade, sample: i16) {
  require now.always_fits()

  spec next = now.next(sample).0

  claim now.fits() and next.fits() and next.always_fits()

  fits_after(now, Sound { samples: [] })
  prove every sound: Sound { next.after(sound.samples, sound.samples.size).fits() } by {
    starts_earlier(now, sample, sound.samples, sound.samples.size)
  }
}

proof fn fits_after(now: Cascade, sound: Sound) {
  require now.always_fits()
  claim now.after(sound.samples, sound.samples.size).fits()
}

proof fn starts_earlier(now: Cascade, sample: i16, samples: [i16], count: Int) {
  require 0 <= count <= samples.size
  claim now.after([sample] + samples, count + 1) == now.next(sample).0.after(samples, count)

  if count > 0 { starts_earlier(now, sample, samples, count - 1) }
}
