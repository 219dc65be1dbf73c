import math { tau }
import ./bands { band_center_hz }

const full_scale = 32767.0 * 1024.0

// Lasts long enough for the narrowest band to stop ringing.
fn impulse_response(rate: SampleRate) -> List<Row> {
  var bank = FilterBank(rate)
  List.filled_by(rate / 10, i => bank.split(if i == 0 { 32767 } else { 0 }))
}

fn gain_db(response: [F64], hz: F64, rate: SampleRate) -> F64 {
  var real = 0.0, imaginary = 0.0
  for i, value in response {
    real += value * (tau * hz * F64(i) / F64(rate)).cos()
    imaginary += value * (tau * hz * F64(i) / F64(rate)).sin()
  }

  20.0 * (real.hypot(imaginary) / full_scale).log10()
}

test "a band passes its own center, and little of the others" {
  rate = each(16_000, 44_100, 192_000)
  rows = impulse_response(rate)
  for band in 0..band_count {
    response = rows.map(row => F64(row[band]))
    for other in 0..band_count {
      gain = gain_db(response, band_center_hz(other), rate)
      match (other - band).abs() {
        // At 16 kHz, warping moves the top band's peak 2% above its center.
        0 => expect gain.abs() < if rate == 16_000 and band == 15 { 0.2 } else { 0.05 }
        1 => expect gain < -14.0
        else => expect gain < -35.0
      }
    }
  }
}

test "the bands add up to a nearly flat response" {
  rate = each(16_000, 44_100, 192_000)
  response = impulse_response(rate).map(row => row.sum(value => F64(value)))
  for hz in 150..=6600 by 25 { expect gain_db(response, F64(hz), rate).abs() < 1.0 }
}

// No input can take a linear filter's signal beyond the sum of its impulse response's magnitudes.
test "no input can overflow a signal inside the bank" (rate: SampleRate) {
  var bank = FilterBank(rate), bounds = [[[0; 2]; band_count]; section_count]
  for i in 0..rate / 10 {
    _ = bank.split(if i == 0 { -32768 } else { 0 })
    for index in 0..section_count {
      for k in 0..band_count {
        bounds[index][k][0] += (bank.band_pass[index][k] >> coefficient_bits).abs()
        bounds[index][k][1] += (bank.low_pass[index][k] >> coefficient_bits).abs()
      }
    }
  }

  // A section's output is the mean of two successive band-pass values, so it has their bound.
  var total = 0
  for k in 0..band_count {
    var input_bound = 32768 << signal_bits
    for index in 0..section_count {
      expect input_bound + bounds[index][k][1] < 1 << 31
      input_bound = bounds[index][k][0]
      expect input_bound < 1 << 31
    }

    total += input_bound
  }

  // So the bands' sum fits in 64 bits, with any gains that fit in 32.
  expect total < 1 << 32
}

test "after a loud sound, the bands die away to a sixty-fourth of the input's last bit" {
  rate = each(16_000, 44_100, 192_000)
  var bank = FilterBank(rate)
  for i in 0..1000 { _ = bank.split(i16.wrap(i * i * 97)) }
  for _ in 0..rate / 4 { _ = bank.split(0) }
  for _ in 0..rate / 50 { expect bank.split(0).all(value => value.abs() <= 16) }
}
