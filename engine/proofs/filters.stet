// Why the lanes' wrapping arithmetic is exact, in a bank that has headroom.

part of filters

pub spec fn FilterBank.exact(self, index: Int, band: Band) -> Exact {
  require 0 <= index < section_count

  @sections[index].exact(band, @band_pass[index], @low_pass[index])
}

spec fn Section.exact(self, band: Band, band_pass: WideRow, low_pass: WideRow) -> Exact {
  Exact { coefficients: @lane(band), band_pass: band_pass[band], low_pass: low_pass[band] }
}

pub spec fn FilterBank.cascade(self, band: Band) -> Cascade {
  Cascade { a: @exact(0, band), b: @exact(1, band), c: @exact(2, band), d: @exact(3, band) }
}

pub spec fn FilterBank.always_fits(self) -> Bool {
  opaque
  every band in 0..band_count { @cascade(band).always_fits() }
}

spec fn FilterBank.input_to(self, index: Int, band: Band, sample: i16) -> Int {
  if not (0 < index <= section_count) { return Int(sample) << signal_bits }
  @exact(index - 1, band).next(@input_to(index - 1, band, sample)).1
}

spec fn FilterBank.row_is_exact(
  self,
  index: Int,
  sample: i16,
  band_pass: WideRow,
  low_pass: WideRow,
) -> Bool {
  opaque
  0 <= index < section_count and every k in 0..band_count {
    if @has_room(k, sample) {
      @sections[index].exact(k, band_pass, low_pass)
        == @exact(index, k).next(@input_to(index, k, sample)).0
    }
  }
}

spec fn FilterBank.has_room(self, band: Band, sample: i16) -> Bool {
  opaque
  every index in 0..section_count { @exact(index, band).has_room(@input_to(index, band, sample)) }
}

// A section's output is the mean of its band-pass integrator before and after.
proof fn section_has_room(section: Exact, input: Int) {
  require section.fits(), section.next(input).0.fits(), input.abs() <= band_pass_limit
  claim section.has_room(input) and section.next(input).1.abs() <= band_pass_limit
}

pub proof fn band_is_exact(bank: FilterBank, sample: i16, band: Band) {
  require bank.always_fits()

  spec next = bank.next(sample)

  claim (next.0.cascade(band), Int(next.1[band])) == bank.cascade(band).next(sample)
  claim Int(next.1[band]).abs() <= band_pass_limit and next.0.cascade(band).always_fits()

  goes_on_fitting(bank.cascade(band), sample)
  unfold bank.cascade(band).next(sample)
  unfold bank.cascade(band).fits()
  unfold bank.cascade(band).next(sample).0.fits()

  // Each section's output is small enough to be the next one's input.
  section_has_room(bank.exact(0, band), bank.input_to(0, band, sample))
  section_has_room(bank.exact(1, band), bank.input_to(1, band, sample))
  section_has_room(bank.exact(2, band), bank.input_to(2, band, sample))
  section_has_room(bank.exact(3, band), bank.input_to(3, band, sample))
  prove bank.has_room(band, sample)
}

pub proof fn bank_goes_on_fitting(bank: FilterBank, sample: i16) {
  require bank.always_fits()
  claim bank.next(sample).0.always_fits()

  prove every band in 0..band_count { bank.next(sample).0.cascade(band).always_fits() } by {
    band_is_exact(bank, sample, band)
  }
}
