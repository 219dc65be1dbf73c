import ./bands { SampleRate }

test "the filters have headroom at the usual rates" {
  expect has_headroom(FilterBank(each(16_000, 22_050, 32_000, 44_100, 48_000, 96_000, 192_000)))
}

test "and at any other" (rate: SampleRate, band: Band) {
  expect stays_in_limits(design_of(FilterBank(rate), band))
}

test "a band that is too loud, or that rings forever, is refused" {
  var design = design_of(FilterBank(48_000), each(0, 8))
  index = each(0..section_count)
  if each(true, false) {
    design[index].drive *= 16
    design[index].feedback /= 16
  } else {
    design[index].damping = 0
  }

  expect not stays_in_limits(design)
}
