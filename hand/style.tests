expect Style {}.bad_setting() is none
expect Style { bow: 0.0, max_stray: 0.0, corner_angle: 180.0 }.bad_setting() is none

test "a setting that's out of range is named" {
  bad = each(-1.0, F64.nan(), F64.infinity())
  expect Style { bow: bad }.bad_setting()?.name == "bow"
  expect Style { tremor: bad }.bad_setting()?.name == "tremor"
  expect Style { tremor_spacing: bad }.bad_setting()?.name == "tremor_spacing"
  expect Style { overshoot: bad }.bad_setting()?.name == "overshoot"
  expect Style { lift_spacing: bad }.bad_setting()?.name == "lift_spacing"
  expect Style { max_stray: bad }.bad_setting()?.name == "max_stray"
  expect Style { max_stray_fraction: bad }.bad_setting()?.name == "max_stray_fraction"
  expect Style { width: bad }.bad_setting()?.name == "width"
  expect Style { hatching_width: bad }.bad_setting()?.name == "hatching_width"
  expect Style { pressure_variation: bad }.bad_setting()?.name == "pressure_variation"
  expect Style { corner_angle: bad }.bad_setting()?.name == "corner_angle"
}

test "a spacing can't be zero" {
  expect Style { lift_spacing: 0.0 }.bad_setting()?.name == "lift_spacing"
  expect Style { tremor_spacing: 0.0 }.bad_setting()?.name == "tremor_spacing"
}
