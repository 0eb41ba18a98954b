import ./synthetic { mm, noisy, shifted, still }

test "white noise and flicker are told apart" {
  white = measure([noisy(still(4_000), 1, white: 2.0, flicker: 0.0)])
  expect 3.6 < white.white.east < 4.4 and 32.0 < white.white.height < 40.0
  expect white.flicker.east < 0.15

  // Flicker that's driven by shocks of variance 4 has an Allan variance of 4 × 2 ln 2 / π = 1.77.
  // One record's measure scatters by 13%, so this takes the mean of many.
  mixed = enu.mean(
    List.filled_by(
      20,
      seed => measure([noisy(still(4_000), seed, white: 2.0, flicker: 2.0)]).flicker,
    )
  )
  expect 1.6 < mixed.east < 1.95 and 1.6 < mixed.north < 1.95
}

test "a step and a blunder hardly change the measure" {
  record = noisy(still(2_000), 3)
  spoiled = shifted(shifted(record, mm(500.0), 700), mm(1e6), 90, 91)
  (before, after) = (measure([record]), measure([spoiled]))
  expect 0.95 < after.white.east / before.white.east < 1.05
  expect 0.8 < after.flicker.east / before.flicker.east < 1.25
}

test "a record that's tiny or perfectly smooth isn't taken to be exact" {
  expect daily_variance([]) == usual_variance and daily_variance([still(5)]) == usual_variance
  expect daily_variance([still(500)]) == mm(0.25, 0.25, 0.25)
  expect measure([still(500)]).flicker.east > 0.0
}

test "only a noisy spell's errors are scaled, and those of the months beside it" {
  record = noisy(still(2_400), 4)
  usual = measure([record])
  expect error_scales([record], usual).all(scale => scale == 1.0)

  spell = noisy(still(2_400), 5, white: 10.0, flicker: 8.0)[600..840]
  scales = error_scales([record[..600] + spell + record[840..]], usual)
  expect scales[600..840].all(scale => 8.0 < scale < 14.0)
  expect (scales[..480] + scales[960..]).all(scale => scale == 1.0)
}
