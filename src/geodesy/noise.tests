import ./synthetic { mm, noisy, shifted, still }

test "white noise and flicker are told apart" {
  white = measure([noisy(still(4_000), 1, white: 2.0, flicker: 0.0)])
  expect 3.6 < white.white.east < 4.4 and 32.0 < white.white.height < 40.0
  expect white.flicker.east < 0.15

  // Flicker that's driven by shocks of variance 4 has an Allan variance of 4 × 2 ln 2 / π = 1.77.
  // One record's measure scatters by 13%, so this takes the mean of many.
  mixed = enu.mean(
    List.filled_by(
      20,
      seed => measure([noisy(still(4_000), seed, white: 2.0, flicker: 2.0)]).flicker,
    )
  )
  expect 1.6 < mixed.east < 1.95 and 1.6 < mixed.north < 1.95
}

test "a step and a blunder hardly change the measure" {
  record = noisy(still(2_000), 3)
  spoiled = shifted(shifted(record, mm(500.0), 700), mm(1e6), 90, 91)
  (before, after) = (measure([record]), measure([spoiled]))
  expect 0.95 < after.white.east / before.white.east < 1.05
  expect 0.8 < after.flicker.east / before.flicker.east < 1.25
}

test "a record that's tiny or perfectly smooth isn't taken to be exact" {
  expect daily_variance([]) == usual_variance and daily_variance([still(5)]) == usual_variance
  expect daily_variance([still(500)]) == mm(0.25, 0.25, 0.25)
  expect measure([still(500)]).flicker.east > 0.0
}
