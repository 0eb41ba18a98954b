import ./fixtures { antenna, creeping, model_of, quake }
import ./synthetic { crept, exact, is_near, mm, noisy, shifted, start, true_rate, truth }

test "an earthquake moves the ground, and a new antenna only what's measured" {
  (lift, slip) = (mm(0.0, 0.0, 40.0), mm(-90.0, 30.0))
  found = model_of(shifted(shifted(exact(1_500), lift, 400), slip, 900), [antenna(400), quake(900)])
  for (offset, ground, equipment) in [
    (399, enu.zero, enu.zero),
    (401, enu.zero, lift),
    (899, enu.zero, lift),
    (901, slip, lift),
    (3_000, slip, lift),
  ] {
    at = locate(found, start + offset)
    expect is_near(at.ground, truth(start + offset).plus(ground), 0.02)
    expect is_near(at.measured, at.ground.plus(equipment), 0.02)
  }

  expect locate(found, start + 901).warnings.is_empty()
  expect locate(found, start + 900).warnings == [:during_step]
  expect locate(found, start + 900).ground_sigma.east >= 89.9
  expect locate(found, start + 400).ground_sigma.height < 1.0
}

type Offset = Int where 0 <= it < 1_200

test "the size of an antenna's step never shows in the ground's position" (
  at: Offset,
  quake_at: Offset,
  size: i16,
  day: Offset,
) {
  (samples, marks) = (noisy(exact(1_200), 1), [antenna(at), quake(quake_at)])
  step = mm(F64(size), 0.0, F64(size))
  moved = model_of(shifted(samples, step, at), marks)

  // The ground is tied to the record's first antenna, which is the new one if no day comes before
  // it.
  datum = if moved.first_day > start + at { step } else { enu.zero }
  expected = locate(model_of(samples, marks), start + day).ground.plus(datum)
  expect is_near(locate(moved, start + day).ground, expected, 1e-3)
}

test "a step that may or may not be the ground's is left out, and widens its uncertainty" {
  samples = shifted(exact(1_200), mm(50.0), 600).filter(it => not (590 < it.day - start < 610))
  choices: List<List<steps.Mark>> = [[antenna(595), quake(600)], []]
  for marks in choices {
    found = model_of(samples, marks)
    at = locate(found, start + 700)
    expect is_near(at.ground, truth(start + 700), 0.02) and at.warnings == [:after_doubtful_step]
    expect at.ground_sigma.east > 49.9 and at.measured_sigma.east < 1.0
    expect locate(found, start + 500).ground_sigma.east < 1.0
  }
}

test "a handover in an outage moves only what's measured, from the first day used, with no doubt" {
  samples = shifted(shifted(exact(1_200), mm(50.0), 600), mm(400.0), 610, 611)
    .filter(it => not (590 < it.day - start < 610))
  found = model_of(samples, handovers: [610])
  expect found.steps.map(it => (it.day - start, it.cause)) == [(611, :handover)]
  for day in start + 585..start + 615 {
    at = locate(found, day)
    expect is_near(at.ground, truth(day), 0.02) and at.warnings.is_empty()
    expect is_near(
      at.measured,
      at.ground.plus(mm(if day < start + 611 { 0.0 } else { 50.0 })),
      0.02,
    )
    expect at.ground_sigma.east < 1.0 and at.measured_sigma.east < 1.0
  }
}

test "a short record isn't extrapolated, and its uncertainty covers the motion" {
  found = model_of(noisy(exact(400), 2))
  (last, later) = (locate(found, start + 399), locate(found, start + 1_200))
  expect later.ground == last.ground and later.warnings == [:no_rate, :outside_record]
  expect is_near(last.ground, truth(start + 399), 3.0 * last.ground_sigma.height)
  expect is_near(later.ground, truth(start + 1_200), later.ground_sigma.east)
  expect locate(found, start - 900).ground == locate(found, start).ground
}

test "an event beyond the record is warned of, on its far side" {
  found = model_of(exact(1_000), [antenna(-10), quake(1_010)])
  expect locate(found, start + 1_009).warnings == [:outside_record]
  expect locate(found, start + 1_010).warnings == [:outside_record, :unmeasured_earthquake]
  expect locate(found, start - 9).warnings == [:outside_record]
  expect locate(found, start - 11).warnings == [:outside_record, :unmeasured_equipment_change]
}

test "records of any length give the ground within two sigmas about 19 times in 20" {
  for length in [1, 10, 60, 400, 1_100] {
    covered = List.filled_by(200, seed => {
      samples = shifted(shifted(noisy(exact(length), seed), mm(9.0), 300), mm(70.0), 800)
      day = start + length - 1
      at = locate(model_of(samples, [antenna(300), quake(800)]), day)
      (at.ground.east - truth(day).east - if length > 800 { 70.0 } else { 0.0 }).abs()
        <= 2.0 * at.ground_sigma.east
    })

    expect covered.count(it => it) >= 180
  }
}

fn is_covered(estimate: Enu, sigma: Enu, real: Enu) -> [Bool; 3] {
  [
    (estimate.east - real.east).abs() <= 2.0 * sigma.east,
    (estimate.north - real.north).abs() <= 2.0 * sigma.north,
    (estimate.height - real.height).abs() <= 2.0 * sigma.height,
  ]
}

// Each record has a new antenna in the middle of its outage.
test "both positions are as well covered on every axis, in an outage and far outside the record" {
  lift = mm(9.0, -6.0, 40.0)
  (outage_from, outage_until) = each((3, 1_097), (60, 1_000), (480, 620))
  var covered = List.filled(5, [0; 6])
  for seed in 0..100 {
    samples = shifted(noisy(exact(1_100), seed), lift, 550)
      .filter(it => not (outage_from <= it.day - start < outage_until))
    found = model_of(samples, [antenna(550)])
    for d, offset in [-2_000, 500, 600, 1_099, 4_000] {
      (at, real) = (locate(found, start + offset), truth(start + offset))
      ground = is_covered(at.ground, at.ground_sigma, real)
      measured = is_covered(
        at.measured,
        at.measured_sigma,
        if offset > 550 { real.plus(lift) } else { real },
      )
      for i, is_inside in ground[..] + measured[..] {
        if is_inside { covered[d][i] += 1 }
      }
    }
  }

  // 85 is nearly five standard deviations under 95.
  for counts in covered { expect counts.all(count => count >= 85) }
}

test "an antenna that failed for months before it was changed widens the uncertainty" {
  samples = noisy(exact(1_826), 1)
  failing = noisy(samples[750..900], 2, white: 30.0, flicker: 24.0)
  found = model_of(samples[..750] + failing + samples[900..], [antenna(900)])
  at = locate(found, start + 1_800)
  expect at.ground.minus(truth(start + 1_800)).is_within(at.ground_sigma.times(3.0))
}

test "wherever a record is noisier, and by however much, its position and rate are as well covered" {
  (from, until) = each((0, 365), (200, 260), (450, 600), (1_080, 1_200))
  times = each(4.0, 40.0)
  var covered = [0; 9]
  for seed in 0..60 {
    samples = noisy(exact(1_200), seed)
    spell = noisy(samples[from..until], seed + 100, white: times, flicker: 0.8 * times)
    found = model_of(samples[..from] + spell + samples[until..], [antenna(600)])
    (early, late) = (locate(found, start + 100), locate(found, start + 1_199))
    rate = found.rate else panic("the record is long enough")
    checks = is_covered(early.ground, early.ground_sigma, truth(start + 100))[..]
      + is_covered(late.measured, late.measured_sigma, truth(start + 1_199))[..]
      + is_covered(rate.value, rate.sigma, true_rate)[..]
    for i, is_inside in checks {
      if is_inside { covered[i] += 1 }
    }
  }

  // 50 is four standard deviations under 57.
  expect covered.all(count => count >= 50)
}

type AnyDay = Int where -719_528 <= it <= 2_932_896

test "every date has a finite position and uncertainty" (day: AnyDay) {
  for length in [1, 2, 1_000] {
    at = locate(model_of(exact(length), [quake(500)]), day)
    for value in [at.ground, at.measured, at.ground_sigma, at.measured_sigma] {
      expect is_near(value, enu.zero, 1e10)
    }

    expect at.ground_sigma.east > 0.0
  }
}

const creep_size = Enu { east: 100.0, north: -60.0, height: 20.0 }

// An earthquake on day 1,000 moves it 500 mm east, and it then creeps.
fn quaked_and_crept(take samples: List<series.Sample>) -> List<series.Sample> {
  crept(shifted(samples, mm(500.0), 1_000), creep_size, 30.0, 1_000)
}

test "creep moves both positions, through a new antenna, a handover and an outage, and beyond" {
  real = quaked_and_crept(exact(4_000))
  samples = shifted(shifted(real[..2_000], mm(40.0), 1_060), mm(7.0), 1_100)
    .filter(it => not (1_200 < it.day - start < 1_500))
  found = model_of(samples, [creeping(1_000), antenna(1_060)], [1_100])
  for (offset, bias) in [(999, 0.0), (1_001, 0.0), (1_061, 40.0), (1_300, 47.0), (3_999, 47.0)] {
    at = locate(found, start + offset)
    expect is_near(at.ground, real[offset].position, 0.02)
    expect is_near(at.measured, at.ground.plus(mm(bias)), 0.02)
    expect at.warnings == if offset < 2_000 { [] } else { [:outside_record] }
  }
}

test "a record that begins after the earthquake follows its creep back to that day, and no further" {
  found = model_of(quaked_and_crept(exact(4_000))[1_009..], [creeping(1_000)])
  for offset in [0, 999, 1_000, 1_001, 1_008] {
    expected = crept(shifted(exact(1_009), mm(500.0), 0), creep_size, 30.0, 1_000)[offset].position
    expect is_near(locate(found, start + offset).ground, expected, 0.02)
  }
}

test "a creeping station with no rate is held at each end, and its uncertainty covers the creep" {
  real = quaked_and_crept(exact(2_000))
  found = model_of(real[1_020..1_120], [creeping(1_000)])
  for (offset, end) in [(1_001, 1_020), (1_200, 1_119), (1_999, 1_119)] {
    at = locate(found, start + offset)
    expect at.ground == locate(found, start + end).ground
    expect at.warnings == [:no_rate, :outside_record]
    expect at.ground.minus(real[offset].position).is_within(at.ground_sigma.times(2.0))
  }
}

type AfterQuake = Int where 990 <= it < 1_400

test "the size of an antenna's step never shows in the creep or the ground" (
  at: AfterQuake,
  size: (i16, i32),
  is_creeping: Bool,
) {
  plain = noisy(exact(1_400), 1)
  (samples, marks) =
    (if is_creeping { quaked_and_crept(plain) } else { plain }, [creeping(1_000), antenna(at)])
  expected = model_of(samples, marks)
  moved = model_of(shifted(samples, mm(F64(size.0), 0.0, F64(size.1)), at), marks)
  expect is_near(moved.creeps[0].size, expected.creeps[0].size, 1e-3)
  for offset in [999, 1_001, 1_399, 3_000] {
    expect is_near(
      locate(moved, start + offset).ground,
      locate(expected, start + offset).ground,
      1e-3,
    )
  }
}

type Tens = Int where 0 <= it < 16
type Nudge = Int where 0 <= it <= 1

// Days are multiples of ten, or one more, so that there are often just 29 or 30 between.
test "a creep is fitted if it has 30 days of its own, and is otherwise warned of until the next" (
  drawn: [(Tens, Nudge, Bool); 4],
  missing: Tens,
) {
  marks = drawn.map(((tens, nudge, is_marked)) => {
    steps.Mark { ..quake(10 * tens + nudge - 20), has_creep: is_marked }
  })

  samples = exact(111).filter(it => it.day != start + 10 * missing)
  found = model_of(samples, marks)
  var fitted = List<Day>(), is_warned = false
  for day in start - 30..start + 150 {
    if marks.any(it => it.has_creep and it.day == day) {
      var own_days = 0
      for later in day + 1..start + 150 {
        if marks.any(it => it.has_creep and it.day == later) { break }
        if samples.any(it => it.day == later) { own_days += 1 }
      }

      is_warned = own_days < 30
      if not is_warned { fitted.push(day) }
    }

    expect locate(found, day).warnings.has(:unmeasured_creep) == is_warned
  }

  expect found.creeps.map(it => it.day) == fitted
}

// An error divided by its stated uncertainty should be about 1.
test "after a month of creep or years of it, errors on every axis are near their sigmas" {
  set_time_limit(120s)
  length = each(1_031, 1_800)
  real = quaked_and_crept(exact(2_827))
  var squares = List.filled(5, enu.zero)
  for seed in 0..200 {
    found = model_of(quaked_and_crept(noisy(exact(length), seed)), [creeping(1_000)])
    rate = found.rate else panic("the record is long enough")

    // Noise alone makes a jump in a few records, so this may not be the first step.
    step = found.steps.first_where(it => it.cause is :earthquake) else panic("it has one")
    (last, ahead) = (locate(found, start + length - 1), locate(found, start + 2_826))
    for i, (miss, sigma) in [
      (rate.value.minus(true_rate), rate.sigma),
      (step.size.minus(mm(500.0)), step.sigma),
      (
        found.creeps[0].size.minus(creep_size),
        found.creep_spreads[0].variance.each(it => it.sqrt()),
      ),
      (last.ground.minus(real[length - 1].position), last.ground_sigma),
      (ahead.ground.minus(real[2_826].position), ahead.ground_sigma),
    ] {
      squares[i] = squares[i].plus(miss.pair(sigma, (a, b) => (a / b).powi(2) / 200.0))
    }
  }

  for mean in squares {
    expect is_near(mean.each(it => it.sqrt()), mm(1.0, 1.0, 1.0), 0.25)
  }
}

test "creep that a month leaves open is still covered years ahead" {
  set_time_limit(120s)
  (size, pace) = each((creep_size, 300.0), (creep_size, 1_000.0), (creep_size.times(0.1), 30.0))
  real = crept(exact(2_827), size, pace, 1_000)[2_826]
  var covered = [0; 3]
  for seed in 0..60 {
    at = locate(
      model_of(crept(noisy(exact(1_031), seed), size, pace, 1_000), [creeping(1_000)]),
      real.day,
    )
    for i, is_inside in is_covered(at.ground, at.ground_sigma, real.position) {
      if is_inside { covered[i] += 1 }
    }
  }

  // 50 is four standard deviations under 57.
  expect covered.all(count => count >= 50)
}

// Six years come before the earthquake, and 30 days after it.
test "with daily noise alone too, a month of creep leaves an error near its sigma five years on" {
  set_time_limit(120s)
  real = crept(shifted(exact(4_018), mm(500.0), 2_191), mm(100.0), 30.0, 2_191)
  scores = List.filled_by(100, seed => {
    at = locate(
      model_of(noisy(real[..2_222], seed, flicker: 0.0), [creeping(2_191)]),
      start + 4_017,
    )
    (at.ground.east - real[4_017].position.east) / at.ground_sigma.east
  })

  expect 0.75 < (scores.sum(it => it * it) / 100.0).sqrt() < 1.25
}
