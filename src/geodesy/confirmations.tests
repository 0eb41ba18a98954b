import ./locate { locate }
import ./network { Solved }
import ./station_record { Record }
import ./fixtures { antenna, covering, creeping, model_with, quake, record }
import ./synthetic { crept, exact, is_near, mm, noisy, shifted, slid, start, truth }
import ./enu

type Offset = Int where 0 <= it < 1_200

test "with every day confirmed, an antenna's step or a handover's still never moves the ground" (
  at: Offset,
  slide_at: Offset,
  size: i16,
  is_handover: Bool,
) {
  samples = shifted(noisy(exact(1_200), 1), mm(0.0, 300.0), slide_at)
  plain = if is_handover { record(samples, [], [at]) } else { record(samples, [antenna(at)]) }
  step = mm(F64(size), 0.0, F64(size))
  moved = model_with([covering(0, 1_199)], Record { ..plain, samples: shifted(samples, step, at) })
  expected = model_with([covering(0, 1_199)], plain)

  // The ground is tied to the record's first day.
  datum = if moved.first_day >= start + at { step } else { enu.zero }
  for day in [start, start + at, start + 1_199] {
    expect is_near(locate(moved, day).ground, locate(expected, day).ground.plus(datum), 1e-3)
  }
}

test "a confirmed step's sigma is an earthquake's" {
  samples = shifted(noisy(exact(1_200), 1), mm(300.0), 600).filter(it => it.day != start + 600)
  confirmed = locate(model_with([covering(601, 601)], record(samples)), start + 1_199)
  shaken = locate(model_with([], record(samples, [quake(600)])), start + 1_199)
  expect confirmed == shaken
}

type Tens = Int where 0 <= it < 110

// Four stations share a wobble. The first has all of these, often on the same day.
test "whatever is confirmed, nothing fitted changes, and the ground gains each covered jump once" (
  jumps: [(Tens, i8); 3],
  events: [Tens; 3],
  periods: [(Tens, Tens); 3],
) {
  var samples = crept(noisy(exact(1_100), 0), mm(30.0), 30.0, 10 * events[0])
  for (at, size) in jumps { samples = shifted(samples, mm(F64(size)), 10 * at) }
  first = record(samples, [creeping(10 * events[0]), antenna(10 * events[1])], [10 * events[2]])
  others = List.filled_by(3, s => Record { ..record(noisy(exact(1_100), s + 1)), code: "S{s}" })
  confirmed = periods.map(((a, b)) => covering(10 * min(a, b), 10 * max(a, b)))
  before = network.solve([first] + others)
  after = network.solve([Record { ..first, confirmed }] + others)
  expect after[1..] == before[1..]
  expect Solved { ..after[0], model: none } == Solved { ..before[0], model: none }

  (some(was), some(now)) = (before[0].model, after[0].model) else panic("it has a usable day")
  expect now.rate == was.rate and now.used == was.used and now.steps.size == was.steps.size
  var gained = enu.zero, is_doubted = false
  for day in start - 5..start + 1_105 {
    is_confirmed = confirmed.any(it => it.from <= day <= it.through)
    for k, step in was.steps {
      if is_confirmed and step.cause is :equipment | :handover and step.before < day <= step.after {
        is_doubted = true
      }

      if step.day != day { continue }
      if step.cause is :unexplained and is_confirmed {
        gained = gained.plus(step.size)
      } else {
        expect Step { ..now.steps[k], doubted_from: none } == step
      }
    }

    (at, plain) = (locate(now, day), locate(was, day))
    expect at.measured == plain.measured and at.measured_sigma == plain.measured_sigma
    expect is_near(at.ground, plain.ground.plus(gained), 1e-5)
    expect at.warnings.all(
      it => plain.warnings.has(it) or (is_doubted and it is :after_doubtful_step)
    )
    expect at.warnings.has(:after_doubtful_step) or not is_doubted
    expect plain.warnings.all(it => it is :after_doubtful_step or at.warnings.has(it))
  }
}

// An error divided by its stated uncertainty should be about 1.
test "after a confirmed jump or a slow slide, the ground's errors are near their sigmas" {
  set_time_limit(120s)
  days = each(1, 60)
  var squares = enu.zero
  for seed in 0..100 {
    samples = slid(noisy(exact(2_400), seed), mm(60.0), 1_199, days)
    at = locate(model_with([covering(1_190, 1_275)], record(samples)), start + 2_399)
    miss = at.ground.minus(truth(start + 2_399).plus(mm(60.0)))
    squares = squares.plus(miss.pair(at.ground_sigma, (a, b) => (a / b).powi(2) / 100.0))
  }

  expect is_near(squares.each(it => it.sqrt()), mm(1.0, 1.0, 1.0), 0.25)
}

type Beside = Int where -8 <= it <= 8
type Outage = Int where 0 <= it <= 6

// The slide is on day 600, and an outage may lie around it.
test "from a confirmed slide's day on, the ground is true or warns, and its sigma covers its error" (
  beside: Beside,
  is_handover: Bool,
  outage: (Outage, Outage),
) {
  real = shifted(exact(1_200), mm(300.0), 600)
  samples = shifted(noisy(real, 1), mm(0.0, 40.0), 600 + beside)
    .filter(it => not (600 - outage.0 <= it.day - start < 600 + outage.1))
  plain = if is_handover {
    record(samples, [], [600 + beside])
  } else {
    record(samples, [antenna(600 + beside)])
  }

  found = model_with([covering(600, 600 + outage.1)], plain)
  for offset in 600..1_200 {
    at = locate(found, start + offset)
    miss = (at.ground.east - real[offset].position.east).abs()
    expect miss < 5.0 or (not at.warnings.is_empty() and miss < 2.0 * at.ground_sigma.east)
  }
}

test "a step holds the days after its last used one, through the next, and is doubted from the first" {
  step = steps.between([antenna(15)], [], start + 10, start + 20, enu.zero, enu.zero)
  expect apply([covering(0, 10), covering(21, 30)], step).doubted_from is none
  expect apply([covering(0, 11), covering(21, 30)], step).doubted_from == start + 11
  expect apply([covering(0, 10), covering(20, 30)], step).doubted_from == start + 20
  expect apply([covering(17, 30), covering(13, 13)], step).doubted_from == start + 13
}
