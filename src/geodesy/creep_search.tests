import ./series { Sample }
import ./synthetic { crept, exact, is_near, mm, noisy, shifted, start, true_rate }

fn fit_of(samples: [Sample], offsets: [Int], other_cuts: [Int] = []) -> Fit {
  days = offsets.map(at => start + at)
  trajectory.fit(series.split(samples, days + other_cuts.map(at => start + at)), days)
}

test "creep of any pace is recovered from an exact record, with the step and the rate" {
  (size, pace) = (mm(100.0, -250.0, 30.0), each(1.0, 1.7, 30.0, 640.0, 1_000.0))
  found = fit_of(crept(shifted(exact(3_000), mm(500.0), 1_200), size, pace, 1_200), [1_200])
  expect is_near(found.creeps[0].size, size, 0.1)
    and (found.creeps[0].pace / pace - 1.0).abs() < 0.002
  expect is_near(found.curve[0], true_rate, 0.01)
  expect is_near(found.levels[1].minus(found.levels[0]), mm(500.0), 0.1)
}

test "a pace stays from 1 to 1,000 days" {
  for (real, nearest) in [(0.1, 1.0), (5_000.0, 1_000.0)] {
    expect fit_of(crept(exact(2_000), mm(100.0), real, 1_000), [1_000]).creeps[0].pace == nearest
  }
}

type Pace = Int where 1 <= it <= 1_000
type Later = Int where 31 <= it <= 600

// Each creep is its size east and north, and its pace.
fn fits_both(first: (Int, Int, Int), second: (Int, Int, Int), later: Int) -> Bool {
  var samples = crept(exact(1_800), mm(F64(first.0), F64(first.1)), F64(first.2), 600)
  samples = crept(samples, mm(F64(second.0), F64(second.1)), F64(second.2), 600 + later)
  found = fit_of(samples, [600, 600 + later])
  flat = found.flatten(series.split(samples, [start + 600, start + 600 + later]))
  every k, segment in flat {
    segment.all(it => is_near(it.position, found.levels[k], 0.2))
  }
}

test "two creeps are told apart, whatever their paces" (
  first: (i8, i8, Pace),
  second: (i8, i8, Pace),
  later: Later,
) {
  expect fits_both((first.0, first.1, first.2), (second.0, second.1, second.2), later)
}

test "of two creeps a month or two apart, neither is fitted to the other's motion" {
  expect fits_both((0, -7, 3), (-40, 0, 210), 31)
  expect fits_both((-435, -426, 3), (-336, -923, 529), 60)
  expect fits_both((0, 9, 299), (11, 15, 476), 31)
}

// Takes off creep of this pace and the best size, found without the search.
fn misfit_at(segments: [Segment], day: Day, pace: F64) -> F64 {
  shape = segments.map(segment => segment.map(it => {
    Sample {
      day: it.day,
      position: mm(1.0, 1.0, 1.0).times((F64(max(it.day - day, 0)) / pace).log1p()),
    }
  }))

  (left, along) = (residuals_of(segments), residuals_of(shape)[0])
  left.sum(it => {
    squares = math.dot(it, it) - math.dot(it, along).powi(2) / math.dot(along, along)
    F64(it.size) * (squares / F64(it.size) + 0.25).ln()
  })
}

// For each axis.
fn residuals_of(segments: [Segment]) -> List<List<F64>> {
  steady = trajectory.fit(segments)
  flat = steady.flatten(segments)
  List.filled_by(3, axis => {
    List
      .filled_by(
        flat.size,
        k => flat[k].map(it => it.position.minus(steady.levels[k]).axes()[axis]),
      )
      .flat_map(it => it)
  })
}

test "no other pace fits a noisy record better" (seed: u8, east: i8, height: i8, pace: Pace) {
  samples = crept(noisy(exact(1_200), seed), mm(F64(east) / 4.0, 0.0, F64(height)), F64(pace), 800)
  segments = series.split(samples, [start + 800])
  best = misfit_at(segments, start + 800, fit_of(samples, [800]).creeps[0].pace)
  for tenths in 0..=30 {
    expect best <= misfit_at(segments, start + 800, F64(10).pow(F64(tenths) / 10.0)) + 0.1
  }
}

test "a noisy height doesn't spoil the pace that the east gives" {
  samples = crept(exact(1_200), mm(20.0, 0.0, 20.0), 30.0, 800)
  rough = noisy(samples, 1, white: 30.0, flicker: 0.0)
  mixed = List.filled_by(1_200, i => {
    Sample {
      ..samples[i],
      position: Enu { ..samples[i].position, height: rough[i].position.height },
    }
  })

  expect (fit_of(mixed, [800]).creeps[0].pace - 30.0).abs() < 0.1
}

test "creep that the record says nothing of is zero" {
  expect fit_of(exact(each(0, 1, 100)), [100]).creeps[0].size == enu.zero
}
