import ./series
import ./synthetic { crept, exact, mm, noisy, start, true_rate, truth }

fn patchy() -> List<Segment> {
  series.split(exact(900).filter(it => it.day % 7 < 2 and not (300 < it.day - start < 380)), [
    start + 500,
  ])
}

test "the weights give the fitted values" {
  segments = patchy().map(it => noisy(it, 1)
    .map(sample => series.Sample { ..sample, position: mm(sample.position.east - 2.6e9) }))
  fit = trajectory.fit(segments)
  errors = Propagation(segments, fit, Noise { white: mm(1.0), flicker: mm(1.0) })
  positions = segments.flat_map(it => it).map(it => it.position.east) + List.filled(term_count, 0.0)
  for i in 0..term_count {
    expect (math.dot(errors.curve[i], positions) - fit.curve[i].east).abs() < 1e-6
  }

  for k in 0..2 {
    expect (math.dot(errors.level_weights(k), positions) - fit.levels[k].east).abs() < 1e-6
  }
}

test "the two passes give what the whole covariance matrix would" {
  var segments = patchy()
  segments[0] = noisy(segments[0], 1, white: each(0.0, 20.0), flicker: 0.0)
  days = segments.flat_map(it => it).map(it => it.day)
  usual = Noise { white: mm(2.0, 2.0, 18.0), flicker: mm(3.0, 3.0, 27.0) }
  errors = Propagation(segments, trajectory.fit(segments), usual)
  weights = errors.level_weights(1)
  scaled = List.filled_by(days.size, i => weights[i] * errors.scales[i])
  var expected = 0.0
  for i, a in days {
    expected += 2.0 * scaled[i] * scaled[i]
    for j, b in days {
      for memory in memories {
        expected += 3.0 * scaled[i] * scaled[j] * (-F64((a - b).abs()) / memory).exp()
      }
    }
  }

  for weight in weights[days.size..] { expected += 5.0 * weight * weight }
  expect (errors.spread(weights).variance.east / expected - 1.0).abs() < 1e-9
}

fn root_mean_square(values: [F64]) -> F64 { (math.dot(values, values) / F64(values.size)).sqrt() }

// An error divided by its stated uncertainty should be about 1.
test "stated uncertainties match the real errors of many noisy records" {
  var rates = List<F64>(), inside = List<F64>(), ahead = List<F64>()
  for seed in 0..200 {
    segments = series.split(noisy(exact(1_200), seed), [start + 700])
    fit = trajectory.fit(segments)
    errors = Propagation(segments, fit, noise.measure(fit.flatten(segments)))
    (curve, level) = (errors.curve_spreads(), errors.spread(errors.level_weights(1)))
    rates.push((fit.curve[0].east - true_rate.east) / curve[0].variance.east.sqrt())
    for day in [start + 900, start + 5_000] {
      terms = trajectory.terms_at(day)
      miss = fit.levels[1].plus(trajectory.combine(fit.curve, terms)).minus(truth(day))
      edit scores = if day == start + 900 { inside } else { ahead }
      scores.push(miss.height / variance_at(level, curve, terms).height.sqrt())
    }
  }

  for scores in [rates, inside, ahead] { expect 0.75 < root_mean_square(scores) < 1.25 }
}

fn two_creeps() -> List<Segment> {
  once = crept(exact(700), mm(60.0, -40.0, 20.0), 20.0, 300)
  series.split(crept(once, mm(-30.0, 0.0, 50.0), 8.0, 500).filter(it => it.day % 5 == 0), [
    start + 300,
    start + 400,
    start + 500,
  ])
}

const two_days: List<series.Day> = [start + 300, start + 500]

// The rate, a step, both sizes, and positions inside and beyond the record.
fn values_of(fit: Fit) -> List<Enu> {
  [fit.curve[0], fit.levels[1].minus(fit.levels[0]), fit.creeps[0].size, fit.creeps[1].size]
    + [start + 505, start + 2_000].map(day => {
      creep.add(
        fit.levels[3].plus(trajectory.combine(fit.curve, trajectory.terms_at(day))),
        fit.creeps,
        day,
      )
    })
}

// Moving one position at a time, and searching again, shows what each is worth to each value.
test "with creep, variances are what refitting for each day's error gives" {
  segments = two_creeps()
  (fit, flicker) = (trajectory.fit(segments, two_days), each(0.0, 1.0))
  days = segments.flat_map(it => it).map(it => it.day)
  var expected = List.filled(6, enu.zero)
  for axis, variance in [1.0, 2.0, 9.0] {
    nudge = enu.by_axis(other => if other == axis { 1.0 } else { 0.0 })
    effects = days.map(day => {
      [up, down] = [nudge, nudge.times(-1.0)].map(size => {
        moved = segments.map(it => synthetic.shifted(it, size, day - start, day - start + 1))
        values_of(trajectory.fit(moved, two_days))
      }) else panic("there are two")

      List.filled_by(6, v => up[v].minus(down[v]).times(0.5))
    })

    for i, a in days {
      for j, b in days {
        shared_part = flicker * memories.sum(memory => (-F64((a - b).abs()) / memory).exp())
        covariance = variance * (shared_part + if i == j { 1.0 } else { 0.0 })
        for v, edit total in expected {
          total = total.plus(effects[i][v].pair(effects[j][v], (x, y) => x * y * covariance))
        }
      }
    }
  }

  usual = Noise { white: mm(1.0, 2.0, 9.0), flicker: mm(1.0, 2.0, 9.0).times(flicker) }
  errors = Propagation(segments, fit, usual)
  (curve, creeps) = (errors.curve_spreads(), errors.creep_spreads())
  step = errors.spread(design.add(errors.level_weights(1), errors.level_weights(0), -1.0))
  level = errors.spread(errors.level_weights(3))
  stated = [curve[0].variance, step.variance, creeps[0].variance, creeps[1].variance]
    + [start + 505, start + 2_000].map(day => {
      terms = trajectory.terms_at(day)
      variance_at(level, curve, terms)
        .plus(creep_variance_at(level, creeps, terms, creep.terms_at(fit.creeps, day)))
    })

  for v, variance in stated {
    expect synthetic.is_near(variance.pair(expected[v], (a, b) => a / b), mm(1.0, 1.0, 1.0), 0.05)
  }
}

// The numbers were worked out apart from this program.
test "creep inflates the rate's variance by the errors of its size and pace together" {
  for (missed, expected) in [(9, 20.3), (30, 29.1), (120, 79.4)] {
    segments = [copy crept(exact(1_827), mm(0.0, 1_000.0), 30.0, 0)[missed..]]
    usual = Noise { white: mm(1.0, 1.0, 1.0), flicker: enu.zero }
    errors = Propagation(segments, trajectory.fit(segments, [start]), usual)
    expect (errors.creep_inflation() - expected).abs() < 0.1
  }
}
