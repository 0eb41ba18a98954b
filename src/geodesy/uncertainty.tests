import ./series
import ./synthetic { exact, mm, noisy, start, true_rate, truth }

fn patchy() -> List<Segment> {
  series.split(exact(900).filter(it => it.day % 7 < 2 and not (300 < it.day - start < 380)), [
    start + 500,
  ])
}

test "the weights give the fitted values" {
  segments = patchy().map(it => noisy(it, 1)
    .map(sample => series.Sample { ..sample, position: mm(sample.position.east - 2.6e9) }))
  fit = trajectory.fit(segments)
  errors = Propagation(segments, fit, Noise { white: mm(1.0), flicker: mm(1.0) })
  positions = segments.flat_map(it => it).map(it => it.position.east) + List.filled(term_count, 0.0)
  for i in 0..term_count {
    expect (math.dot(errors.curve[i], positions) - fit.curve[i].east).abs() < 1e-6
  }

  for k in 0..2 {
    expect (math.dot(errors.level_weights(k), positions) - fit.levels[k].east).abs() < 1e-6
  }
}

test "the two passes give what the whole covariance matrix would" {
  var segments = patchy()
  segments[0] = noisy(segments[0], 1, white: each(0.0, 20.0), flicker: 0.0)
  days = segments.flat_map(it => it).map(it => it.day)
  usual = Noise { white: mm(2.0, 2.0, 18.0), flicker: mm(3.0, 3.0, 27.0) }
  errors = Propagation(segments, trajectory.fit(segments), usual)
  weights = errors.level_weights(1)
  scaled = List.filled_by(days.size, i => weights[i] * errors.scales[i])
  var expected = 0.0
  for i, a in days {
    expected += 2.0 * scaled[i] * scaled[i]
    for j, b in days {
      for memory in memories {
        expected += 3.0 * scaled[i] * scaled[j] * (-F64((a - b).abs()) / memory).exp()
      }
    }
  }

  for weight in weights[days.size..] { expected += 5.0 * weight * weight }
  expect (errors.spread(weights).variance.east / expected - 1.0).abs() < 1e-9
}

fn root_mean_square(values: [F64]) -> F64 { (math.dot(values, values) / F64(values.size)).sqrt() }

// An error divided by its stated uncertainty should be about 1.
test "stated uncertainties match the real errors of many noisy records" {
  var rates = List<F64>(), inside = List<F64>(), ahead = List<F64>()
  for seed in 0..200 {
    segments = series.split(noisy(exact(1_200), seed), [start + 700])
    fit = trajectory.fit(segments)
    errors = Propagation(segments, fit, noise.measure(fit.flatten(segments)))
    (curve, level) = (errors.curve_spreads(), errors.spread(errors.level_weights(1)))
    rates.push((fit.curve[0].east - true_rate.east) / curve[0].variance.east.sqrt())
    for day in [start + 900, start + 5_000] {
      terms = trajectory.terms_at(day)
      miss = fit.levels[1].plus(trajectory.combine(fit.curve, terms)).minus(truth(day))
      edit scores = if day == start + 900 { inside } else { ahead }
      scores.push(miss.height / variance_at(level, curve, terms).height.sqrt())
    }
  }

  for scores in [rates, inside, ahead] { expect 0.75 < root_mean_square(scores) < 1.25 }
}
