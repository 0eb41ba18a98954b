import ./series
import ./synthetic { exact, is_near, mm, shifted, start, true_rate, truth }

test "the rate, the seasons and a step are recovered from an exact record" {
  step = mm(7.0, -3.0, 40.0)
  found = fit(series.split(shifted(exact(1_100), step, 400), [start + 400]))
  expect is_near(found.curve[0], true_rate, 0.002)
  expect is_near(found.levels[1].minus(found.levels[0]), step, 0.002)
  for day in [start - 3_000, start + 17, start + 399] {
    expect is_near(found.levels[0].plus(combine(found.curve, terms_at(day))), truth(day), 0.02)
  }
}

type Offset = Int where 0 <= it < 2_000

// This is what defines the least-squares answer, whichever way it's found.
test "no level or term could be changed to fit better" (
  rows: List<(Offset, i8)>,
  cuts: List<Offset>,
) {
  by_day = Map.of(rows, ((offset, east)) => (start + offset, F64(east)))
  samples = by_day.map((day, east) => Sample { day, position: mm(east) }).sorted_by(it => it.day)
  segments = series.split(samples, cuts.map(offset => start + offset))
  found = fit(segments)
  var slopes = List.filled_by(term_count, i => -pull[i] * found.curve[i].east)
  for k, segment in found.flatten(segments) {
    var total = 0.0
    for sample in segment {
      residual = sample.position.east - found.levels[k].east
      total += residual
      for i in 0..term_count { slopes[i] += residual * terms_at(sample.day)[i] }
    }

    expect total.abs() < 1e-6
  }

  expect slopes.all(slope => slope.abs() < 1e-5)
}

test "a record of one day gives that day's position" {
  found = fit([exact(1)])
  expect found.levels == [truth(start)] and found.curve.all(it => it == enu.zero)
}

test "the rate is tangled with the seasons in one year, and not in three" {
  expect fit([exact(365)]).rate_inflation() > 4.0
  expect fit([exact(1_096)]).rate_inflation() < 1.1
}

test "cuts outside a record, repeated or out of order make no empty segment" {
  cuts = [start + 7, start - 5, start + 3, start + 3, start, start + 10]
  expect series.split(exact(10), cuts).map(it => it.size) == [3, 4, 3]
  expect series.split([], cuts).is_empty()
}
