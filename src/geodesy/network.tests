import ./locate { locate }
import ./fixtures { antenna, creeping, listed, model_of, quake, rate_of, record }
import ./synthetic { exact, is_near, mm, noisy, shifted, start, true_rate }

test "each kind of step is measured and named, and none reaches the rate" {
  var samples = noisy(exact(2_000), 1)
  samples = shifted(samples, mm(3.0, -4.0, 25.0), 400)
  samples = shifted(samples, mm(-120.0, 60.0), 900)
  samples = shifted(samples, mm(0.0, 30.0), 1_500)
  found = model_of(samples, [quake(900), antenna(400)])
  expect found.steps.map(it => (it.day - start, it.cause))
    == [(400, :equipment), (900, :earthquake), (1_500, :unexplained)]
  expect is_near(found.steps[1].size, mm(-120.0, 60.0), 3.0 * found.steps[1].sigma.height)
  expect found.rate is some(rate) and is_near(rate.value, true_rate, 3.0 * rate.sigma.height)
}

type Offset = Int where 0 <= it < 1_200

test "an antenna step of any size, on any day, changes no station's rate" (
  at: Offset,
  east: i16,
  height: i32,
) {
  common = noisy(exact(1_200), 9, white: 3.0)
  var records = List.filled_by(4, seed => record(noisy(common, seed), [quake(600)]))
  records[0].marks.push(antenna(at))
  without = solve(records)
  records[0].samples = shifted(records[0].samples, mm(F64(east), 0.0, F64(height)), at)
  for s, solved in solve(records) { expect is_near(rate_of(solved), rate_of(without[s]), 1e-4) }
}

test "a change gets a step if a used day is on each side, even one that moved nothing" {
  record_with_gap = exact(1_000).filter(it => not (500 <= it.day - start < 600))
  changes = [-5, 0, 3, 300, 301, 510, 590, 997, 1_000].map(at => antenna(at))
  expect model_of(record_with_gap, changes).steps.map(it => (it.before - start, it.after - start))
    == [(2, 4), (299, 302), (499, 600), (996, 998)]
}

type Near = Int where 0 <= it < 40
type Reading = small(i8) | huge(Bool)

fn millimeters_of(reading: Reading) -> F64 {
  match reading {
    :small(n) => F64(n)
    :huge(is_up) => if is_up { 1e11 } else { -1e11 }
  }
}

test "any odd records get finite answers, and each day is listed once" (
  stations: List<List<(Near, Reading)>>,
  events: List<(Near, Bool)>,
) {
  marks = events.map(((at, is_antenna)) => if is_antenna { antenna(at) } else { quake(at) })
  records = stations.map(rows => {
    by_day = Map.of(rows, ((at, reading)) => (start + at, millimeters_of(reading)))
    record(
      by_day.map((day, east) => Sample { day, position: mm(east, -east) }).sorted_by(it => it.day),
      marks,
    )
  })

  for s, solved in solve(records) {
    all = listed(solved.model?.used else []) + listed(solved.event_days) + listed(solved.outliers)
    expect all.sorted() == records[s].samples.map(it => it.day - start)
    found = solved.model else continue
    expect found.rate is none and is_near(found.first_level, enu.zero, 1e20)
    expect found.steps.all(it => is_near(it.size, enu.zero, 1e20) and it.sigma.east > 0.0)
  }
}

type Month = Int where 0 <= it < 4

// Each station has runs of days, which may be wild, and which events may cut up or use up.
test "any odd records with creep get finite answers and uncertainties" (
  runs: List<(Near, Near, Reading, Reading)>,
  creeps: List<Month>,
  changes: (Near, Near),
) {
  var by_day = Map<Day, F64>()
  for (from, length, level, slope) in runs {
    for i in 0..length {
      by_day[start + 3 * from + i] = millimeters_of(level) + millimeters_of(slope) * F64(i) / 40.0
    }
  }

  samples =
    by_day.map((day, east) => Sample { day, position: mm(east, -east) }).sorted_by(it => it.day)
  marks = creeps.map(month => creeping(if month == 0 { -9_000 } else { 35 * month - 36 }))
    + List.filled_by(changes.1, i => antenna(changes.0 + i))
  found = solve([record(samples, marks)])[0].model else return
  expect found.creeps.all(it => 1.0 <= it.pace <= 1_000.0 and is_near(it.size, enu.zero, 1e20))
  expect found.creep_spreads[..found.creeps.size].all(it => it.variance.axes().all(x => x > 0.0))
  expect found.steps.all(it => it.sigma.axes().all(x => 0.0 < x < 1e20))
  for day in start - 5..start + 170 {
    at = locate(found, day)
    expect is_near(at.ground, enu.zero, 1e20) and is_near(at.measured, enu.zero, 1e20)
    for sigma in [at.ground_sigma, at.measured_sigma] {
      expect sigma.axes().all(x => 0.0 < x < 1e20)
    }
  }
}
