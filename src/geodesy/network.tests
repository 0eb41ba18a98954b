import ./locate { locate }
import ./fixtures { antenna, creeping, model_of, quake, record }
import ./steps { Mark }
import ./synthetic { crept, exact, is_near, mm, noisy, shifted, slid, start, true_rate, truth }

fn rate_of(solved: Solved) -> Enu { solved.model?.rate?.value else panic("it has a rate") }

fn listed(runs: [Run]) -> List<Int> {
  runs.flat_map(run => List.filled_by(run.through - run.from + 1, i => run.from + i - start))
}

test "each kind of step is measured and named, and none reaches the rate" {
  var samples = noisy(exact(2_000), 1)
  samples = shifted(samples, mm(3.0, -4.0, 25.0), 400)
  samples = shifted(samples, mm(-120.0, 60.0), 900)
  samples = shifted(samples, mm(0.0, 30.0), 1_500)
  found = model_of(samples, [quake(900), antenna(400)])
  expect found.steps.map(it => (it.day - start, it.cause))
    == [(400, :equipment), (900, :earthquake), (1_500, :unexplained)]
  expect is_near(found.steps[1].size, mm(-120.0, 60.0), 3.0 * found.steps[1].sigma.height)
  expect found.rate is some(rate) and is_near(rate.value, true_rate, 3.0 * rate.sigma.height)
}

test "a week's error that the whole network shares is removed, and isn't a jump at each station" {
  records =
    List.filled_by(6, seed => record(shifted(noisy(exact(1_200), seed), mm(15.0), 600, 607)))
  for solved in solve(records) {
    expect solved.model is some(found)
      and found.steps.is_empty()
      and locate(found, start + 1_100).warnings.is_empty()
  }
}

type Inside = Int where 100 <= it < 500
type Brief = Int where 1 <= it <= 30

// Whether each station has a step across each of its `offsets`, and no other.
fn has_steps(records: [List<Sample>], offsets: fn(Int) -> List<Int>) -> Bool {
  for s, solved in solve(records.map(it => record(it))) {
    (found, expected) = (solved.model?.steps else [], offsets(s))
    if found.size != expected.size { return false }
    for k, step in found {
      if not (step.before < start + expected[k] <= step.after) { return false }
    }
  }

  true
}

fn six_stations() -> List<List<Sample>> { List.filled_by(6, seed => noisy(exact(600), seed)) }

// The first station also has a jump of its own, in the middle of the shared error.
fn has_only_own_jump(stations: [List<Sample>], shared_error: Enu, at: Int, length: Int) -> Bool {
  var records = stations.map(it => shifted(it, shared_error, at, at + length))
  records[0] = shifted(records[0], mm(0.0, 60.0), at + length / 2)
  has_steps(records, s => if s == 0 { [at + length / 2] } else { [] })
}

test "a shared error of up to a month makes no step and hides no station's own" (
  at: Inside,
  length: Brief,
  size: (i8, i8, i16),
) {
  shared_error = mm(F64(size.0), F64(size.1), F64(size.2))

  // Noise decides whether these look like jumps, so the next test counts them.
  if 2.0 < Enu { ..shared_error, height: shared_error.height / 3.0 }.largest() < 12.0 { return }
  expect has_only_own_jump(six_stations(), shared_error, at, length)
}

test "a shared error that's barely a jump seldom makes one" {
  stations = six_stations()
  var misses = 0
  for size in 3..12 {
    for length in [4, 7, 14, 30] {
      for at in 100..500 by 100 {
        if not has_only_own_jump(stations, mm(F64(size)), at, length) { misses += 1 }
      }
    }
  }

  expect misses <= 14  // That's a tenth of them.
}

test "a brief shift at up to half of the stations is theirs alone" (at: Inside) {
  (count, length) = (each(1, 3), each(4, 30))
  var records = six_stations()
  for s in 0..count {
    records[s] = shifted(records[s], mm(0.0, 0.0, 90.0), at, at + length)
  }

  expect has_steps(records, s => if s < count { [at, at + length] } else { [] })
}

// It may be an earthquake that nobody recorded, and its aftershock.
test "a shared shift that doesn't come back is a jump at every station" (at: Inside) {
  records = six_stations().map(it => shifted(shifted(it, mm(40.0), at), mm(30.0), at + 10))
  expect has_steps(records, _ => [at, at + 10])
}

type Offset = Int where 0 <= it < 1_200

test "an antenna step of any size, on any day, changes no station's rate" (
  at: Offset,
  east: i16,
  height: i32,
) {
  common = noisy(exact(1_200), 9, white: 3.0)
  var records = List.filled_by(4, seed => record(noisy(common, seed), [quake(600)]))
  records[0].marks.push(antenna(at))
  without = solve(records)
  records[0].samples = shifted(records[0].samples, mm(F64(east), 0.0, F64(height)), at)
  for s, solved in solve(records) { expect is_near(rate_of(solved), rate_of(without[s]), 1e-4) }
}

test "a change gets a step if a used day is on each side, even one that moved nothing" {
  record_with_gap = exact(1_000).filter(it => not (500 <= it.day - start < 600))
  changes = [-5, 0, 3, 300, 301, 510, 590, 997, 1_000].map(at => antenna(at))
  expect model_of(record_with_gap, changes).steps.map(it => (it.before - start, it.after - start))
    == [(2, 4), (299, 302), (499, 600), (996, 998)]
}

test "lone days are kept if the station has no others that can be used" {
  expect listed(model_of(exact(1)).used) == [0]
  expect listed(model_of(exact(5), [antenna(1), quake(3)]).used) == [0, 2, 4]
  expect listed(model_of(exact(4), [antenna(1)]).used) == [2, 3]

  // Nothing else measures this record's noise, so two days that disagree widen its uncertainty.
  pair = model_of(shifted(exact(4), mm(1e4), 3), [antenna(1)])
  expect listed(pair.used) == [2, 3] and locate(pair, start + 2).ground_sigma.east > 5e3
}

test "a rate takes two and a half years of days that were used" {
  expect model_of(exact(913)).rate is not none and model_of(exact(913)).amplitudes() is not none
  expect model_of(exact(912)).rate is none and model_of(exact(912)).amplitudes() is none
  expect model_of(shifted(exact(913), mm(500.0), 912)).rate is none
  expect model_of(exact(913), [antenna(0)]).rate is none
}

test "a change of antenna every spring leaves the rate tangled with the seasons" {
  expect model_of(exact(1_826), List.filled_by(5, year => antenna(100 + 365 * year))).rate is none
  expect model_of(exact(1_826), [antenna(100), antenna(900), antenna(1_300)]).rate is not none

  // Three pieces of about a year each say little more about the seasons than one does.
  pieces = model_of(exact(1_096), [antenna(400), quake(700)])
  expect pieces.rate is none and pieces.no_rate_reason == :tangled_with_seasons
}

test "a rate is withheld for creep only if no other reason applies" {
  samples = crept(exact(1_827), mm(0.0, 0.0, 300.0), 30.0, 0)
  expect model_of(samples[9..], [creeping(0)]).rate is not none
  expect model_of(samples[30..], [creeping(0)]).no_rate_reason == :tangled_with_creep
  expect model_of(samples[915..], [creeping(0)]).no_rate_reason == :record_too_short

  yearly = List.filled_by(5, year => antenna(100 + 365 * year))
  expect model_of(samples[30..], yearly + [creeping(0)]).no_rate_reason == :tangled_with_seasons
}

test "days that aren't listed as used don't bear on a station's answer" {
  samples = shifted(noisy(exact(1_000), 2), mm(400.0), 700, 702)
  solved = solve([record(samples, [antenna(300)])])[0]
  expect listed(solved.event_days) == [300] and listed(solved.outliers) == [700, 701]

  used = listed(solved.model?.used else [])
  again = model_of(samples.filter(it => used.has(it.day - start)), [antenna(300)])
  expect again.curve == solved.model?.curve and again.first_level == solved.model?.first_level
}

test "a bad day that has just one other between two events doesn't move the ground" {
  found = model_of(shifted(exact(1_826), mm(200.0), 902, 903), [quake(900), antenna(903)])
  expect is_near(locate(found, start + 1_800).ground, truth(start + 1_800), 0.1)
}

test "zeros that are posted two days after an antenna change don't reach the rate" {
  var samples = exact(1_826)
  samples[1_825].position = enu.zero
  expect is_near(rate_of(solve([record(samples, [antenna(1_823)])])[0]), true_rate, 0.01)
}

type DayKind = good | wild | missing | antenna_day | quake_day | handover_day

// No two wild days agree.
test "however events, handovers and gaps fall, no wild or lone day is used, and the rest are" (
  kinds: [DayKind; 12],
) {
  from = each(0, 500, 988)
  var samples = noisy(exact(1_000), 3), marks = List<Mark>(), wild_days = List<Day>()
  var handovers = List<Int>()
  for i, kind in kinds {
    at = from + i
    match kind {
      :good => {}
      :wild => {
        samples = shifted(samples, mm(100.0 * F64(i + 1)), at, at + 1)
        wild_days.push(start + at)
      }
      :missing => samples.retain(it => it.day != start + at)
      :antenna_day => marks.push(antenna(at))
      :quake_day => marks.push(quake(at))
      :handover_day => handovers.push(at)
    }
  }

  used = listed(model_of(samples, marks, handovers).used)
  posted = samples.map(it => it.day).filter(day => not marks.any(mark => mark.day == day))
  cuts = marks.map(mark => mark.day) + handovers.map(at => start + at)
  for between in posted.chunks_by(day => cuts.count(cut => cut <= day)) {
    (wild, good) =
      (between.filter(day => wild_days.has(day)), between.filter(day => not wild_days.has(day)))
    expect not wild.any(day => used.has(day - start))
    if wild.is_empty() {
      expect good.all(day => used.has(day - start) == (between.size > 1))
    }
  }
}

type Near = Int where 0 <= it < 40
type Reading = small(i8) | huge(Bool)

fn millimeters_of(reading: Reading) -> F64 {
  match reading {
    :small(n) => F64(n)
    :huge(is_up) => if is_up { 1e11 } else { -1e11 }
  }
}

test "any odd records get finite answers, and each day is listed once" (
  stations: List<List<(Near, Reading)>>,
  events: List<(Near, Bool)>,
) {
  marks = events.map(((at, is_antenna)) => if is_antenna { antenna(at) } else { quake(at) })
  records = stations.map(rows => {
    by_day = Map.of(rows, ((at, reading)) => (start + at, millimeters_of(reading)))
    record(
      by_day.map((day, east) => Sample { day, position: mm(east, -east) }).sorted_by(it => it.day),
      marks,
    )
  })

  for s, solved in solve(records) {
    all = listed(solved.model?.used else []) + listed(solved.event_days) + listed(solved.outliers)
    expect all.sorted() == records[s].samples.map(it => it.day - start)
    found = solved.model else continue
    expect found.rate is none and is_near(found.first_level, enu.zero, 1e20)
    expect found.steps.all(it => is_near(it.size, enu.zero, 1e20) and it.sigma.east > 0.0)
  }
}

type Month = Int where 0 <= it < 4

// Each station has runs of days, which may be wild, and which events may cut up or use up.
test "any odd records with creep get finite answers and uncertainties" (
  runs: List<(Near, Near, Reading, Reading)>,
  creeps: List<Month>,
  changes: (Near, Near),
) {
  var by_day = Map<Day, F64>()
  for (from, length, level, slope) in runs {
    for i in 0..length {
      by_day[start + 3 * from + i] = millimeters_of(level) + millimeters_of(slope) * F64(i) / 40.0
    }
  }

  samples =
    by_day.map((day, east) => Sample { day, position: mm(east, -east) }).sorted_by(it => it.day)
  marks = creeps.map(month => creeping(if month == 0 { -9_000 } else { 35 * month - 36 }))
    + List.filled_by(changes.1, i => antenna(changes.0 + i))
  found = solve([record(samples, marks)])[0].model else return
  expect found.creeps.all(it => 1.0 <= it.pace <= 1_000.0 and is_near(it.size, enu.zero, 1e20))
  expect found.creep_spreads[..found.creeps.size].all(it => it.variance.axes().all(x => x > 0.0))
  expect found.steps.all(it => it.sigma.axes().all(x => 0.0 < x < 1e20))
  for day in start - 5..start + 170 {
    at = locate(found, day)
    expect is_near(at.ground, enu.zero, 1e20) and is_near(at.measured, enu.zero, 1e20)
    for sigma in [at.ground_sigma, at.measured_sigma] {
      expect sigma.axes().all(x => 0.0 < x < 1e20)
    }
  }
}

type Fault = zeros | east | west
type Posted = good | missing | bad(Fault)
type Distance = Int where 20 <= it <= 2_000
type Setting = alone | first_month | last_month | between_changes | amid_creep

// Returns a record with `month` in it, and the bad days.
fn with_month(month: [Posted], distance: Distance, setting: Setting) -> (Record, List<Day>) {
  from = match setting {
    :first_month => 0
    :last_month => 1_827 - month.size
    else => 1_247
  }

  var samples = noisy(exact(1_827), 1, flicker: 0.0), marks = List<Mark>(), bad = List<Day>()
  if setting is :between_changes { marks = [antenna(from - 6), antenna(from + 36)] }
  if setting is :amid_creep {
    marks = [creeping(from - 60)]
    samples = crept(samples, mm(100.0), 30.0, from - 60)
  }

  for i, posted in month {
    :bad(fault) = posted else continue
    bad.push(start + from + i)
    edit position = samples[from + i].position
    match fault {
      :zeros => position = enu.zero
      :east => position.east += F64(distance)
      :west => position.east -= F64(distance)
    }
  }

  samples.retain(it => month.get(it.day - start - from) != :missing)
  (record(samples, marks), bad)
}

fn has_true_ground(found: Model, offset: Int) -> Bool {
  at = locate(found, start + offset)
  is_near(at.ground, truth(start + offset), 2.0) and at.warnings.is_empty()
}

type Few = Int where 1 <= it <= 3

// Each run has some bad days and then some good ones. If there's an `only` fault, all have that.
test "bad days that never run to four are all outliers, and make no step" (
  runs: [(Fault, Few, Few); 16],
  only: Fault?,
  distance: Distance,
) {
  month = runs.flat_map(((fault, bad_count, good_count)) => {
    List.filled(bad_count, Posted.bad(only else fault)) + List.filled(good_count, Posted.good)
  })

  for setting in Setting.all {
    (spoiled, bad) = with_month(month[..31], distance, setting)
    solved = solve([spoiled])[0]
    expect bad.all(day => listed(solved.outliers).has(day - start))
    expect is_near(rate_of(solved), true_rate, 0.5)
    expect solved.model is some(found)
      and found.steps.size == spoiled.marks.size
      and has_true_ground(found, 100)
  }
}

test "however bad days fall in a month, the rate and earlier positions stay true" (
  drawn: [Posted; 31],
  only: Fault?,
  distance: Distance,
) {
  month = drawn.map(it => if it is :bad(fault) { Posted.bad(only else fault) } else { it })
  for setting in Setting.all {
    solved = solve([with_month(month, distance, setting).0])[0]
    expect is_near(rate_of(solved), true_rate, 0.5)
    expect setting is :first_month or (solved.model is some(found) and has_true_ground(found, 100))
  }
}

type SlidingDays = Int where 4 <= it <= 200
type Speed = Int where 1 <= it <= 100

// `outside_record` doesn't count, since every date after the last day has that.
test "at any speed, a slide that's still going on leaves the latest position true or warned of" (
  days: SlidingDays,
  speed: Speed,
) {
  real = slid(exact(1_827), mm(F64(days * speed)), 1_826 - days, days)
  at = locate(model_of(noisy(real, 1, flicker: 0.0)), start + 1_826)

  // Up to three days may be outliers unannounced, and a fourth of under 8 mm may pass for noise.
  expect is_near(at.ground, real[1_826].position, 4.0 * 8.0)
    or at.warnings.any(it => it is not :outside_record)
}

test "a record's final outliers are counted past gaps and events, and warned of from the first" (
  kinds: [DayKind; 10],
) {
  var samples = noisy(exact(400), 3), marks = List<Mark>()
  for i, kind in kinds {
    match kind {
      :good | :handover_day => {}
      :wild => samples = shifted(samples, mm(100.0 * F64(i + 1)), 390 + i, 391 + i)
      :missing => samples.retain(it => it.day != start + 390 + i)
      :antenna_day => marks.push(antenna(390 + i))
      :quake_day => marks.push(quake(390 + i))
    }
  }

  solved = solve([record(samples, marks)])[0]
  found = solved.model else panic("the record has a usable day")
  last = listed(solved.outliers).filter(offset => start + offset > found.last_day)
  expect solved.final_outliers
    == if last.size < 4 {
      none
    } else {
      some(FinalOutliers { from: start + last[0], count: last.size })
    }

  for offset in 385..405 {
    expect (locate(found, start + offset).warnings.last() == :ends_in_outliers)
      == (last.size >= 4 and last[0] <= offset)
  }
}
