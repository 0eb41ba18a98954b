import ./fixtures { DayKind, antenna, creeping, listed, model_of, quake, rate_of, record }
import ./locate { locate }
import ./model { Model }
import ./network
import ./series { Sample }
import ./station_record { Record }
import ./steps { Mark }
import ./synthetic { crept, exact, is_near, mm, noisy, shifted, start, still, true_rate, truth }

fn rejected(samples: List<Sample>) -> List<Int> {
  kept = Set.of(remove([samples], [samples]).flat_map(it => it).map(it => it.day))
  samples.filter(it => not kept.has(it.day)).map(it => it.day - start)
}

test "bad days are removed, even at the ends and three in a row" {
  var samples = noisy(still(600), 1)
  samples = shifted(samples, mm(30.0), 0, 1)
  samples = shifted(samples, mm(0.0, -1e9), 200, 203)
  samples = shifted(samples, mm(0.0, 0.0, 60.0), 599, 600)
  expect rejected(samples) == [0, 200, 201, 202, 599]
}

test "the days beside a step are kept" {
  expect rejected(shifted(noisy(still(600), 2), mm(100.0), 300)).is_empty()
}

test "a noisy first year is judged by its own noise" {
  samples = noisy(still(1_500), 3)
  early = noisy(samples[..365], 4, white: 5.0, flicker: 0.0)
  expect rejected(early + samples[365..]).is_empty()
}

test "two days outvote a third, and two that disagree are both removed" {
  samples = shifted(noisy(still(103), 5), mm(1e3), 102)
  of_three: List<Segment> = [samples[..100], samples[100..]]
  of_two: List<Segment> = [samples[..101], samples[101..]]
  expect remove(of_three, of_three).map(it => it.size) == [100, 2]
  expect remove(of_two, of_two).map(it => it.size) == [101]
}

test "single visits a year apart aren't taken for blunders, though the station has moved" {
  visits = exact(2_000).filter(it => (it.day - start) % 365 == 0 or it.day - start > 1_900)
  expect not rejected(visits).any(day => 3 * 365 <= day <= 4 * 365)
}

// Each letter is a day from day 300 on: `.` is good, and `x` is 100 mm off.
fn with_pattern(pattern: Str, take samples: List<Sample> = noisy(still(600), 6)) -> List<Sample> {
  for i, letter in pattern.bytes {
    if letter == 'x' { samples = shifted(samples, mm(100.0), 300 + i, 301 + i) }
  }

  samples
}

test "bad days are removed even where they're the majority, and the good ones among them stay" {
  expect rejected(with_pattern("xxx.xxx.xx")) == [300, 301, 302, 304, 305, 306, 308, 309]
}

test "between two levels, the days that are kept change level just once" {
  after_jump = shifted(noisy(still(600), 6), mm(100.0), 306)
  expect rejected(with_pattern("xx.xx.", after_jump)) == [300, 301, 302, 303, 304, 305]
}

test "over a week with no four days that agree is all removed, and a shorter segment is outvoted" {
  samples = with_pattern("...x...x")
  for (end, count) in [(307, 306), (308, 300)] {
    segments: List<Segment> = [samples[..300], samples[300..end]]
    expect remove(segments, segments).sum(it => it.size) == count
  }
}

test "brief visits aren't all removed for lack of four days, however fast the station moves" {
  visits = exact(4_000, mm(3_000.0)).filter(it => (it.day - start) % 365 < 3)
  expect rejected(visits).size <= 6
}

// The tests from here on follow bad days through a whole solution.

test "lone days are kept if the station has no others that can be used" {
  expect listed(model_of(exact(1)).used) == [0]
  expect listed(model_of(exact(5), [antenna(1), quake(3)]).used) == [0, 2, 4]
  expect listed(model_of(exact(4), [antenna(1)]).used) == [2, 3]

  // Nothing else measures this record's noise, so two days that disagree widen its uncertainty.
  pair = model_of(shifted(exact(4), mm(1e4), 3), [antenna(1)])
  expect listed(pair.used) == [2, 3] and locate(pair, start + 2).ground_sigma.east > 5e3
}

test "a bad day that has just one other between two events doesn't move the ground" {
  found = model_of(shifted(exact(1_826), mm(200.0), 902, 903), [quake(900), antenna(903)])
  expect is_near(locate(found, start + 1_800).ground, truth(start + 1_800), 0.1)
}

test "zeros that are posted two days after an antenna change don't reach the rate" {
  var samples = exact(1_826)
  samples[1_825].position = enu.zero
  expect is_near(rate_of(network.solve([record(samples, [antenna(1_823)])])[0]), true_rate, 0.01)
}

// No two wild days agree.
test "however events, handovers and gaps fall, no wild or lone day is used, and the rest are" (
  kinds: [DayKind; 12],
) {
  from = each(0, 500, 988)
  var samples = noisy(exact(1_000), 3), marks = List<Mark>(), wild_days = List<Day>()
  var handovers = List<Int>()
  for i, kind in kinds {
    at = from + i
    match kind {
      :good => {}
      :wild => {
        samples = shifted(samples, mm(100.0 * F64(i + 1)), at, at + 1)
        wild_days.push(start + at)
      }
      :missing => samples.retain(it => it.day != start + at)
      :antenna_day => marks.push(antenna(at))
      :quake_day => marks.push(quake(at))
      :handover_day => handovers.push(at)
    }
  }

  used = listed(model_of(samples, marks, handovers).used)
  posted = samples.map(it => it.day).filter(day => not marks.any(mark => mark.day == day))
  cuts = marks.map(mark => mark.day) + handovers.map(at => start + at)
  for between in posted.chunks_by(day => cuts.count(cut => cut <= day)) {
    (wild, good) =
      (between.filter(day => wild_days.has(day)), between.filter(day => not wild_days.has(day)))
    expect not wild.any(day => used.has(day - start))
    if wild.is_empty() {
      expect good.all(day => used.has(day - start) == (between.size > 1))
    }
  }
}

type Fault = zeros | east | west
type Posted = good | missing | bad(Fault)
type Distance = Int where 20 <= it <= 2_000
type Setting = alone | first_month | last_month | between_changes | amid_creep

// Returns a record with `month` in it, and the bad days.
fn with_month(month: [Posted], distance: Distance, setting: Setting) -> (Record, List<Day>) {
  from = match setting {
    :first_month => 0
    :last_month => 1_827 - month.size
    else => 1_247
  }

  var samples = noisy(exact(1_827), 1, flicker: 0.0), marks = List<Mark>(), bad = List<Day>()
  if setting is :between_changes { marks = [antenna(from - 6), antenna(from + 36)] }
  if setting is :amid_creep {
    marks = [creeping(from - 60)]
    samples = crept(samples, mm(100.0), 30.0, from - 60)
  }

  for i, posted in month {
    :bad(fault) = posted else continue
    bad.push(start + from + i)
    edit position = samples[from + i].position
    match fault {
      :zeros => position = enu.zero
      :east => position.east += F64(distance)
      :west => position.east -= F64(distance)
    }
  }

  samples.retain(it => month.get(it.day - start - from) != :missing)
  (record(samples, marks), bad)
}

fn has_true_ground(found: Model, offset: Int) -> Bool {
  at = locate(found, start + offset)
  is_near(at.ground, truth(start + offset), 2.0) and at.warnings.is_empty()
}

type Few = Int where 1 <= it <= 3

// Each run has some bad days and then some good ones. If there's an `only` fault, all have that.
test "bad days that never run to four are all outliers, and make no step" (
  runs: [(Fault, Few, Few); 16],
  only: Fault?,
  distance: Distance,
) {
  month = runs.flat_map(((fault, bad_count, good_count)) => {
    List.filled(bad_count, Posted.bad(only else fault)) + List.filled(good_count, Posted.good)
  })

  for setting in Setting.all {
    (spoiled, bad) = with_month(month[..31], distance, setting)
    solved = network.solve([spoiled])[0]
    expect bad.all(day => listed(solved.outliers).has(day - start))
    expect is_near(rate_of(solved), true_rate, 0.5)
    expect solved.model is some(found)
      and found.steps.size == spoiled.marks.size
      and has_true_ground(found, 100)
  }
}

test "however bad days fall in a month, the rate and earlier positions stay true" (
  drawn: [Posted; 31],
  only: Fault?,
  distance: Distance,
) {
  month = drawn.map(it => if it is :bad(fault) { Posted.bad(only else fault) } else { it })
  for setting in Setting.all {
    solved = network.solve([with_month(month, distance, setting).0])[0]
    expect is_near(rate_of(solved), true_rate, 0.5)
    expect setting is :first_month or (solved.model is some(found) and has_true_ground(found, 100))
  }
}
