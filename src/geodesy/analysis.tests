import ./enu { Enu }
import ./synthetic { crept, exact, is_near, mm, noisy, shifted, start, true_rate, truth }

// The first day of each segment but the first, counted from the record's start.
fn steps_in(samples: [Sample], event_days: [Day] = []) -> List<Int> {
  analyze(samples, event_days).segments[1..].map(segment => segment[0].day - start)
}

test "jumps of very different sizes are each found on their day, and don't reach the rate" {
  var record = noisy(exact(1_500), 1)
  record = shifted(record, mm(2_000.0, -900.0), 300)
  record = shifted(record, mm(0.0, 12.0), 800)
  record = shifted(record, mm(0.0, 0.0, -35.0), 1_200)
  record = shifted(record, mm(1e7), 500, 501)
  expect steps_in(record) == [300, 800, 1_200]
  expect is_near(analyze(record, []).fit.curve[0], true_rate, 2.0)
}

test "a new jump is an outlier for three days, and a jump from the fourth" {
  record = noisy(exact(1_000), 2)
  three = analyze(shifted(record, mm(25.0), 997), [])
  expect three.segments.map(it => it.size) == [997]
  expect steps_in(shifted(record, mm(25.0), 996)) == [996]
}

test "a week's excursion is two jumps" {
  expect steps_in(shifted(noisy(exact(1_000), 3), mm(40.0), 500, 507)) == [500, 507]
}

test "a jump during an outage is found, and an outage alone isn't one" {
  record = noisy(exact(1_600), 4).filter(it => not (700 <= it.day - start < 900))
  expect steps_in(record).is_empty()
  expect steps_in(shifted(record, mm(30.0), 800)) == [900]
}

test "a step at an event is fitted, and isn't found again" {
  expect analyze(shifted(noisy(exact(1_000), 5), mm(50.0), 400), [start + 400]).cuts
    == [start + 400]
}

test "noise alone seldom makes a jump" {
  alarms = List.filled_by(200, seed => steps_in(noisy(exact(1_100), seed)).size)
  expect alarms.sum() <= 2
  expect steps_in(exact(1_100)).is_empty()
}

test "a noisy first year makes no jumps" {
  record = noisy(exact(1_800), 6)
  expect steps_in(noisy(record[..365], 7, white: 4.0, flicker: 3.0) + record[365..]).is_empty()
}

test "most steps of 6 mm are found within two days" {
  found = List.filled_by(50, seed => steps_in(shifted(noisy(exact(1_100), seed), mm(6.0), 500)))
  expect found.count(days => days.size == 1 and (days[0] - 500).abs() <= 2) >= 40
}

// An earthquake on day 1,000, whose own day is left out.
fn creeping(length: Size, size: Enu, pace: F64, seed: Int = 1) -> List<Sample> {
  crept(shifted(noisy(exact(length), seed), mm(500.0), 1_000), size, pace, 1_000)
    .filter(it => it.day != start + 1_000)
}

fn with_creep(samples: [Sample], other_cuts: [Int] = []) -> Analysis {
  analyze(samples, (other_cuts + [1_000]).map(at => start + at), [start + 1_000])
}

fn left_out(samples: [Sample], found: Analysis) -> List<Int> {
  used = Set.of(found.days())
  samples.filter(it => not used.has(it.day)).map(it => it.day - start)
}

type Pace = Int where 1 <= it <= 1_000
type Length = Int where 1_031 <= it <= 1_500

test "creep of any size and pace makes no jump and no outlier" (
  size: (i16, i8, i16),
  pace: Pace,
  length: Length,
) {
  samples = creeping(length, mm(F64(size.0), F64(size.1), F64(size.2)), F64(pace))
  found = with_creep(samples)
  expect found.jump_days.is_empty() and left_out(samples, found).is_empty()
}

test "a month of creep is kept, even if its speed changes by more than the noise on every day" {
  samples = creeping(1_031, mm(0.0, 0.0, 10_642.0), 1.0)
  expect left_out(samples, with_creep(samples)).is_empty()
}

test "marked creep isn't taken for a slide, in any of these draws of the noise" {
  for (length, size) in [(1_114, mm(0.0, 29.0)), (1_236, mm(0.0, 0.0, 26.0)), (1_100, mm(200.0))] {
    for seed in 1..=10 {
      expect with_creep(creeping(length, size, 1.0, seed)).jump_days.is_empty()
    }
  }
}

test "the fastest creep's days are kept before an outage, a month apart or between events" {
  all = creeping(2_000, mm(400.0, -300.0), each(1.0, 30.0))
  for samples in [
    all.filter(it => not (1_003 < it.day - start < 1_200)),
    all.filter(it => it.day < start + 1_000 or (it.day - start) % 30 == 11),
  ] {
    found = with_creep(samples)
    expect found.jump_days.is_empty() and left_out(samples, found).is_empty()
  }

  found = with_creep(all[..1_030], [1_010, 1_020])
  expect found.jump_days.is_empty() and left_out(all[..1_030], found).is_empty()
}

type Early = Int where 1_001 <= it <= 1_030

test "a blunder amid fast creep is left out, and no other day" (at: Early) {
  (length, pace, blunder) = (each(1_031, 1_500), each(3.0, 30.0), each(40.0, 2_000.0, -2.6e9))
  samples = shifted(creeping(length, mm(400.0), pace), mm(blunder), at, at + 1)
  found = with_creep(samples)
  expect found.jump_days.is_empty() and left_out(samples, found) == [at]
}

type Soon = Int where 1_008 <= it <= 1_200

test "a jump amid creep is found as it would be without, and doesn't become creep" (at: Soon) {
  jump = mm(each(30.0, -200.0, 4_000.0))
  (samples, plain) = (
    shifted(creeping(2_000, mm(100.0), 30.0), jump, at),
    shifted(creeping(2_000, enu.zero, 30.0), jump, at),
  )
  (found, expected) = (with_creep(samples), analyze(plain, [start + 1_000]))
  expect found.jump_days.size == 1 and found.jump_days == expected.jump_days
  expect found.days() == expected.days() and is_near(found.fit.creeps[0].size, mm(100.0), 8.0)
}

test "a large jump in creep's first month is one jump" {
  at = each(1_005, 1_008, 1_020)
  expect with_creep(shifted(creeping(2_000, mm(100.0), 30.0), mm(4_000.0), at)).jump_days
    == [start + at]
}

// The limits are what noise alone gives the plain search for jumps. Looking for slides adds none.
test "steady records of any length get few false jumps, even with strong seasons and flicker" {
  set_time_limit(120s)
  counts = [60, 160, 400, 600, 1_100].map(length => {
    List
      .filled_by(200, seed => {
        samples = noisy(exact(length), seed, flicker: 3.0).map(it => Sample {
          ..it,
          position: it.position.plus(truth(it.day, enu.zero).times(3.0)),
        })

        steps_in(samples).size + steps_in(samples.filter(it => it.day % 7 == 0)).size
      })
      .sum()
  })

  for i, most in [9, 5, 1, 1, 2] { expect counts[i] <= most }
}
