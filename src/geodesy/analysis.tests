import ./synthetic { exact, is_near, mm, noisy, shifted, start, true_rate }

// The first day of each segment but the first, counted from the record's start.
fn steps_in(samples: [Sample], event_days: [Day] = []) -> List<Int> {
  analyze(samples, event_days).segments[1..].map(segment => segment[0].day - start)
}

test "jumps of very different sizes are each found on their day, and don't reach the rate" {
  var record = noisy(exact(1_500), 1)
  record = shifted(record, mm(2_000.0, -900.0), 300)
  record = shifted(record, mm(0.0, 12.0), 800)
  record = shifted(record, mm(0.0, 0.0, -35.0), 1_200)
  record = shifted(record, mm(1e7), 500, 501)
  expect steps_in(record) == [300, 800, 1_200]
  expect is_near(analyze(record, []).fit.curve[0], true_rate, 2.0)
}

test "a new jump is an outlier for three days, and a jump from the fourth" {
  record = noisy(exact(1_000), 2)
  three = analyze(shifted(record, mm(25.0), 997), [])
  expect three.segments.map(it => it.size) == [997]
  expect steps_in(shifted(record, mm(25.0), 996)) == [996]
}

test "a week's excursion is two jumps" {
  expect steps_in(shifted(noisy(exact(1_000), 3), mm(40.0), 500, 507)) == [500, 507]
}

test "a jump during an outage is found, and an outage alone isn't one" {
  record = noisy(exact(1_600), 4).filter(it => not (700 <= it.day - start < 900))
  expect steps_in(record).is_empty()
  expect steps_in(shifted(record, mm(30.0), 800)) == [900]
}

test "a step at an event is fitted, and isn't found again" {
  expect analyze(shifted(noisy(exact(1_000), 5), mm(50.0), 400), [start + 400]).cuts
    == [start + 400]
}

test "noise alone seldom makes a jump" {
  alarms = List.filled_by(200, seed => steps_in(noisy(exact(1_100), seed)).size)
  expect alarms.sum() <= 2
  expect steps_in(exact(1_100)).is_empty()
}

test "a noisy first year makes no jumps" {
  record = noisy(exact(1_800), 6)
  expect steps_in(noisy(record[..365], 7, white: 4.0, flicker: 3.0) + record[365..]).is_empty()
}

test "most steps of 6 mm are found within two days" {
  found = List.filled_by(50, seed => steps_in(shifted(noisy(exact(1_100), seed), mm(6.0), 500)))
  expect found.count(days => days.size == 1 and (days[0] - 500).abs() <= 2) >= 40
}
