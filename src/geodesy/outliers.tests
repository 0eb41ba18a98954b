import ./series { Sample }
import ./synthetic { exact, mm, noisy, shifted, start, still }

fn rejected(samples: List<Sample>) -> List<Int> {
  kept = Set.of(remove([samples], [samples]).flat_map(it => it).map(it => it.day))
  samples.filter(it => not kept.has(it.day)).map(it => it.day - start)
}

test "bad days are removed, even at the ends and three in a row" {
  var record = noisy(still(600), 1)
  record = shifted(record, mm(30.0), 0, 1)
  record = shifted(record, mm(0.0, -1e9), 200, 203)
  record = shifted(record, mm(0.0, 0.0, 60.0), 599, 600)
  expect rejected(record) == [0, 200, 201, 202, 599]
}

test "the days beside a step are kept" {
  expect rejected(shifted(noisy(still(600), 2), mm(100.0), 300)).is_empty()
}

test "a noisy first year is judged by its own noise" {
  record = noisy(still(1_500), 3)
  early = noisy(record[..365], 4, white: 5.0, flicker: 0.0)
  expect rejected(early + record[365..]).is_empty()
}

test "two days outvote a third, and two that disagree are both removed" {
  record = shifted(noisy(still(103), 5), mm(1e3), 102)
  of_three: List<Segment> = [record[..100], record[100..]]
  of_two: List<Segment> = [record[..101], record[101..]]
  expect remove(of_three, of_three).map(it => it.size) == [100, 2]
  expect remove(of_two, of_two).map(it => it.size) == [101]
}

test "single visits a year apart aren't taken for blunders, though the station has moved" {
  visits = exact(2_000).filter(it => (it.day - start) % 365 == 0 or it.day - start > 1_900)
  expect not rejected(visits).any(day => 3 * 365 <= day <= 4 * 365)
}

// Each letter is a day from day 300 on: `.` is good, and `x` is 100 mm off.
fn with_pattern(pattern: Str, take record: List<Sample> = noisy(still(600), 6)) -> List<Sample> {
  for i, letter in pattern.bytes {
    if letter == 'x' { record = shifted(record, mm(100.0), 300 + i, 301 + i) }
  }

  record
}

test "bad days are removed even where they're the majority, and the good ones among them stay" {
  expect rejected(with_pattern("xxx.xxx.xx")) == [300, 301, 302, 304, 305, 306, 308, 309]
}

test "between two levels, the days that are kept change level just once" {
  after_jump = shifted(noisy(still(600), 6), mm(100.0), 306)
  expect rejected(with_pattern("xx.xx.", after_jump)) == [300, 301, 302, 303, 304, 305]
}

test "over a week with no four days that agree is all removed, and a shorter segment is outvoted" {
  record = with_pattern("...x...x")
  for (end, count) in [(307, 306), (308, 300)] {
    segments: List<Segment> = [record[..300], record[300..end]]
    expect remove(segments, segments).sum(it => it.size) == count
  }
}

test "brief visits aren't all removed for lack of four days, however fast the station moves" {
  visits = exact(4_000, mm(3_000.0)).filter(it => (it.day - start) % 365 < 3)
  expect rejected(visits).size <= 6
}
