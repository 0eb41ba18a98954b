import ./synthetic { exact, mm, noisy, shifted, start, still }

fn rejected(samples: List<Sample>) -> List<Int> {
  kept = Set.of(remove([samples], [samples]).flat_map(it => it).map(it => it.day))
  samples.filter(it => not kept.has(it.day)).map(it => it.day - start)
}

test "bad days are removed, even at the ends and three in a row" {
  var record = noisy(still(600), 1)
  record = shifted(record, mm(30.0), 0, 1)
  record = shifted(record, mm(0.0, -1e9), 200, 203)
  record = shifted(record, mm(0.0, 0.0, 60.0), 599, 600)
  expect rejected(record) == [0, 200, 201, 202, 599]
}

test "the days beside a step are kept" {
  expect rejected(shifted(noisy(still(600), 2), mm(100.0), 300)).is_empty()
}

test "a noisy first year is judged by its own noise" {
  record = noisy(still(1_500), 3)
  early = noisy(record[..365], 4, white: 5.0, flicker: 0.0)
  expect rejected(early + record[365..]).is_empty()
}

test "two days outvote a third, and two that disagree are both removed" {
  record = shifted(noisy(still(103), 5), mm(1e3), 102)
  of_three: List<Segment> = [record[..100], record[100..]]
  of_two: List<Segment> = [record[..101], record[101..]]
  expect remove(of_three, of_three).map(it => it.size) == [100, 2]
  expect remove(of_two, of_two).map(it => it.size) == [101]
}

test "single visits a year apart aren't taken for blunders, though the station has moved" {
  visits = exact(2_000).filter(it => (it.day - start) % 365 == 0 or it.day - start > 1_900)
  expect not rejected(visits).any(day => 3 * 365 <= day <= 4 * 365)
}
