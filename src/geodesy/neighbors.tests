import ./synthetic { mm }

// Stations 56 km apart along a meridian, with these eastward rates.
fn line_of(rates: [F64], sigma: F64 = 0.1) -> List<Moving> {
  List.filled_by(rates.size, i => Moving {
    code: "S{i}",
    place: Place { latitude: 40.0 + 0.5 * F64(i), longitude: 8.0 },
    rate: Rate { value: mm(rates[i]), sigma: mm(sigma, sigma, sigma) },
  })
}

fn unlike(all: [Moving]) -> List<Text> {
  all.filter(it => compare(it, all)?.is_unlike() == true).map(it => it.code)
}

test "an odd station is singled out, and doesn't make its neighbors look odd" {
  all = line_of([20.0, 26.0, 20.1, 19.9])
  expect unlike(all) == ["S1"]
  expect compare(all[1], all) is some(it) and it.their_rate == mm(20.0) and it.difference == mm(6.0)
  expect compare(all[0], all)?.neighbors == ["S1", "S2", "S3"]
}

test "a difference that's tiny, uncertain or part of a regional slope isn't reported" {
  expect unlike(line_of([20.0, 20.9, 20.0, 20.0], sigma: 0.01)).is_empty()
  expect unlike(line_of([20.0, 26.0, 20.1, 19.9], sigma: 2.0)).is_empty()
  expect unlike(line_of(List.filled_by(12, i => F64(i)))).is_empty()
}

test "a station is compared with three to eight others, within 300 km" {
  three = line_of([20.0, 50.0, 20.0])
  expect compare(three[1], three) is none
  many = line_of(List.filled(20, 20.0))
  expect compare(many[0], many)?.neighbors.size == 5
    and compare(many[10], many)?.neighbors.size == 8
}
