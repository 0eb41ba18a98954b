import ./noise
import ./synthetic { exact, is_near, mm, noisy, shifted, start, still }

fn filtered(records: [List<Sample>]) -> List<List<Sample>> {
  remove(records, records.map(it => analysis.analyze(it, [])))
}

// Stations with 1 mm of noise of their own, and 5 mm that they share.
fn network(count: Size) -> List<List<Sample>> {
  common = noisy(exact(1_000), 99, white: 5.0, flicker: 0.0)
  List.filled_by(count, seed => noisy(common, seed, flicker: 0.0))
}

fn scatter(record: List<Sample>) -> F64 { noise.daily_variance([record]).east.sqrt() }

test "the shared wobble is removed, and each station's own noise stays" {
  records = network(8)
  expect records.all(it => scatter(it) > 4.5)
  expect filtered(records).all(it => 0.95 < scatter(it) < 1.25)
}

test "a jump that the wobble hid is found once it's removed, and only at its own station" {
  var records = network(8)
  records[0] = shifted(records[0], mm(7.0), 500)
  expect analysis.analyze(records[0], []).cuts.is_empty()
  cuts = filtered(records).map(it => analysis.analyze(it, []).cuts)
  expect cuts[0] == [start + 500] and cuts[1..].all(it => it.is_empty())
}

test "a bad day for the whole network is mended, and one station's stays its own" {
  var records = List.filled(4, shifted(still(200), mm(80.0), 50, 51))
  records[0] = shifted(records[0], mm(500.0), 90, 91)
  after = filtered(records)
  expect after.all(it => is_near(it[50].position, enu.zero, 1e-9))
  expect after.map(it => it[90].position.east) == [500.0, 0.0, 0.0, 0.0]
}

test "three stations are too few to tell a shared wobble from one of their own" {
  records = network(3)
  expect filtered(records) == records
}

test "a station's own residual is left out of the median" (own: i8, first: i8, rest: List<i8>) {
  others = (rest + [first]).map(n => F64(n))
  rising = (others + [F64(own)]).sorted_by(it => it)
  expect median_without(rising, F64(own)) == enu.median(others.map(it => mm(it))).east
}
