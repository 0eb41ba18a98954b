import ./fixtures { record }
import ./locate { locate }
import ./network
import ./noise
import ./synthetic { exact, is_near, mm, noisy, shifted, start, still }

fn filtered(records: [List<Sample>]) -> List<List<Sample>> {
  remove(records, records.map(it => analysis.analyze(it, [])))
}

// Stations with 1 mm of noise of their own, and 5 mm that they share.
fn wobbling(count: Size) -> List<List<Sample>> {
  common = noisy(exact(1_000), 99, white: 5.0, flicker: 0.0)
  List.filled_by(count, seed => noisy(common, seed, flicker: 0.0))
}

fn scatter(samples: List<Sample>) -> F64 { noise.daily_variance([samples]).east.sqrt() }

test "the shared wobble is removed, and each station's own noise stays" {
  records = wobbling(8)
  expect records.all(it => scatter(it) > 4.5)
  expect filtered(records).all(it => 0.95 < scatter(it) < 1.25)
}

test "a jump that the wobble hid is found once it's removed, and only at its own station" {
  var records = wobbling(8)
  records[0] = shifted(records[0], mm(7.0), 500)
  expect analysis.analyze(records[0], []).cuts.is_empty()
  cuts = filtered(records).map(it => analysis.analyze(it, []).cuts)
  expect cuts[0] == [start + 500] and cuts[1..].all(it => it.is_empty())
}

test "a bad day for the whole network is mended, and one station's stays its own" {
  var records = List.filled(4, shifted(still(200), mm(80.0), 50, 51))
  records[0] = shifted(records[0], mm(500.0), 90, 91)
  after = filtered(records)
  expect after.all(it => is_near(it[50].position, enu.zero, 1e-9))
  expect after.map(it => it[90].position.east) == [500.0, 0.0, 0.0, 0.0]
}

test "three stations are too few to tell a shared wobble from one of their own" {
  records = wobbling(3)
  expect filtered(records) == records
}

test "a station's own residual is left out of the median" (own: i8, first: i8, rest: List<i8>) {
  others = (rest + [first]).map(n => F64(n))
  rising = (others + [F64(own)]).sorted_by(it => it)
  expect median_without(rising, F64(own)) == enu.median(others.map(it => mm(it))).east
}

test "a week's error that the whole network shares is removed, and isn't a jump at each station" {
  records =
    List.filled_by(6, seed => record(shifted(noisy(exact(1_200), seed), mm(15.0), 600, 607)))
  for solved in network.solve(records) {
    expect solved.model is some(found)
      and found.steps.is_empty()
      and locate(found, start + 1_100).warnings.is_empty()
  }
}

type Inside = Int where 100 <= it < 500
type Brief = Int where 1 <= it <= 30

// Whether each station has a step across each of its `offsets`, and no other.
fn has_steps(records: [List<Sample>], offsets: fn(Int) -> List<Int>) -> Bool {
  for s, solved in network.solve(records.map(it => record(it))) {
    (found, expected) = (solved.model?.steps else [], offsets(s))
    if found.size != expected.size { return false }
    for k, step in found {
      if not (step.before < start + expected[k] <= step.after) { return false }
    }
  }

  true
}

fn six_stations() -> List<List<Sample>> { List.filled_by(6, seed => noisy(exact(600), seed)) }

// The first station also has a jump of its own, in the middle of the shared error.
fn has_only_own_jump(stations: [List<Sample>], shared_error: Enu, at: Int, length: Int) -> Bool {
  var records = stations.map(it => shifted(it, shared_error, at, at + length))
  records[0] = shifted(records[0], mm(0.0, 60.0), at + length / 2)
  has_steps(records, s => if s == 0 { [at + length / 2] } else { [] })
}

test "a shared error of up to a month makes no step and hides no station's own" (
  at: Inside,
  length: Brief,
  size: (i8, i8, i16),
) {
  shared_error = mm(F64(size.0), F64(size.1), F64(size.2))

  // Noise decides whether these look like jumps, so the next test counts them.
  if 2.0 < Enu { ..shared_error, height: shared_error.height / 3.0 }.largest() < 12.0 { return }
  expect has_only_own_jump(six_stations(), shared_error, at, length)
}

test "a shared error that's barely a jump seldom makes one" {
  stations = six_stations()
  var misses = 0
  for size in 3..12 {
    for length in [4, 7, 14, 30] {
      for at in 100..500 by 100 {
        if not has_only_own_jump(stations, mm(F64(size)), at, length) { misses += 1 }
      }
    }
  }

  expect misses <= 14  // That's a tenth of them.
}

test "a brief shift at up to half of the stations is theirs alone" (at: Inside) {
  (count, length) = (each(1, 3), each(4, 30))
  var records = six_stations()
  for s in 0..count {
    records[s] = shifted(records[s], mm(0.0, 0.0, 90.0), at, at + length)
  }

  expect has_steps(records, s => if s < count { [at, at + length] } else { [] })
}

// It may be an earthquake that nobody recorded, and its aftershock.
test "a shared shift that doesn't come back is a jump at every station" (at: Inside) {
  records = six_stations().map(it => shifted(shifted(it, mm(40.0), at), mm(30.0), at + 10))
  expect has_steps(records, _ => [at, at + 10])
}
