import random
import ./synthetic { exact, is_near, mm, shifted, start }

fn from(center: Str, samples: [Sample], bias: Enu = enu.zero) -> CenterRecord {
  CenterRecord { center, samples: shifted(samples, bias, 0) }
}

fn samples_of(records: [CenterRecord], equipment_changes: [Day]) -> List<Sample> {
  combine(records, equipment_changes).samples
}

fn is_same(a: [Sample], b: [Sample]) -> Bool {
  a.size == b.size and every i in 0..a.size {
    a[i].day == b[i].day and is_near(a[i].position, b[i].position, 1e-5)
  }
}

test "biased centers that overlap make no step" {
  all = exact(300)
  records = [
    from("c", all[240..], mm(-9.0)),
    from("b", all[130..260], mm(4.0, 1.0, 7.0)),
    from("a", all[..150]),
  ]
  expect is_same(samples_of(records, []), all)
}

test "the reference is the first center with 30 days, or the first of all if none has" {
  all = exact(100)
  for (first, second, bias) in [(30, 100, 7.0), (29, 100, 0.0), (29, 35, 0.0), (20, 34, 7.0)] {
    records = [from("a", all[5..second]), from("b", all[..first], mm(7.0))]
    expect is_same(samples_of(records, []), shifted(all[..second], mm(bias), 0))
  }
}

test "a short record links two longer ones that don't meet" {
  all = exact(300)
  records = [
    from("a", all[..160]),
    from("b", all[160..], mm(6.0)),
    from("c", all[140..180], mm(-3.0)),
  ]
  expect is_same(samples_of(records, []), all)
}

test "two centers outvote a third's blunder" {
  all = exact(50)
  expect is_same(
    samples_of([from("a", shifted(all, mm(1e4), 7, 8)), from("b", all), from("c", all)], []),
    all,
  )
}

test "a center that shares too few days is taken as it is" {
  all = exact(100)
  expect is_same(
    samples_of([from("a", all[..60]), from("b", all[60..], mm(5.0))], []),
    shifted(all, mm(5.0), 60),
  )
  expect samples_of([], []).is_empty()
}

test "a center keeps its usual shift where it has too few days to compare, or is alone" {
  all = exact(300)
  records = [from("a", all[..205]), from("b", all[150..], mm(6.0))]
  expect is_same(samples_of(records, [start + 250, start + 200]), all)
}

test "a record comes out in order of day, however it came in" {
  all = exact(30)
  expect is_same(samples_of([from("a", all.reversed())], []), all)
  expect is_same(samples_of([from("a", all.reversed()), from("b", all)], []), all)
}

type Offset = Int where 0 <= it <= 60

test "a record has each day that any center posted, once" (
  periods: List<(Offset, Offset)>,
  changes: List<Offset>,
) {
  all = exact(60)
  records = periods.map(((a, b)) => from("{a}", all[min(a, b)..max(a, b)], mm(F64(b))))
  posted = Set.of(records.flat_map(it => it.samples.map(sample => sample.day)))
  expect samples_of(records, changes.map(at => start + at)).map(it => it.day)
    == posted.keys().sorted()
}

// README.md's rules, worked out slowly from each center's days. Center `c` is `c` millimeters off.
fn plain_combine(days: [List<Day>]) -> Combined {
  all = List.filled_by(days.size, c => c).filter(c => not days[c].is_empty())
  var group = List.filled_by(days.size, c => c)
  for _ in all {
    for a in all {
      for b in all {
        if days[a].count(day => days[b].has(day)) >= 10 { group[a] = min(group[a], group[b]) }
      }
    }
  }

  reference = first_with_30(all, days) else return Combined { samples: [], handovers: [] }
  var samples = List<Sample>(), sources = List<Int>()
  for day in Set.of(days.flat_map(it => it)).keys().sorted() {
    posting = all.filter(c => days[c].has(day)).map(c => group[c])
    source = if posting.has(group[reference]) {
      group[reference]
    } else {
      group[first_of(all.filter(c => posting.has(group[c])), days) else panic("one posted it")]
    }

    followed = first_with_30(all.filter(c => group[c] == source), days) else panic("it has one")
    samples.push(Sample { day, position: mm(F64(followed)) })
    sources.push(source)
  }

  var handovers = List<Day>()
  for i in 1..samples.size {
    is_end = [sources[..i].last_items(30), sources[i..].first_items(30)].any(
      side => side.count(it => it == side[0] and it != group[reference]) == 30
    )
    if sources[i] != sources[i - 1] and is_end { handovers.push(samples[i].day) }
  }

  Combined { samples, handovers }
}

fn first_of(centers: [Int], days: [List<Day>]) -> Int? { centers.min_by(c => (days[c][0], c)) }

fn first_with_30(centers: [Int], days: [List<Day>]) -> Int? {
  first_of(centers.filter(c => days[c].size >= 30), days) else first_of(centers, days)
}

// Runs begin and end near multiples of ten, so that ties and both limits are often met.
test "groups, precedence and handovers are as the plain rules have them" {
  var rng = random.new(1), with_handovers = 0
  for _ in 0..4_000 {
    var days = List<List<Day>>()
    for _ in 0..2 + rng.below(4) {
      var own = Set<Day>()
      for _ in 0..rng.below(3) {
        first = 10 * rng.below(12) + rng.below(2)
        for day in first..first + 10 * rng.below(6) + rng.below(3) - 1 { own.add(day) }
      }

      days.push(own.keys().sorted())
    }

    records = List.filled_by(days.size, c => CenterRecord {
      center: "{c}",
      samples: days[c].map(day => Sample { day, position: mm(F64(c)) }),
    })

    expected = plain_combine(days)
    expect combine(records.reversed(), []) == expected
    if not expected.handovers.is_empty() { with_handovers += 1 }
  }

  expect with_handovers > 400
}

type Forties = Int where 0 <= it < 12
type Into = Int where 4 <= it <= 36
type Shift = Int where 10 <= it <= 2_000
type Count = Int where 2 <= it <= 4

// Centers begin and end, and antennas are changed, on multiples of 40 days. Any center may shift.
test "a center's shift changes no day before it" (
  periods: [(Forties, Forties, i8); 4],
  count: Count,
  changes: [Forties?; 2],
  when: (Forties, Into),
  size: Shift,
) {
  records = List.filled_by(count, c => {
    (a, b, bias) = periods[c]
    from("{c}", exact(480)[40 * min(a, b)..40 * max(a, b) + 40], mm(F64(bias)))
  })

  (at, days) = (40 * when.0 + when.1, changes.filter_map(it => start + 40 * try it))
  expected = samples_of(records, days).filter(it => it.day < start + at)
  for c in 0..count {
    var moved = copy records
    moved[c].samples = shifted(moved[c].samples, mm(F64(size), 0.0, -F64(size)), at)
    expect is_same(samples_of(moved, days).filter(it => it.day < start + at), expected)
  }
}

test "two centers still outvote a third's bad week, or its late shift, even if it's the reference" {
  all = exact(300)
  wrong = each(shifted(all, mm(1e4), 20, 27), shifted(all, mm(30.0), 200))
  expect is_same(samples_of([from("a", wrong), from("b", all), from("c", all)], []), all)
}

test "a second center's bad first week doesn't set its bias for good" {
  all = exact(300)
  records = [from("a", all[..200]), from("b", shifted(all[100..], mm(1e4), 100, 107), mm(6.0))]
  expect is_same(samples_of(records, []), all)
}

test "a bias that an antenna changed while the reference was away holds from that change" {
  all = exact(400)
  away = all.filter(it => not (50 <= it.day - start < 200))
  records = [from("a", away), from("b", shifted(all, mm(8.0), 100))]
  expect is_same(samples_of(records, [start + 100]), all)
}
