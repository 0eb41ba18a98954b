import ./synthetic { exact, is_near, mm, shifted, start }

fn from(center: Str, samples: [Sample], bias: Enu = enu.zero) -> CenterRecord {
  CenterRecord { center, samples: shifted(samples, bias, 0) }
}

fn is_same(a: [Sample], b: [Sample]) -> Bool {
  a.size == b.size and every i in 0..a.size {
    a[i].day == b[i].day and is_near(a[i].position, b[i].position, 1e-5)
  }
}

test "a handover between biased centers makes no step" {
  all = exact(300)
  records = [
    from("c", all[240..], mm(-9.0)),
    from("b", all[130..260], mm(4.0, 1.0, 7.0)),
    from("a", all[..150]),
  ]
  expect is_same(combine(records, []), all)
}

test "the reference is the first center with 30 days, or the first of all if none has" {
  all = exact(100)
  for (first, second, bias) in [(30, 100, 7.0), (29, 100, 0.0), (29, 35, 0.0), (20, 34, 7.0)] {
    records = [from("a", all[5..second]), from("b", all[..first], mm(7.0))]
    expect is_same(combine(records, []), shifted(all[..second], mm(bias), 0))
  }
}

test "a short record links two longer ones that don't meet" {
  all = exact(300)
  records = [
    from("a", all[..160]),
    from("b", all[160..], mm(6.0)),
    from("c", all[140..180], mm(-3.0)),
  ]
  expect is_same(combine(records, []), all)
}

test "two centers outvote a third's blunder" {
  all = exact(50)
  expect is_same(
    combine([from("a", shifted(all, mm(1e4), 7, 8)), from("b", all), from("c", all)], []),
    all,
  )
}

test "a center that shares too few days is taken as it is" {
  all = exact(100)
  expect is_same(
    combine([from("a", all[..60]), from("b", all[60..], mm(5.0))], []),
    shifted(all, mm(5.0), 60),
  )
  expect combine([], []).is_empty()
}

test "a center keeps its usual shift where it has too few days to compare, or is alone" {
  all = exact(300)
  records = [from("a", all[..205]), from("b", all[150..], mm(6.0))]
  expect is_same(combine(records, [start + 250, start + 200]), all)
}

test "a record comes out in order of day, however it came in" {
  all = exact(30)
  expect is_same(combine([from("a", all.reversed())], []), all)
  expect is_same(combine([from("a", all.reversed()), from("b", all)], []), all)
}

type Offset = Int where 0 <= it <= 60

test "a record has each day that any center posted, once" (
  periods: List<(Offset, Offset)>,
  changes: List<Offset>,
) {
  all = exact(60)
  records = periods.map(((a, b)) => from("{a}", all[min(a, b)..max(a, b)], mm(F64(b))))
  posted = Set.of(records.flat_map(it => it.samples.map(sample => sample.day)))
  expect combine(records, changes.map(at => start + at)).map(it => it.day) == posted.keys().sorted()
}
