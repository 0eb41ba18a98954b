test "the median is the middle of the sorted values" (first: u8, rest: List<u8>) {
  values = (rest + [first]).map(n => F64(n))
  in_order = values.sorted_by(it => it)
  expected = (in_order[(values.size - 1) / 2] + in_order[values.size / 2]) / 2.0
  expect median(values.map(it => Enu { east: it, north: -it, height: 1.0 }))
    == Enu { east: expected, north: -expected, height: 1.0 }
}
