fn span(from: Day, count: Size, step: Int = 1) -> List<Day> {
  List.filled_by(count, i => from + i * step)
}

expect to_runs([]).is_empty()

expect to_runs([3, 4, 5, 7, 9, 10])
  == [Run { from: 3, through: 5 }, Run { from: 7, through: 7 }, Run { from: 9, through: 10 }]

test "a rate takes 913 days" {
  expect not is_long_enough_for_rate([]) and not is_long_enough_for_rate(span(0, 912))
  expect is_long_enough_for_rate(span(0, 913))
  expect is_long_enough_for_rate(span(0, 132, step: 7))
}

test "a stray day or a long outage doesn't make a record long" {
  expect not is_long_enough_for_rate([0] + span(5_000, 800))
  expect not is_long_enough_for_rate(span(0, 200) + span(3_000, 200))
  expect is_long_enough_for_rate(span(0, 442) + span(3_000, 442))
  expect not is_long_enough_for_rate(span(0, 442) + span(3_000, 441))
}
