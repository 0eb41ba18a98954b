fn antenna(day: Day) -> Mark { Mark { id: "antenna", day, is_equipment: true } }
fn quake(day: Day) -> Mark { Mark { id: "quake", day, is_equipment: false } }

fn step_with(marks: [Mark], handovers: [Day] = []) -> Step {
  between(marks, handovers, 10, 20, enu.zero, enu.zero)
}

test "a step's cause is whatever was recorded between its two days" {
  expect step_with([quake(15), antenna(9), antenna(21)]).cause == :earthquake
  expect step_with([antenna(11), antenna(19)]).cause == :equipment
  expect step_with([quake(15), antenna(15)]).cause == :equipment_and_earthquake
  expect step_with([quake(9), quake(21)]).cause == :unexplained
}

test "a step's day is unsure between its events, or all through an outage if it has none" {
  expect step_with([quake(17), antenna(12)])
    is Step { day: 12, unsure_from: 12, unsure_through: 17, .. }
  expect step_with([]) is Step { day: 20, unsure_from: 11, unsure_through: 19, .. }
}

test "a handover has its own step, or shares an event's as an equipment change would" {
  expect step_with([], [each(11, 20)]) is Step { cause: :handover, day: 20, .. }
  expect step_with([antenna(15)], [20]) is Step { cause: :equipment, day: 15, .. }
  expect step_with([quake(15)], [11]) is Step { cause: :equipment_and_earthquake, day: 15, .. }
  expect step_with([quake(15)], [10, 21]).cause == :earthquake
}
