import ./fixtures { antenna, quake }
import ./synthetic { start }

// The step between a made-up record's days 10 and 20.
fn step_with(marks: [Mark], handovers: [Int] = []) -> Step {
  between(marks, handovers.map(at => start + at), start + 10, start + 20, enu.zero, enu.zero)
}

fn Step.cause_and_day(self) -> (Cause, Int) { (@cause, @day - start) }
fn Step.unsure_days(self) -> (Int, Int) { (@unsure_from - start, @unsure_through - start) }

test "a step's cause is whatever was recorded between its two days" {
  expect step_with([quake(15), antenna(9), antenna(21)]).cause == :earthquake
  expect step_with([antenna(11), antenna(19)]).cause == :equipment
  expect step_with([quake(15), antenna(15)]).cause == :equipment_and_earthquake
  expect step_with([quake(9), quake(21)]).cause == :unexplained
}

test "a step's day is unsure between its events, or all through an outage if it has none" {
  (marked, plain) = (step_with([quake(17), antenna(12)]), step_with([]))
  expect marked.day == start + 12 and marked.unsure_days() == (12, 17)
  expect plain.day == start + 20 and plain.unsure_days() == (11, 19)
}

test "a handover has its own step, or shares an event's as an equipment change would" {
  expect step_with([], [each(11, 20)]).cause_and_day() == (:handover, 20)
  expect step_with([antenna(15)], [20]).cause_and_day() == (:equipment, 15)
  expect step_with([quake(15)], [11]).cause_and_day() == (:equipment_and_earthquake, 15)
  expect step_with([quake(15)], [10, 21]).cause == :earthquake
}
