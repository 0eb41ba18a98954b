// These break each of `State.rules` on purpose. The routes never do, so nothing else would notice
// if a rule were weakened.
import ./access { center_role, staff_role, technician_role }
import ./geodesy/network
import ./geodesy/solving { record }
import ./geodesy/synthetic { exact }

fn result_of(days: Size) -> StationResult {
  StationResult { centers: ["bern"], solved: network.solve([record(exact(days))])[0] }
}

// Whether "ann" may make this edit with this role, in a State that has one published solution, one
// fresh draft and one stale one.
fn is_allowed(role: Int, make_edit: fn(edit State)) -> Bool {
  var before = State { events_version: 1 }
  draft = Solution {
    title: "Test",
    requested_at: Moment.epoch(),
    status: :draft,
    events_version: 1,
  }

  before.solutions.put("final", Solution { ..draft, status: :published })
  before.solutions.put("fresh", draft)
  before.solutions.put("stale", Solution { ..draft, events_version: 0 })
  for id in ["final", "fresh"] { before.results.put((id, "ZIMM"), result_of(5)) }

  var after = copy before, tx = saved_state.fake_tx("ann", Moment.epoch(), role: role)
  make_edit(edit after)
  saved_state.run_rules(before, after, edit tx)
  tx.broken_rule is none
}

fn set_status(edit state: State, id: Str, status: Status) {
  expect state.solutions.update(id, solution => { solution.status = status })
}

test "a published solution can't be edited, added to, unpublished or removed" {
  expect is_allowed(staff_role, state => state.results.put(("fresh", "ZIMM"), result_of(6)))
  expect not is_allowed(staff_role, state => state.results.put(("final", "ZIMM"), result_of(6)))
  expect not is_allowed(staff_role, state => state.results.put(("final", "WAB2"), result_of(6)))
  expect not is_allowed(staff_role, state => state.results.remove(("final", "ZIMM")))
  expect not is_allowed(staff_role, state => set_status(edit state, "final", :draft))
  expect not is_allowed(staff_role, state => state.solutions.remove("final"))
}

test "only staff publish, and only a fresh draft" {
  expect is_allowed(staff_role, state => set_status(edit state, "fresh", :published))
  expect not is_allowed(staff_role, state => set_status(edit state, "stale", :published))
  expect not is_allowed(technician_role, state => set_status(edit state, "fresh", :published))
}

test "stations, positions and events each have their own writers" {
  (date, place) = (Date { year: 2020, month: 1, day: 1 }, Place { latitude: 0.0, longitude: 0.0 })
  change = event.EquipmentChange { station: "ZIMM", equipment: :antenna }
  recorded = Event { date, kind: :equipment_change(change), note: "" }
  for role in [0, center_role, technician_role, staff_role] {
    expect is_allowed(role, state => state.stations.put("ZIMM", Station { name: "Z", place }))
      == (role == staff_role)
    expect is_allowed(role, state => state.events.put("id", recorded)) == (role >= technician_role)
    expect is_allowed(role, state => state.positions.put(("ZIMM", "ann", date), []))
      == (role == center_role)
    expect not is_allowed(role, state => state.positions.put(("ZIMM", "bern", date), []))
  }
}
