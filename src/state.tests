// These break each of `State.rules` on purpose. The routes never do, so nothing else would notice
// if a rule were weakened.
import ./access { center_role, staff_role, technician_role }
import ./geodesy/network
import ./geodesy/fixtures { record }
import ./geodesy/synthetic { exact }

fn result_of(days: Size) -> StationResult {
  StationResult { centers: ["bern"], solved: network.solve([record(exact(days))])[0] }
}

const date = Date { year: 2020, month: 1, day: 1 }

fn station(name: Name) -> Station {
  Station { name, place: Place { latitude: 0.0, longitude: 0.0 } }
}

fn change_at(code: Str) -> Event {
  change = event.EquipmentChange { station: code, equipment: :antenna }
  Event { date, kind: :equipment_change(change), note: "" }
}

// Whether "ann" may make this edit with this role, in a State that has one published solution, one
// fresh draft, one stale one, one that's stamped ahead and one that's being computed.
fn is_allowed(role: Int, make_edit: fn(edit State)) -> Bool {
  var before = State { events_version: 1 }
  draft = Solution {
    title: "Test",
    requested_at: Moment.epoch(),
    status: :draft,
    events_version: 1,
  }

  before.solutions.put("final", Solution { ..draft, status: :published })
  before.solutions.put("fresh", draft)
  before.solutions.put("stale", Solution { ..draft, events_version: 0 })
  before.solutions.put("ahead", Solution { ..draft, events_version: 2 })
  before.solutions.put("busy", Solution { ..draft, status: :computing })
  for id in ["final", "fresh"] { before.results.put((id, "ZIMM"), result_of(5)) }
  before.stations.put("OLD", station("Old"))
  before.events.put("old", change_at("OLD"))

  var after = copy before, tx = saved_state.fake_tx("ann", Moment.epoch(), role: role)
  make_edit(edit after)
  saved_state.run_rules(before, after, edit tx)
  tx.broken_rule is none
}

fn set_status(edit state: State, id: Str, status: Status) {
  expect state.solutions.update(id, solution => { solution.status = status })
}

test "a published solution can't be edited, added to, unpublished or removed" {
  expect is_allowed(staff_role, state => state.results.put(("busy", "ZIMM"), result_of(6)))
  expect not is_allowed(staff_role, state => state.results.put(("final", "ZIMM"), result_of(6)))
  expect not is_allowed(staff_role, state => state.results.put(("final", "WAB2"), result_of(6)))
  expect not is_allowed(staff_role, state => state.results.remove(("final", "ZIMM")))
  expect not is_allowed(staff_role, state => set_status(edit state, "final", :draft))
  expect not is_allowed(staff_role, state => state.solutions.remove("final"))
}

test "only staff publish, and only a fresh draft" {
  expect is_allowed(staff_role, state => set_status(edit state, "fresh", :published))
  expect not is_allowed(staff_role, state => set_status(edit state, "stale", :published))
  expect not is_allowed(technician_role, state => set_status(edit state, "fresh", :published))
}

test "a draft isn't published along with a new event, or before it's computed" {
  expect not is_allowed(staff_role, state => set_status(edit state, "busy", :published))
  expect not is_allowed(staff_role, state => {
    set_status(edit state, "fresh", :published)
    state.events.put("new", change_at("ZIMM"))
  })
}

test "a stamp that's ahead of the count isn't made good by an event in the same change" {
  expect not is_allowed(staff_role, state => {
    set_status(edit state, "ahead", :published)
    state.events.put("new", change_at("ZIMM"))
  })
}

test "a draft can't be stamped again, computed again or given other results" {
  expect not is_allowed(staff_role, state => {
    expect state.solutions.update("stale", solution => { solution.events_version = 1 })
  })

  expect not is_allowed(staff_role, state => set_status(edit state, "fresh", :computing))
  expect not is_allowed(staff_role, state => state.results.put(("fresh", "ZIMM"), result_of(6)))
  expect not is_allowed(staff_role, state => state.results.remove(("fresh", "ZIMM")))
  expect is_allowed(staff_role, state => {
    state.solutions.remove("fresh")
    state.results.remove(("fresh", "ZIMM"))
  })
}

type Edit = add_event | alter_event | remove_event | alter_station | remove_station

// `add_to_change` adds one to the count before the rules run, so taking one away hides the change.
test "a change to an event or a station can't go uncounted, and the count never falls" {
  (chosen, hides_it) = (each(Edit.all), each(false, true))
  is_kept = is_allowed(staff_role, state => {
    match chosen {
      :add_event => state.events.put("new", change_at("ZIMM"))
      :alter_event => state.events.put("old", change_at("ZIMM"))
      :remove_event => state.events.remove("old")
      :alter_station => state.stations.put("OLD", station("Renamed"))
      :remove_station => state.stations.remove("OLD")
    }

    if hides_it { state.events_version -= 1 }
  })

  expect is_kept == not hides_it
  expect not is_allowed(staff_role, state => { state.events_version -= 1 })
}

test "stations, positions and events each have their own writers" {
  for role in [0, center_role, technician_role, staff_role] {
    expect is_allowed(role, state => state.stations.put("ZIMM", station("Z")))
      == (role == staff_role)
    expect is_allowed(role, state => state.events.put("new", change_at("ZIMM")))
      == (role >= technician_role)
    expect is_allowed(role, state => state.positions.put(("ZIMM", "ann", date), []))
      == (role == center_role)
    expect not is_allowed(role, state => state.positions.put(("ZIMM", "bern", date), []))
  }
}
