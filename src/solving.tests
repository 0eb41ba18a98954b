import ./geodesy/solving { record }
import ./geodesy/synthetic { exact }
import ./state { Solution }

// Saves a result for the solution `id` and finishes it, in a State whose only solution is "asked".
fn after_saving(id: Str, events_version: Int?) -> State {
  var state = State {}, tx = saved_state.fake_tx("", Moment.epoch())
  state.solutions.put("asked", Solution { title: "Test", requested_at: Moment.epoch() })
  station = StationResult { centers: [], solved: network.solve([record(exact(1))])[0] }
  save(edit state, "asked", [("OLD", station)])
  clear(edit state, "asked")
  save(edit state, id, [("ZIMM", station)])
  finish(edit state, edit tx, id, events_version)
  state
}

test "a computation that was stopped leaves its solution failed" {
  expect after_saving("asked", none).solutions.get("asked")?.status == :failed
}

test "a draft has only its last try's results, and the events' version from that try" {
  state = after_saving("asked", 7)
  expect state.solutions.get("asked")?.events_version == 7
  expect state.results.size() == 1 and state.results.has(("asked", "ZIMM"))
}

test "nothing is saved for a solution that was deleted" {
  state = after_saving("deleted", 7)
  expect not state.solutions.has("deleted") and state.results.size() == 0
}
