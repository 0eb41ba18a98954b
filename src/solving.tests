import ./state { Solution }

fn after_saving(id: Str, outcome: Computed?) -> State {
  var state = State {}, tx = saved_state.fake_tx("", Moment.epoch())
  state.solutions.put("asked", Solution { title: "Test", requested_at: Moment.epoch() })
  save(edit state, edit tx, id, outcome)
  state
}

test "a computation that was stopped leaves its solution failed" {
  expect after_saving("asked", none).solutions.get("asked")?.status == :failed
}

test "a draft keeps the events' version from when its data was read, and a deleted one stays so" {
  computed = Computed { events_version: 7, results: [] }
  expect after_saving("asked", computed).solutions.get("asked")?.events_version == 7
  expect not after_saving("deleted", computed).solutions.has("deleted")
}
