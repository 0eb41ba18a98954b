import ./geodesy/event { Earthquake, EquipmentChange, Event, Kind }
import ./geodesy/locate { locate }
import ./geodesy/model { Model }
import ./geodesy/place { Place }
import ./geodesy/fixtures { record }
import ./geodesy/synthetic { exact, is_near, mm, noisy, shifted, start, truth }
import ./replies { date_of }
import ./state { Solution, Station }

// Saves a result for the solution `id` and finishes it, in a State whose only solution is "asked".
fn after_saving(id: Str, events_version: Int?) -> State {
  var state = State {}, tx = saved_state.fake_tx("", Moment.epoch())
  state.solutions.put("asked", Solution { title: "Test", requested_at: Moment.epoch() })
  station = StationResult { centers: [], solved: network.solve([record(exact(1))])[0] }
  save(edit state, "asked", [("OLD", station)])
  clear(edit state, "asked")
  save(edit state, id, [("ZIMM", station)])
  finish(edit state, edit tx, id, events_version)
  state
}

test "a computation that was stopped leaves its solution failed" {
  expect after_saving("asked", none).solutions.get("asked")?.status == :failed
}

test "a draft has only its last try's results, and the events' version from that try" {
  state = after_saving("asked", 7)
  expect state.solutions.get("asked")?.events_version == 7
  expect state.results.size() == 1 and state.results.has(("asked", "ZIMM"))
}

test "nothing is saved for a solution that was deleted" {
  state = after_saving("deleted", 7)
  expect not state.solutions.has("deleted") and state.results.size() == 0
}

// Solves one station from what its centers posted, with a new antenna on each of `changes` and an
// earthquake on each of `quakes`.
fn model_from(posted: [List<Sample>], changes: [Int], quakes: [Int] = []) -> Model {
  var state = State {}
  place = Place { latitude: 46.0, longitude: 8.0 }
  state.stations.put("ZIMM", Station { name: "Z", place })
  for center, samples in posted {
    for month in samples.chunks_by(it => date_of(it.day).with_day(1)) {
      state.positions.put(("ZIMM", "{center}", date_of(month[0].day).with_day(1)), month.map(it => {
        Enu { east, north, height } = it.position.times(0.001)
        Position { date: date_of(it.day), east, north, height }
      }))
    }
  }

  change = Kind.equipment_change(EquipmentChange { station: "ZIMM", equipment: :antenna })
  quake = Kind.earthquake(Earthquake { epicenter: place, magnitude: 6.0, radius_km: 100.0 })
  for id, (offset, kind) in changes.map(at => (at, change)) + quakes.map(at => (at, quake)) {
    state.events.put("{id}", Event { date: date_of(start + offset), kind, note: "" })
  }

  solve(gather(state)).results[0].1.solved.model else panic("the record has a usable day")
}

// Counts in twenties of days, so that centers which meet share enough days to be compared.
type Score = Int where 0 <= it < 60

test "whatever each center makes of an antenna change, the ground moves the same" (
  handover: (Score, Score),
  third: (Score, Score),
  changes: [(Score, [i8; 3]); 2],
) {
  // One center hands over to another, with an overlap, and a third comes and goes.
  periods = [
    (0, max(handover.0, handover.1)),
    (min(handover.0, handover.1), 59),
    (min(third.0, third.1), max(third.0, third.1)),
  ]

  real = noisy(exact(1_200), 9)
  plain = List.filled_by(3, c => {
    own = shifted(noisy(real, c, white: 0.5, flicker: 0.0), mm(4.0 * F64(c), 0.0, -7.0 * F64(c)), 0)
    copy own[20 * periods[c].0..20 * (periods[c].1 + 1)]
  })

  var stepped = copy plain
  for (at, sizes) in changes {
    for c, size in sizes {
      stepped[c] = shifted(stepped[c], mm(F64(size), 0.0, F64(size)), 20 * at)
    }
  }

  days = changes.map(((at, _)) => 20 * at)
  expect is_near(movement(model_from(stepped, days)), movement(model_from(plain, days)), 1e-3)
}

fn movement(found: Model) -> Enu {
  locate(found, start + 1_199).ground.minus(locate(found, start).ground)
}

type Tens = Int where 0 <= it <= 4
type Extra = Int where 0 <= it <= 200

// They all have days 40 to 49, and each goes on for some more.
test "however many days each center posts, coordinates follow the first that has 30" (
  drawn: [(Tens, Extra); 3],
) {
  periods = drawn.map(((tens, extra)) => (10 * tens, 50 + extra))
  biases = [mm(30.0), mm(0.0, -8.0), mm(-5.0, 0.0, 12.0)]
  posted = List.filled_by(3, c => shifted(exact(periods[c].1)[periods[c].0..], biases[c], 0))
  least = if posted.any(it => it.size >= 30) { 30 } else { 0 }
  var reference: Int? = none
  for c, own in posted {
    if own.size < least { continue }
    if reference is some(best) and periods[best].0 <= periods[c].0 { continue }
    reference = c
  }

  expected = truth(start + 45).plus(biases[reference else panic("one has enough days")])
  expect is_near(locate(model_from(posted, []), start + 45).ground, expected, 0.5)
}

type Center = Int where 0 <= it < 4
type Overlap = Int where -15 <= it <= 15
type Turn = Int where 1 <= it < 8
type Beside = Int where -20 <= it <= 20

// Four centers take turns of 150 days. Each turn runs on into the next, or ends short of it.
test "however centers take turns, their biases move neither the ground nor the rate" (
  turns: [(Center, Overlap); 8],
  biases: [(i8, i16); 4],
  quake: (Turn, Beside),
) {
  real = noisy(exact(1_200), 9)
  plain = List.filled_by(4, c => real.filter(it => any k, (center, overlap) in turns {
    center == c and 150 * k <= it.day - start < 150 * (k + 1) + overlap
  }))

  biased = List.filled_by(4, c => {
    shifted(plain[c], mm(F64(biases[c].0) / 10.0, 0.0, F64(biases[c].1)), 0)
  })

  quakes = [150 * quake.0 + quake.1]
  (found, expected) = (model_from(biased, [], quakes), model_from(plain, [], quakes))
  expect is_near(movement(found), movement(expected), 1e-3)
  expect is_near(found.curve[0], expected.curve[0], 1e-3)

  // Nor do they cost a day, make a jump or add a warning.
  expect found.used == expected.used
  expect found.steps.map(it => (it.day, it.cause)) == expected.steps.map(it => (it.day, it.cause))
  for day in start..start + 1_200 {
    expect locate(found, day).warnings == locate(expected, day).warnings
  }
}
