// Computes a solution in the background, since a national network takes too long for a request.
import cores
import error
import tasks
import server/http
import server/jobs
import server/rules
import server/saved_state { Tx }
import ./geodesy/centers { CenterRecord, Combined }
import ./geodesy/confirmations
import ./geodesy/enu { Enu }
import ./geodesy/network
import ./geodesy/series { Sample }
import ./geodesy/station_record { Record }
import ./geodesy/steps
import ./state { Position, State, StationResult, database }

// A job holds its solution's id.
pub data Queue {}
pub Queue is jobs.Queue { name = "solutions" }

pub fn add_worker(edit router: http.Router<Text>) {
  options = jobs.Options {
    max_concurrent: 1,
    try_timeout: 2h,
    limits: tasks.Limits { cpu: :total(2h) },
  }

  router.background(() => Queue {}.run(database, :exact, job => run(job.value), finish, options))
}

// Both of these cross between tasks, where a proof only knows their types. So each names the State
// that it came from as its `source`, and claims to have that State's events and its count of them.
type Inputs {
  source: ProofOnly<State>,
  events_version: Int,
  records: List<Record>,
  centers: List<List<Text>>,
}
  claim @events_version == @source.events_version
  claim every record in @records {
    steps.are_marks_of(record.marks, @source.events.entries(), record.code)
      and confirmations.are_all_of(record.confirmed, @source.events.entries(), record.code)
  }

  claim every record in @records { series.is_in_order(record.samples) }

type Computed {
  source: ProofOnly<State>,
  events_version: Int,
  results: List<(Text, StationResult)>,
}
  claim @events_version == @source.events_version
  claim every (code, station) in @results {
    if station.solved.model is some(model) {
      steps.are_marks_of(model.marks, @source.events.entries(), code)
        and confirmations.are_all_of(model.confirmed, @source.events.entries(), code)
    }
  }

// A national network's results are too large for one change.
const stations_per_change = 10

// Computes and saves a solution's results, which nobody can read until `finish` makes it a draft.
// Returns the version of the events that it used, or none if it failed.
fn run(id: Str) -> Int? {
  // What's saved and the version that's returned come from one computation.
  claim compute.calls.size <= 1
  claim before save(_, saved_id, batch) {
    saved_id == id and any compute() returned some(computed) {
      every item in batch {
        any made in computed.results { identical(item, made) }
      }
    }
  }

  claim if succeeds and result is some(version) {
    any compute() returned some(computed) { computed.events_version == version }
  }

  claim before compute() {
    any clear(_, cleared_id) returned _ { cleared_id == id }
  }

  // An earlier try may have saved some results, from data that has changed since.
  database.change(rules.no_caller(), (state, _) => clear(edit state, id))
  computed = try compute()
  for batch in computed.results.chunks(stations_per_change) {
    database.change(rules.no_caller(), (state, _) => save(edit state, id, batch))
  }

  computed.events_version
}

// Returns none if the computation was stopped, as for lack of memory. The same data would stop it
// again, so it's not retried.
fn compute() -> Computed? {
  claim before gather(state) {
    any saved_state.Database<State>.state(_) returned saved { identical(saved, state) }
  }

  snapshot = database.state()
  computed = tasks.isolated(limits: tasks.Limits { cpu: :total(1h) }, () => {
    inputs = try cores.compute(() => Frozen.of(gather(snapshot)))
    cores.compute(() => solve(inputs))
  }) catch report {
    Log.line("a solution couldn't be computed: {report}")
    return none
  }

  some(computed else fail error.new(503, "the computation was interrupted"))
}

fn gather(state: State) -> Inputs {
  claim identical(result.source, state)

  events = state.events.all().to_list()  // Their ids sort in the order that they were recorded.
  var inputs = Inputs {
    source: proof_only(state),
    events_version: state.events_version,
    records: [],
    centers: [],
  }

  for (code, station) in state.stations.all().to_list() {
    var by_center = Map<Text, List<Sample>>()
    for row in state.positions.all().under(code) {
      edit samples = by_center.get_or_insert(row.key().1, [])
      for position in row.value() { samples.push(to_sample(position)) }
    }

    if by_center.is_empty() { continue }
    marks = steps.marks_for(events, code, station.place)
    Combined { samples, handovers } = centers.combine(
      by_center.map((center, posted) => CenterRecord { center, samples: posted }),
      marks.filter(mark => mark.is_equipment).map(mark => mark.day),
    )

    inputs.centers.push(by_center.keys())
    confirmed = confirmations.for_station(events, code)
    inputs.records.push(Record { code, place: station.place, samples, marks, handovers, confirmed })
  }

  inputs
}

fn to_sample(position: Position) -> Sample {
  meters = Enu { east: position.east, north: position.north, height: position.height }
  Sample { day: position.date.day_number(), position: meters.times(1_000.0) }
}

fn solve(inputs: Inputs) -> Computed {
  claim identical(result.source, inputs.source)

  var results = List<(Text, StationResult)>()
  for s, solved in network.solve(inputs.records) {
    results.push((inputs.records[s].code, StationResult { centers: inputs.centers[s], solved }))
  }

  Computed { source: inputs.source, events_version: inputs.events_version, results }
}

fn clear(edit state: State, id: Str) {
  claim if (old state).is_computing(id) {
    every code: Text { state.results.row((id, code)) is none }
  }

  if state.is_computing(id) { _ = state.results.remove_range(:under(id)) }
}

fn save(edit state: State, id: Str, batch: [(Text, StationResult)]) {
  // It stores nothing but the batch, each result under its own station.
  claim every solution: Text, code: Text {
    identical(state.results.row((solution, code)), (old state).results.row((solution, code)))
      or (solution == id and any (own_code, station) in batch {
        own_code == code and identical(state.results.row((solution, code)), some(station))
      })
  }

  // None of the batch's stations is left out.
  claim if (old state).is_computing(id) {
    every (code, _) in batch { state.results.row((id, code)) is not none }
  }

  if not state.is_computing(id) { return }
  for (code, station) in batch { state.results.put((id, code), station) }
}

fn finish(edit state: State, edit _tx: Tx, id: Text, events_version: Int?) {
  claim if (old state).is_computing(id) {
    state.solutions.row(id) is some(solution) and match events_version {
      some(version) => solution.status is :draft and solution.events_version == version
      none => solution.status is :failed
    }
  }

  if not state.is_computing(id) { return }
  _ = state.solutions.update(id, solution => {
    if events_version is some(version) {
      solution.status = :draft
      solution.events_version = version
      solution.lists_final_outliers = true
    } else {
      solution.status = :failed
    }
  })
}
