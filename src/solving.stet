// Computes a solution in the background, since a national network takes too long for a request.
import cores
import error
import tasks
import server/http
import server/jobs
import server/rules
import server/saved_state { Tx }
import ./geodesy/centers { CenterRecord }
import ./geodesy/enu { Enu }
import ./geodesy/network { Record }
import ./geodesy/series { Sample }
import ./geodesy/steps
import ./state { Position, State, StationResult, database }

// A job holds its solution's id.
pub data Queue {}
pub Queue is jobs.Queue { name = "solutions" }

pub fn add_worker(edit router: http.Router<Text>) {
  options = jobs.Options {
    max_concurrent: 1,
    try_timeout: 2h,
    limits: tasks.Limits { cpu: :total(2h) },
  }

  router.background(() => Queue {}.run(database, :exact, job => run(job.value), finish, options))
}

type Inputs { events_version: Int, records: List<Record>, centers: List<List<Text>> }
  claim every record in @records { series.is_in_order(record.samples) }

data Computed { events_version: Int, results: List<(Text, StationResult)> }

// A national network's results are too large for one change.
const stations_per_change = 10

// Computes and saves a solution's results, which nobody can read until `finish` makes it a draft.
// Returns the version of the events that it used, or none if it failed.
fn run(id: Str) -> Int? {
  // An earlier try may have saved some results, from data that has changed since.
  database.change(rules.no_caller(), (state, _) => clear(edit state, id))
  computed = try compute()
  for batch in computed.results.chunks(stations_per_change) {
    database.change(rules.no_caller(), (state, _) => save(edit state, id, batch))
  }

  computed.events_version
}

// Returns none if the computation was stopped, as for lack of memory. The same data would stop it
// again, so it's not retried.
fn compute() -> Computed? {
  snapshot = database.state()
  computed = tasks.isolated(limits: tasks.Limits { cpu: :total(1h) }, () => {
    inputs = try cores.compute(() => Frozen.of(gather(snapshot)))
    cores.compute(() => solve(inputs))
  }) catch report {
    Log.line("a solution couldn't be computed: {report}")
    return none
  }

  some(computed else fail error.new(503, "the computation was interrupted"))
}

fn gather(state: State) -> Inputs {
  events = state.events.all().to_list()
  var inputs = Inputs { events_version: state.events_version, records: [], centers: [] }
  for (code, station) in state.stations.all().to_list() {
    var by_center = Map<Text, List<Sample>>()
    for row in state.positions.all().under(code) {
      edit samples = by_center.get_or_insert(row.key().1, [])
      for position in row.value() { samples.push(to_sample(position)) }
    }

    if by_center.is_empty() { continue }
    inputs.centers.push(by_center.keys())
    inputs.records.push(Record {
      code,
      place: station.place,
      samples: centers.combine(by_center.map((center, samples) => CenterRecord {
        center,
        samples,
      })),
      marks: steps.marks_for(events, code, station.place),
    })
  }

  inputs
}

fn to_sample(position: Position) -> Sample {
  meters = Enu { east: position.east, north: position.north, height: position.height }
  Sample { day: position.date.day_number(), position: meters.times(1_000.0) }
}

fn solve(inputs: Inputs) -> Computed {
  var results = List<(Text, StationResult)>()
  for s, solved in network.solve(inputs.records) {
    results.push((inputs.records[s].code, StationResult { centers: inputs.centers[s], solved }))
  }

  Computed { events_version: inputs.events_version, results }
}

fn clear(edit state: State, id: Str) {
  if state.is_computing(id) { _ = state.results.remove_range(:under(id)) }
}

fn save(edit state: State, id: Str, batch: [(Text, StationResult)]) {
  if not state.is_computing(id) { return }
  for (code, station) in batch { state.results.put((id, code), station) }
}

fn finish(edit state: State, edit _tx: Tx, id: Text, events_version: Int?) {
  if not state.is_computing(id) { return }
  _ = state.solutions.update(id, solution => {
    if events_version is some(version) {
      solution.status = :draft
      solution.events_version = version
    } else {
      solution.status = :failed
    }
  })
}
