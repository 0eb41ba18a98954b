// The routes for daily positions. Each center's are kept apart, and a solution combines them.
import error
import json { Json }
import time { Date }
import server/http { Request, Response, SignedIn }
import server/verbs { Verbs }
import ./access { Center }
import ./dates
import ./state { Code, Meters, Position, State, database }

const max_batch = 10_000

pub fn add_routes(edit router: http.Router<Text>) {
  router.with(http.Options { max_body: 4 << 20, cpu: 2s }, group => {
    group.write("POST /positions", post)
  })

  router.read("GET /stations/:code/positions", list)
  router.write("DELETE /stations/:code/positions", withdraw)
}

data Posted is Json { station: Code, date: Date, east: Meters, north: Meters, height: Meters }

type PostedList = List<Posted> where 1 <= it.size <= max_batch, "must have 1 to 10,000 positions"
data Batch is Json { positions: PostedList }
data Saved is Json { saved: Int }

// Saves the whole batch or none of it. A position replaces the center's earlier one for that day.
fn post(center: Center, request: Request, batch: Batch) -> Response {
  database.write(request, center.caller, (state, tx) => {
    var seen = Set<(Str, Date)>()
    for index, posted in batch.positions {
      Posted { station, date, east, north, height } = posted
      field = "positions[{index}]"
      dates.require_possible(date, tx.now, "{field}.date")
      if not state.stations.has(station) {
        fail error.with_field(error.bad_request(code: "unknown_station"), "{field}.station")
      }

      if seen.has((station, date)) {
        fail error.with_field(error.bad_request(code: "repeated_day"), "{field}.date")
      }

      seen.add((station, date))
      save(edit state, station, tx.user_id, Position { date, east, north, height })
    }

    http.json_of(200, Saved { saved: batch.positions.size })
  })
}

fn save(edit state: State, code: Str, center: Str, position: Position) {
  key: (Text, Text, Date) = (code, center, position.date.with_day(1))
  var month = state.positions.get(key) else []
  month.retain(other => other.date != position.date)
  month.insert(month.count(other => other.date < position.date), position)
  state.positions.put(key, month)
}

// Both dates are included.
data Period is http.Query { from: Date, through: Date }

fn Period.has(self, date: Date) -> Bool { @from <= date <= @through }

data PositionReply is Json { center: Text, date: Date, east: F64, north: F64, height: F64 }
data PositionsReply is Json { positions: List<PositionReply> }

fn list(_: SignedIn<Text>, request: Request, code: Str, period: Period) -> PositionsReply {
  database.read(request, state => {
    _ = error.found(state.stations.get(code))
    var positions = List<PositionReply>()
    for row in state.positions.all().under(code) {
      (_, center, _) = row.key()
      for Position { date, east, north, height } in row.value() {
        if period.has(date) {
          positions.push(PositionReply { center, date, east, north, height })
        }
      }
    }

    PositionsReply { positions }
  })
}

data Withdrawn is Json { withdrawn: Int }

// Removes the calling center's positions, as when it posted them under the wrong station.
fn withdraw(center: Center, request: Request, code: Str, period: Period) -> Response {
  database.write(request, center.caller, (state, tx) => {
    _ = error.found(state.stations.get(code))
    var withdrawn = 0
    for (key, month) in state.positions.all().under((code, tx.user_id)).to_list() {
      kept = month.filter(position => not period.has(position.date))
      if kept.size == month.size { continue }
      withdrawn += month.size - kept.size
      if kept.is_empty() { state.positions.remove(key) } else { state.positions.put(key, kept) }
    }

    http.json_of(200, Withdrawn { withdrawn })
  })
}
