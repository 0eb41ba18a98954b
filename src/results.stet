// The routes that read a solution's results. They use nothing but the solution's own rows, so a
// published solution's answers never change.
import error
import json { Json }
import time { Date }
import server/http { Request }
import server/verbs { Verbs }
import ./access { Reader }
import ./geodesy/days { Run }
import ./geodesy/locate { Warning }
import ./geodesy/model { Model, NoRate }
import ./replies { StepReply, Triple, date_of, meters, millimeters }
import ./solutions
import ./state { State, StationResult, database }

pub fn add_routes(edit router: http.Router<Text>) {
  router.read("GET /solutions/:id/rates", list_rates)
  router.read("GET /solutions/:id/stations/:code", show_station)
  router.read("GET /solutions/:id/stations/:code/position", show_position)
}

fn find_result(state: State, reader: Reader, id: Str, code: Str) -> (Text, StationResult) {
  real_id = solutions.find_computed(state, reader.caller?.role, id)
  station = error.found(state.results.get((real_id, code)))
  (real_id, station)
}

data RateReply is Json { mm_per_year: Triple, sigma_mm_per_year: Triple }

fn rate_reply(model: Model?) -> RateReply? {
  claim if result is not none { model is some(it) and it.last_day - it.first_day + 1 >= 913 }
  claim if result is not none { model is some(it) and days.counted_length(it.used) >= 913 }

  // Two visits get no rate unless they have nearly 913 days between them, and so on for more.
  claim if result is not none {
    model is some(it) and days.day_count(it.used) + 29 * (it.used.size - 1) >= 913
  }

  claim (result is none) == (model?.rate is none)

  rate = try model?.rate
  RateReply { mm_per_year: millimeters(rate.value), sigma_mm_per_year: millimeters(rate.sigma) }
}

data StationRate { station: Text, rate: RateReply? }
StationRate is Json { writes_null = true }
data RatesReply is Json { solution: Text, stations: List<StationRate> }

fn list_rates(reader: Reader, request: Request, id: Str) -> RatesReply {
  database.read(request, state => {
    solution = solutions.find_computed(state, reader.caller?.role, id)
    var stations = List<StationRate>()
    for row in state.results.all().under(solution) {
      stations.push(StationRate {
        station: row.key().1,
        rate: rate_reply(row.value().solved.model),
      })
    }

    RatesReply { solution, stations }
  })
}

data Period is Json { from: Date, through: Date }

fn periods(runs: [Run]) -> List<Period> {
  runs.map(run => Period { from: date_of(run.from), through: date_of(run.through) })
}

data DaysReply is Json {
  used_count: Int,
  used: List<Period>,
  event_days: List<Period>,
  outliers: List<Period>,
}

data SeasonsReply is Json { yearly_mm: Triple, half_yearly_mm: Triple }

data StationReply {
  solution: Text,
  station: Text,
  centers: List<Text>,
  rate: RateReply?,
  no_rate_reason: NoRate?,
  seasons: SeasonsReply?,
  steps: List<StepReply>,
  raw_scatter_mm: Triple,
  scatter_mm: Triple,
  days: DaysReply,
}

StationReply is Json { writes_null = true }

fn show_station(reader: Reader, request: Request, id: Str, code: Str) -> StationReply {
  database.read(request, state => {
    (solution, StationResult { centers, solved }) = find_result(state, reader, id, code)
    used = solved.model?.used else []
    StationReply {
      solution,
      station: code,
      centers,
      rate: rate_reply(solved.model),
      no_rate_reason: if solved.model is some(model) {
        model.no_rate_reason
      } else {
        :record_too_short
      },
      seasons: solved.model?.amplitudes().map(((yearly, half_yearly)) => {
        SeasonsReply { yearly_mm: millimeters(yearly), half_yearly_mm: millimeters(half_yearly) }
      }),
      steps: (solved.model?.steps else []).map(step => replies.step_reply(step)),
      raw_scatter_mm: millimeters(solved.raw_scatter),
      scatter_mm: millimeters(solved.scatter),
      days: DaysReply {
        used_count: used.sum(run => run.through - run.from + 1),
        used: periods(used),
        event_days: periods(solved.event_days),
        outliers: periods(solved.outliers),
      },
    }
  })
}

data Wanted is http.Query { date: Date }
data Estimate is Json { position_m: Triple, sigma_mm: Triple }

data PositionReply is Json {
  solution: Text,
  station: Text,
  date: Date,
  ground: Estimate,
  measured: Estimate,
  warnings: List<Warning>,
}

fn show_position(
  reader: Reader,
  request: Request,
  id: Str,
  code: Str,
  wanted: Wanted,
) -> PositionReply {
  database.read(request, state => {
    (solution, station) = find_result(state, reader, id, code)
    model = station.solved.model
      else fail error.conflict("none of this station's days could be used", code: "no_usable_days")
    at = locate.locate(model, wanted.date.day_number())
    PositionReply {
      solution,
      station: code,
      date: wanted.date,
      ground: Estimate { position_m: meters(at.ground), sigma_mm: millimeters(at.ground_sigma) },
      measured: Estimate {
        position_m: meters(at.measured),
        sigma_mm: millimeters(at.measured_sigma),
      },
      warnings: at.warnings,
    }
  })
}
