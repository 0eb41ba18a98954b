// The routes that read a solution's results. They use nothing but the solution's own rows, so a
// published solution's answers never change.
import error
import json { Json }
import time { Date }
import server/http { Request }
import server/verbs { Verbs }
import ./access { Reader }
import ./geodesy/creep { Creep }
import ./geodesy/days { Run }
import ./geodesy/locate { Warning }
import ./geodesy/model { Model, NoRate }
import ./replies { StepReply, Triple, date_of, meters, millimeters }
import ./solutions
import ./state { State, StationResult, database }
import ./geodesy/steps

pub fn add_routes(edit router: http.Router<Text>) {
  router.read("GET /solutions/:id/rates", list_rates)
  router.read("GET /solutions/:id/stations/:code", show_station)
  router.read("GET /solutions/:id/stations/:code/position", show_position)
}

fn find_result(state: State, role: Int?, id: Str, code: Str) -> (Text, StationResult) {
  // Anyone who names a published solution gets its stored result, whatever else the State holds.
  claim if id != "current" and state.is_published(id) {
    match state.results.row((id, code)) {
      some(stored) => succeeds and result.0 == id and identical(result.1, stored)
      none => fails
    }
  }

  real_id = solutions.find_computed(state, role, id)
  station = error.found(state.results.get((real_id, code)))
  (real_id, station)
}

data RateReply is Json { mm_per_year: Triple, sigma_mm_per_year: Triple }

fn rate_reply(model: Model?) -> RateReply? {
  claim if result is not none { model is some(it) and it.last_day - it.first_day + 1 >= 913 }
  claim if result is not none { model is some(it) and days.counted_length(it.used) >= 913 }

  // Two visits get no rate unless they have nearly 913 days between them, and so on for more.
  claim if result is not none {
    model is some(it) and days.day_count(it.used) + 29 * (it.used.size - 1) >= 913
  }

  claim (result is none) == (model?.rate is none)

  rate = try model?.rate
  RateReply { mm_per_year: millimeters(rate.value), sigma_mm_per_year: millimeters(rate.sigma) }
}

data StationRate { station: Text, rate: RateReply? }
StationRate is Json { writes_null = true }
data RatesReply is Json { solution: Text, stations: List<StationRate> }

fn list_rates(reader: Reader, request: Request, id: Str) -> RatesReply {
  database.read(request, state => {
    solution = solutions.find_computed(state, reader.caller?.role, id)
    var stations = List<StationRate>()
    for row in state.results.all().under(solution) {
      stations.push(StationRate {
        station: row.key().1,
        rate: rate_reply(row.value().solved.model),
      })
    }

    RatesReply { solution, stations }
  })
}

data Period is Json { from: Date, through: Date }

spec fn are_dates_of(listed: [Period], runs: [Run]) -> Bool {
  listed.size == runs.size and every i, run in runs {
    listed[i].from.day_number() == run.from and listed[i].through.day_number() == run.through
  }
}

fn periods(runs: [Run]) -> List<Period> {
  claim are_dates_of(result, runs)

  runs.map(run => Period { from: date_of(run.from), through: date_of(run.through) })
}

data DaysReply is Json {
  used_count: Int,
  used: List<Period>,
  event_days: List<Period>,
  outliers: List<Period>,
}

data SeasonsReply is Json { yearly_mm: Triple, half_yearly_mm: Triple }

data CreepReply is Json {
  date: Date,
  event_ids: List<Text>,
  pace_days: F64,
  size_mm: Triple,
  sigma_mm: Triple,
}

fn creep_replies(model: Model) -> List<CreepReply> {
  List.filled_by(model.creeps.size, k => {
    Creep { day, pace, size } = model.creeps[k]
    CreepReply {
      date: date_of(day),
      event_ids: model.marks.filter(it => it.has_creep and it.day == day).map(it => it.id),
      pace_days: pace.round_to(3),
      size_mm: millimeters(size),
      sigma_mm: millimeters(model.creep_spreads[k].variance.each(it => it.sqrt())),
    }
  })
}

data StationReply {
  solution: Text,
  station: Text,
  centers: List<Text>,
  rate: RateReply?,
  no_rate_reason: NoRate?,
  seasons: SeasonsReply?,
  steps: List<StepReply>,
  creep: List<CreepReply>??,  // It's left out, and never null, if there's none.
  raw_scatter_mm: Triple,
  scatter_mm: Triple,
  days: DaysReply,
}

StationReply is Json { writes_null = true }

fn show_station(reader: Reader, request: Request, id: Str, code: Str) -> StationReply {
  database.read(request, state => {
    (solution, station) = find_result(state, reader.caller?.role, id, code)
    station_reply(solution, code, station)
  })
}

fn station_reply(solution: Str, code: Str, station: StationResult) -> StationReply {
  claim if station.solved.model is some(model) {
    are_dates_of(result.days.used, model.used)
      and result.days.used_count == days.day_count(model.used)
  } else {
    result.days.used.is_empty() and result.days.used_count == 0
  }

  claim are_dates_of(result.days.event_days, station.solved.event_days)
  claim are_dates_of(result.days.outliers, station.solved.outliers)

  // The days that the reply lists are enough for the rate that it gives.
  claim if result.rate is not none {
    result.days.used_count + 29 * (result.days.used.size - 1) >= 913
  }

  // No step that it calls ground movement spans an equipment change.
  claim every step in result.steps {
    if step.is_ground_movement and station.solved.model is some(model) {
      not steps.has_equipment_change(
        model.marks,
        step.last_day_before.day_number(),
        step.first_day_after.day_number(),
      )
    }
  }

  StationResult { centers, solved } = station
  used = solved.model?.used else []
  StationReply {
    solution,
    station: code,
    centers,
    rate: rate_reply(solved.model),
    no_rate_reason: if solved.model is some(model) {
      model.no_rate_reason
    } else {
      :record_too_short
    },
    seasons: solved.model?.amplitudes().map(((yearly, half_yearly)) => {
      SeasonsReply { yearly_mm: millimeters(yearly), half_yearly_mm: millimeters(half_yearly) }
    }),
    steps: if solved.model is some(model) {
      model.steps.map(step => replies.step_reply(step, model.confirmed))
    } else {
      []
    },
    creep: if solved.model is some(model) and not model.creeps.is_empty() {
      some(some(creep_replies(model)))
    } else {
      none
    },
    raw_scatter_mm: millimeters(solved.raw_scatter),
    scatter_mm: millimeters(solved.scatter),
    days: DaysReply {
      used_count: used.sum(run => run.through - run.from + 1),
      used: periods(used),
      event_days: periods(solved.event_days),
      outliers: periods(solved.outliers),
    },
  }
}

data Wanted is http.Query { date: Date }
data Estimate is Json { position_m: Triple, sigma_mm: Triple }

data PositionReply is Json {
  solution: Text,
  station: Text,
  date: Date,
  ground: Estimate,
  measured: Estimate,
  warnings: List<Warning>,
}

fn show_position(
  reader: Reader,
  request: Request,
  id: Str,
  code: Str,
  wanted: Wanted,
) -> PositionReply {
  database.read(request, state => position_in(state, reader.caller?.role, id, code, wanted.date))
}

fn position_in(state: State, role: Int?, id: Str, code: Str, date: Date) -> PositionReply {
  // A published position is never refused, and depends only on the stored model and the date.
  claim if id != "current"
      and state.is_published(id)
      and state.results.row((id, code))?.solved.model is some(model) {
    succeeds and identical(result, position_reply(id, code, model, date))
  }

  (solution, station) = find_result(state, role, id, code)
  model = station.solved.model
    else fail error.conflict("none of this station's days could be used", code: "no_usable_days")
  position_reply(solution, code, model, date)
}

fn position_reply(solution: Str, code: Str, model: Model, date: Date) -> PositionReply {
  at = locate.locate(model, date.day_number())
  PositionReply {
    solution,
    station: code,
    date,
    ground: Estimate { position_m: meters(at.ground), sigma_mm: millimeters(at.ground_sigma) },
    measured: Estimate {
      position_m: meters(at.measured),
      sigma_mm: millimeters(at.measured_sigma),
    },
    warnings: at.warnings,
  }
}
