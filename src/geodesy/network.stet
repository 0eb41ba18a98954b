// Solves the whole network: fits each station, removes the shared wobble, and fits each again.
import ./analysis { Analysis }
import ./days { Run }
import ./enu { Enu }
import ./left_out { FinalOutliers, LeftOut }
import ./model { Model }
import ./neighbors { Comparison, Moving }
import ./noise { Noise }
import ./series { Day, Sample }
import ./station_record { Record }
import ./wobble

// Each of the record's days is in just one of the model's `used`, `event_days` and `outliers`.
pub data Solved {
  model: Model?,  // None if no day could be used.
  event_days: List<Run>,
  outliers: List<Run>,
  raw_scatter: Enu,  // One day's standard deviation, with the wobble and without.
  scatter: Enu,
  comparison: Comparison? = none,  // None if it has no rate, or too few neighbors with one.
  // For the review, which lists a station even if it has no model. None if there are too few.
  final_outliers: FinalOutliers? = none,
}

spec fn Solved.uses(self, day: Day) -> Bool {
  @model is some(model) and days.lists(model.used, day)
}

// Each of the record's days is used or left out for one reason, and no other day is listed.
spec fn Solved.accounts_for(self, record: Record) -> Bool {
  opaque

  every day: Day {
    (is_posted, has_event) = (series.has_day(record.samples, day), record.is_event_day(day))
    days.lists(@event_days, day) == (is_posted and has_event)
      and (@uses(day) or days.lists(@outliers, day)) == (is_posted and not has_event)
      and not (@uses(day) and days.lists(@outliers, day))
  }
}

// The model has just the record's events, and its steps follow from them and from the handovers.
spec fn follows_events(model: Model, record: Record) -> Bool {
  model.marks == record.marks
    and model.allows_for(record.handovers)
    and model.confirmed == record.confirmed
    and model.confirms_its_jumps(record.handovers)
    and model.doubts_its_steps()
    and model.drops_nothing_confirmed()
}

// Returns one for each record.
pub fn solve(records: [Record]) -> List<Solved> {
  proved require every record in records { series.is_in_order(record.samples) }
  claim result.size == records.size
  claim every s, solved in result { solved.accounts_for(records[s]) }
  claim every s, solved in result {
    if solved.model is some(model) { follows_events(model, records[s]) }
  }

  usable = records.map(record => record.without_event_days())
  first = List.filled_by(
    records.size,
    s => analysis.analyze(usable[s], records[s].known_cuts(), records[s].creep_days()),
  )
  filtered = wobble.remove(usable, first)
  var solved = List.filled_by(records.size, s => solve_station(records[s], first[s], filtered[s]))

  moving = List.filled_by(records.size, s => {
    solved[s].model?.rate.map(rate => Moving {
      code: records[s].code,
      place: records[s].place,
      rate,
    })
  })

  rated = moving.filter_map(it => it)
  for s, station in moving {
    if station is some(it) { solved[s].comparison = neighbors.compare(it, rated) }
  }

  solved
}

fn solve_station(record: Record, unfiltered: Analysis, filtered: [Sample]) -> Solved {
  proved require series.is_in_order(filtered)
  proved require every sample in filtered {
    series.has_day(record.samples, sample.day) and not record.is_event_day(sample.day)
  }

  claim result.accounts_for(record)
  claim if result.model is some(model) {
    follows_events(model, record) and model.final_outliers_from == result.final_outliers?.from
  }

  found = analysis.analyze(filtered, record.known_cuts(), record.creep_days())
  raw = noise.measure(unfiltered.fit.flatten(unfiltered.segments))
  own = noise.measure(found.fit.flatten(found.segments))

  // The slow part of the wobble is fitted as motion at every station, so it can't be removed. The
  // uncertainties therefore rest on the noise with the wobble in it.
  worst = Noise {
    white: raw.white.pair(own.white, (a, b) => max(a, b)),
    flicker: raw.flicker.pair(own.flicker, (a, b) => max(a, b)),
  }

  used = found.days()
  prove every day in used {
    series.has_day(record.samples, day) and not record.is_event_day(day)
  }

  LeftOut { event_days, outliers, final_outliers } = left_out.find(record, used)
  Solved {
    model: if found.segments.is_empty() {
      none
    } else {
      Model(found, record.marks, record.handovers, record.confirmed, worst, final_outliers?.from)
    },
    event_days,
    outliers,
    raw_scatter: scatter_of(raw),
    scatter: scatter_of(own),
    final_outliers,
  }
}

fn scatter_of(measured: Noise) -> Enu {
  measured.white.plus(measured.flicker).each(it => it.sqrt())
}
