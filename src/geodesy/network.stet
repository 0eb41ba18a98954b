// Solves the whole network: fits each station, removes the shared wobble, and fits each again.
import ./analysis { Analysis }
import ./confirmations { Confirmation }
import ./creep
import ./days { Run }
import ./enu { Enu }
import ./model { Model }
import ./neighbors { Comparison, Moving }
import ./noise { Noise }
import ./place { Place }
import ./series { Day, Sample }
import ./steps { Mark }
import ./wobble

pub data Record {
  code: Text,
  place: Place,
  samples: List<Sample>,
  marks: List<Mark>,
  handovers: List<Day>,  // The first day after each handover between centers.
  confirmed: List<Confirmation> = [],
}

// As many as a jump takes, so a new jump's first three days aren't reported.
const min_final_outliers = 4

// The outliers that a record ends in, which may be a slide that's still going on.
pub data FinalOutliers { from: Day, count: Int }

// Each of the record's days is in just one of the model's `used`, `event_days` and `outliers`.
pub data Solved {
  model: Model?,  // None if no day could be used.
  event_days: List<Run>,
  outliers: List<Run>,
  raw_scatter: Enu,  // One day's standard deviation, with the wobble and without.
  scatter: Enu,
  comparison: Comparison? = none,         // None if it has no rate, or too few neighbors with one.
  final_outliers: FinalOutliers? = none,  // None if there are too few.
}

spec fn is_event_day(record: Record, day: Day) -> Bool {
  any mark in record.marks { mark.day == day }
}

spec fn Solved.uses(self, day: Day) -> Bool {
  @model is some(model) and days.lists(model.used, day)
}

// Each of the record's days is used or left out for one reason, and no other day is listed.
spec fn Solved.accounts_for(self, record: Record) -> Bool {
  opaque

  every day: Day {
    (is_posted, has_event) = (series.has_day(record.samples, day), is_event_day(record, day))
    days.lists(@event_days, day) == (is_posted and has_event)
      and (@uses(day) or days.lists(@outliers, day)) == (is_posted and not has_event)
      and not (@uses(day) and days.lists(@outliers, day))
  }
}

// Returns one for each record.
pub fn solve(records: [Record]) -> List<Solved> {
  proved require every record in records { series.is_in_order(record.samples) }
  claim result.size == records.size
  claim every s, solved in result { solved.accounts_for(records[s]) }
  claim every s, solved in result {
    if solved.model is some(model) {
      model.marks == records[s].marks
        and model.allows_for(records[s].handovers)
        and model.confirmed == records[s].confirmed
        and model.confirms_its_jumps(records[s].handovers)
        and model.doubts_its_steps()
        and model.drops_nothing_confirmed()
    }
  }

  usable = records.map(record => without_event_days(record))
  first = List.filled_by(
    records.size,
    s => analysis.analyze(usable[s], known_cuts(records[s]), creep_days(records[s])),
  )
  filtered = wobble.remove(usable, first)
  var solved = List.filled_by(records.size, s => solve_station(records[s], first[s], filtered[s]))

  moving = List.filled_by(records.size, s => {
    solved[s].model?.rate.map(rate => Moving {
      code: records[s].code,
      place: records[s].place,
      rate,
    })
  })

  rated = moving.filter_map(it => it)
  for s, station in moving {
    if station is some(it) { solved[s].comparison = neighbors.compare(it, rated) }
  }

  solved
}

fn event_days_of(record: Record) -> List<Day> { record.marks.map(mark => mark.day) }

fn known_cuts(record: Record) -> List<Day> { event_days_of(record) + record.handovers }

fn creep_days(record: Record) -> List<Day> { creep.days_to_fit(record.marks, record.samples) }

// The position on an event's own day is a blend of those before and after.
fn without_event_days(record: Record) -> List<Sample> {
  claim if series.is_in_order(record.samples) { series.is_in_order(result) }
  claim every sample in result {
    series.has_day(record.samples, sample.day) and not is_event_day(record, sample.day)
  }

  claim every sample in record.samples {
    is_event_day(record, sample.day) or series.has_day(result, sample.day)
  }

  event_days = Set.of(event_days_of(record))
  record.samples.filter(sample => not event_days.has(sample.day))
}

fn solve_station(record: Record, unfiltered: Analysis, filtered: [Sample]) -> Solved {
  proved require series.is_in_order(filtered)
  proved require every sample in filtered {
    series.has_day(record.samples, sample.day) and not is_event_day(record, sample.day)
  }

  claim result.accounts_for(record)
  claim if result.model is some(model) {
    model.marks == record.marks
      and model.allows_for(record.handovers)
      and model.confirmed == record.confirmed
      and model.confirms_its_jumps(record.handovers)
      and model.doubts_its_steps()
      and model.drops_nothing_confirmed()
      and model.outliers_from == result.final_outliers?.from
  }

  found = analysis.analyze(filtered, known_cuts(record), creep_days(record))
  raw = noise.measure(unfiltered.fit.flatten(unfiltered.segments))
  own = noise.measure(found.fit.flatten(found.segments))

  // The slow part of the wobble is fitted as motion at every station, so it can't be removed. The
  // uncertainties therefore rest on the noise with the wobble in it.
  worst = Noise {
    white: raw.white.pair(own.white, (a, b) => max(a, b)),
    flicker: raw.flicker.pair(own.flicker, (a, b) => max(a, b)),
  }

  used = found.days()
  prove every day in used {
    series.has_day(record.samples, day) and not is_event_day(record, day)
  }

  (event_days, outliers) = left_out(record, used)
  final_outliers = final_outliers_of(record, used)
  Solved {
    model: if found.segments.is_empty() {
      none
    } else {
      Model(found, record.marks, record.handovers, record.confirmed, worst, final_outliers?.from)
    },
    event_days,
    outliers,
    raw_scatter: scatter_of(raw),
    scatter: scatter_of(own),
    final_outliers,
  }
}

spec fn is_final_outlier(record: Record, used: [Day], day: Day) -> Bool {
  not is_event_day(record, day) and every it in used { it < day }
}

fn final_outliers_of(record: Record, used: [Day]) -> FinalOutliers? {
  claim (result is not none)
    == (record.samples.count(it => is_final_outlier(record, used, it.day)) >= 4)
  claim if result is some(found) {
    found.count == record.samples.count(it => is_final_outlier(record, used, it.day))
      and series.has_day(record.samples, found.from)
      and is_final_outlier(record, used, found.from)
      and every it in record.samples {
        if is_final_outlier(record, used, it.day) { found.from <= it.day }
      }
  }

  (last_used, event_days) = (used.max(), Set.of(event_days_of(record)))
  after = record.samples.filter(
    it => not event_days.has(it.day) and not (last_used is some(last) and it.day <= last)
  )
  if after.size < min_final_outliers { return none }
  FinalOutliers { from: try after.map(it => it.day).min(), count: after.size }
}

// Returns the record's days that weren't used: those of events, and then the rest.
fn left_out(record: Record, used: [Day]) -> (List<Run>, List<Run>) {
  claim every day: Day {
    is_unused = series.has_day(record.samples, day) and not used.has(day)
    days.lists(result.0, day) == (is_unused and is_event_day(record, day))
      and days.lists(result.1, day) == (is_unused and not is_event_day(record, day))
  }

  (used_days, event_days) = (Set.of(used), Set.of(event_days_of(record)))
  unused = record.samples.map(sample => sample.day).filter(day => not used_days.has(day))
  prove every day: Day {
    unused.has(day) == (series.has_day(record.samples, day) and not used.has(day))
  }

  (
    days.to_runs(unused.filter(day => event_days.has(day))),
    days.to_runs(unused.filter(day => not event_days.has(day))),
  )
}

fn scatter_of(measured: Noise) -> Enu {
  measured.white.plus(measured.flicker).each(it => it.sqrt())
}
