// Solves the whole network: fits each station, removes the shared wobble, and fits each again.
import ./analysis { Analysis }
import ./days { Run }
import ./enu { Enu }
import ./model { Model }
import ./neighbors { Comparison, Moving }
import ./noise { Noise }
import ./place { Place }
import ./series { Day, Sample }
import ./steps { Mark }
import ./wobble

pub data Record { code: Text, place: Place, samples: List<Sample>, marks: List<Mark> }

// Each of the record's days is in just one of the model's `used`, `event_days` and `outliers`.
pub data Solved {
  model: Model?,  // None if no day could be used.
  event_days: List<Run>,
  outliers: List<Run>,
  raw_scatter: Enu,  // One day's standard deviation, with the wobble and without.
  scatter: Enu,
  comparison: Comparison? = none,  // None if it has no rate, or too few neighbors with one.
}

// Returns one for each record.
pub fn solve(records: [Record]) -> List<Solved> {
  proved require every record in records { series.is_in_order(record.samples) }
  claim result.size == records.size
  claim every s, solved in result {
    if solved.model is some(model) { model.marks == records[s].marks }
  }

  usable = records.map(record => without_event_days(record))
  first = List.filled_by(records.size, s => analysis.analyze(usable[s], event_days_of(records[s])))
  filtered = wobble.remove(usable, first)
  var solved = List.filled_by(records.size, s => solve_station(records[s], first[s], filtered[s]))

  moving = List.filled_by(records.size, s => {
    solved[s].model?.rate.map(rate => Moving {
      code: records[s].code,
      place: records[s].place,
      rate,
    })
  })

  rated = moving.filter_map(it => it)
  for s, station in moving {
    if station is some(it) { solved[s].comparison = neighbors.compare(it, rated) }
  }

  solved
}

fn event_days_of(record: Record) -> List<Day> { record.marks.map(mark => mark.day) }

// The position on an event's own day is a blend of those before and after.
fn without_event_days(record: Record) -> List<Sample> {
  event_days = Set.of(event_days_of(record))
  record.samples.filter(sample => not event_days.has(sample.day))
}

fn solve_station(record: Record, unfiltered: Analysis, filtered: [Sample]) -> Solved {
  proved require series.is_in_order(filtered)
  claim if result.model is some(model) { model.marks == record.marks }

  found = analysis.analyze(filtered, event_days_of(record))
  raw = noise.measure(unfiltered.fit.flatten(unfiltered.segments))
  own = noise.measure(found.fit.flatten(found.segments))

  // The slow part of the wobble is fitted as motion at every station, so it can't be removed. The
  // uncertainties therefore rest on the noise with the wobble in it.
  worst = Noise {
    white: raw.white.pair(own.white, (a, b) => max(a, b)),
    flicker: raw.flicker.pair(own.flicker, (a, b) => max(a, b)),
  }

  (used, event_days) = (Set.of(found.days()), Set.of(event_days_of(record)))
  unused = record.samples.map(sample => sample.day).filter(day => not used.has(day))
  Solved {
    model: if found.segments.is_empty() { none } else { Model(found, record.marks, worst) },
    event_days: days.to_runs(unused.filter(day => event_days.has(day))),
    outliers: days.to_runs(unused.filter(day => not event_days.has(day))),
    raw_scatter: scatter_of(raw),
    scatter: scatter_of(own),
  }
}

fn scatter_of(measured: Noise) -> Enu {
  measured.white.plus(measured.flicker).each(it => it.sqrt())
}
