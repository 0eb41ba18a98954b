// Removes the daily wobble that the network's stations share, such as errors in satellite orbits.
import ./analysis { Analysis }
import ./enu { Enu }
import ./excursions { DayAway }
import ./series { Day, Sample }

// The median of three ignores one station that's wrong.
const min_other_stations = 3

// Takes from each sample the median of the other stations' residuals on that day. Leaving out its
// own keeps a station's noise from being hidden. `analyses` has one for each of `records`.
pub fn remove(records: [List<Sample>], analyses: [Analysis]) -> List<List<Sample>> {
  // It changes positions, and no days.
  claim result.size == records.size and every s, record in records {
    result[s].size == record.size and every i, sample in record { result[s][i].day == sample.day }
  }

  residuals = network_residuals(records, analyses)
  by_day = rank(records, residuals, _ => true)
  List.filled_by(records.size, s => List.filled_by(records[s].size, i => {
    Sample { day, position } = records[s][i]
    ranks = by_day.get(day) else panic("every sample's day was ranked")
    Sample { day, position: position.minus(ranks.wobble_without(residuals[s][i])) }
  }))
}

// An error that lasts a few days is fitted as jumps, even if the whole network has it. So a
// station's excursion stays in its residuals wherever most stations share it.
fn network_residuals(records: [List<Sample>], analyses: [Analysis]) -> List<List<Enu>> {
  var residuals = List<List<Enu>>(), days_away = List<List<DayAway>>()
  for s, record in records {
    (values, away) = residuals_of(record, analyses[s])
    residuals.push(values)
    days_away.push(away)
  }

  days = Set.of(days_away.flat_map(away => away.map(it => it.day)))
  by_day = rank(records, residuals, day => days.has(day))
  for s, away in days_away {
    for it in away {
      ranks = by_day.get(it.day) else panic("every excursion's days were ranked")
      if not ranks.shares(it) {
        residuals[s][it.index] = residuals[s][it.index].minus(it.offset)
      }
    }
  }

  residuals
}

// Outliers have residuals too, so that a day on which the whole network is far off can be mended.
// An excursion's are measured from the levels around it.
fn residuals_of(samples: [Sample], found: Analysis) -> (List<Enu>, List<DayAway>) {
  flat = found.fit.flatten(series.split(samples, found.cuts))
  levels = flat.map(segment => enu.median(segment.map(it => it.position)))
  var values = List<Enu>()
  for k, segment in flat {
    for sample in segment { values.push(sample.position.minus(levels[k])) }
  }

  away = excursions.find(flat, levels, found.jump_days)
  for it in away { values[it.index] = values[it.index].plus(it.offset) }
  (values, away)
}

// Every station's residuals on one day, each list in rising order.
data Ranks { east: List<F64> = [], north: List<F64> = [], height: List<F64> = [] }

fn rank(
  records: [List<Sample>],
  residuals: [List<Enu>],
  is_wanted: fn(Day) -> Bool,
) -> Map<Day, Ranks> {
  var by_day = Map<Day, Ranks>()
  for s, record in records {
    for i, sample in record {
      if not is_wanted(sample.day) { continue }
      edit ranks = by_day.get_or_insert(sample.day, Ranks {})
      ranks.east.push(residuals[s][i].east)
      ranks.north.push(residuals[s][i].north)
      ranks.height.push(residuals[s][i].height)
    }
  }

  for _, edit ranks in by_day {
    ranks.east.sort_by(it => it)
    ranks.north.sort_by(it => it)
    ranks.height.sort_by(it => it)
  }

  by_day
}

// Only the clearest axis is asked, since noise would decide the others.
fn Ranks.shares(self, away: DayAway) -> Bool {
  Enu { east, north, height } = away.offset.pair(away.sigma, (mm, unit) => mm.abs() / unit)
  if east >= max(north, height) { return most_are_halfway(@east, away.offset.east) }
  if north >= height { return most_are_halfway(@north, away.offset.north) }
  most_are_halfway(@height, away.offset.height)
}

fn most_are_halfway(rising: [F64], offset: F64) -> Bool {
  if offset > 0.0 {
    rising[(rising.size - 1) / 2] > offset / 2.0
  } else {
    rising[rising.size / 2] < offset / 2.0
  }
}

fn Ranks.wobble_without(self, own: Enu) -> Enu {
  if @east.size - 1 < min_other_stations { return enu.zero }
  Enu {
    east: median_without(@east, own.east),
    north: median_without(@north, own.north),
    height: median_without(@height, own.height),
  }
}

fn median_without(rising: [F64], own: F64) -> F64 {
  others = rising.size - 1
  (nth_without(rising, own, (others - 1) / 2) + nth_without(rising, own, others / 2)) / 2.0
}

fn nth_without(rising: [F64], own: F64, n: Int) -> F64 {
  if rising[n] < own { rising[n] } else { rising[n + 1] }
}
