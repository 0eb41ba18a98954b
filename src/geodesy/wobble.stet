// Removes the daily wobble that the network's stations share, such as errors in satellite orbits.
import ./analysis { Analysis }
import ./enu { Enu }
import ./series { Day, Sample }

// The median of three ignores one station that's wrong.
const min_other_stations = 3

// Takes from each sample the median of the other stations' residuals on that day. Leaving out its
// own keeps a station's noise from being hidden. `analyses` has one for each of `records`.
pub fn remove(records: [List<Sample>], analyses: [Analysis]) -> List<List<Sample>> {
  // It changes positions, and no days.
  claim result.size == records.size and every s, record in records {
    result[s].size == record.size and every i, sample in record { result[s][i].day == sample.day }
  }

  residuals = List.filled_by(records.size, s => residuals_of(records[s], analyses[s]))
  var by_day = Map<Day, Ranks>()
  for s, record in records {
    for i, sample in record {
      edit ranks = by_day.get_or_insert(sample.day, Ranks {})
      ranks.east.push(residuals[s][i].east)
      ranks.north.push(residuals[s][i].north)
      ranks.height.push(residuals[s][i].height)
    }
  }

  for _, edit ranks in by_day {
    ranks.east.sort_by(it => it)
    ranks.north.sort_by(it => it)
    ranks.height.sort_by(it => it)
  }

  List.filled_by(records.size, s => List.filled_by(records[s].size, i => {
    Sample { day, position } = records[s][i]
    ranks = by_day.get(day) else panic("every sample's day was ranked")
    Sample { day, position: position.minus(ranks.wobble_without(residuals[s][i])) }
  }))
}

// Outliers have residuals too, so that a day on which the whole network is far off can be mended.
fn residuals_of(samples: [Sample], found: Analysis) -> List<Enu> {
  found.fit.flatten(series.split(samples, found.cuts)).flat_map(segment => {
    positions = segment.map(it => it.position)
    level = enu.median(positions)
    positions.map(it => it.minus(level))
  })
}

// Every station's residuals on one day, each list in rising order.
data Ranks { east: List<F64> = [], north: List<F64> = [], height: List<F64> = [] }

fn Ranks.wobble_without(self, own: Enu) -> Enu {
  if @east.size - 1 < min_other_stations { return enu.zero }
  Enu {
    east: median_without(@east, own.east),
    north: median_without(@north, own.north),
    height: median_without(@height, own.height),
  }
}

fn median_without(rising: [F64], own: F64) -> F64 {
  others = rising.size - 1
  (nth_without(rising, own, (others - 1) / 2) + nth_without(rising, own, others / 2)) / 2.0
}

fn nth_without(rising: [F64], own: F64, n: Int) -> F64 {
  if rising[n] < own { rising[n] } else { rising[n + 1] }
}
