// Makes one record of the records that several processing centers have for a station.
import ./enu { Enu }
import ./series { Day, Sample }

pub data CenterRecord { center: Text, samples: List<Sample> }

// With fewer days in common, a center's bias can't be told from noise.
const min_shared_days = 10

// Each center has a bias of its own, which would look like a step wherever one starts or stops. So
// each is first shifted to agree with those that have more days. A day's position is their median.
pub fn combine(records: [CenterRecord]) -> List<Sample> {
  if records is [only] { return copy only.samples }
  var by_day = Map<Day, List<Enu>>()
  for record in records.sorted_by(it => (-it.samples.size, it.center[..])) {
    differences =
      record.samples.filter_map(it => it.position.minus(enu.median(try by_day.get(it.day))))
    bias = if differences.size >= min_shared_days { enu.median(differences) } else { enu.zero }
    for sample in record.samples {
      by_day.get_or_insert(sample.day, []).push(sample.position.minus(bias))
    }
  }

  by_day
    .map((day, positions) => Sample { day, position: enu.median(positions) })
    .sorted_by(it => it.day)
}
