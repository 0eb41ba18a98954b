// Makes one record of the records that several processing centers have for a station.
import ./enu { Enu }
import ./series { Day, Sample }

pub data CenterRecord { center: Text, samples: List<Sample> }

// With fewer days in common, a center's bias can't be told from noise.
const min_shared_days = 10

// Each center has a bias of its own, which would look like a step wherever one starts or stops. So
// the one with the most days comes first, and each of the others is shifted to agree with those
// before it. A day's position is their median.
pub fn combine(records: [CenterRecord]) -> List<Sample> {
  claim series.is_in_order(result)

  if records is [only] { return only.samples.sorted_by(it => it.day) }
  var by_day = Map<Day, List<Enu>>()
  var waiting = records.sorted_by(it => (-it.samples.size, it.center[..]))
  while not waiting.is_empty() {
    // One that overlaps goes next, since it may be the only link to the rest.
    linked = waiting.find_where(
      it => it.samples.count(sample => by_day.has(sample.day)) >= min_shared_days
    )
    record = waiting.remove(linked else 0)
    bias = if linked is none {
      enu.zero
    } else {
      enu.median(
        record.samples.filter_map(it => it.position.minus(enu.median(try by_day.get(it.day))))
      )
    }

    for sample in record.samples {
      by_day.get_or_insert(sample.day, []).push(sample.position.minus(bias))
    }
  }

  by_day
    .map((day, positions) => Sample { day, position: enu.median(positions) })
    .sorted_by(it => it.day)
}
