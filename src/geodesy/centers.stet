// Makes one record of the records that several processing centers have for a station.
import ./enu { Enu }
import ./series { Day, Sample }

pub data CenterRecord { center: Text, samples: List<Sample> }

// With fewer days in common, a center's bias can't be told from noise.
const min_shared_days = 10

// So that a center's brief trial doesn't set a station's coordinates for good.
const min_reference_days = 30

// Each center has a bias of its own, which would look like a step wherever one starts or stops. So
// the others are shifted to agree with the reference, and a day's position is their median.
pub fn combine(records: [CenterRecord], equipment_changes: [Day]) -> List<Sample> {
  claim series.is_in_order(result)

  if records is [only] { return only.samples.sorted_by(it => it.day) }
  aligned = align(by_seniority(records))

  // Centers model equipment differently, so each change gives them new biases.
  var by_day = Map<Day, List<Enu>>()
  for period in split_at(aligned, equipment_changes.sorted()) {
    for record in align(period) { add_to(edit by_day, record) }
  }

  by_day
    .map((day, positions) => Sample { day, position: enu.median(positions) })
    .sorted_by(it => it.day)
}

// Puts the reference first. Once it has enough days, no later ones can displace it.
fn by_seniority(records: [CenterRecord]) -> List<CenterRecord> {
  records
    .filter(it => not it.samples.is_empty())
    .sorted_by(it => (it.samples.size < min_reference_days, it.first_day(), it.center[..]))
}

fn CenterRecord.first_day(self) -> Day {
  @samples.map(it => it.day).min() else panic("empty records were left out")
}

// Shifts each record to agree with those before it, unless it shares too few days with them.
fn align(take waiting: List<CenterRecord>) -> List<CenterRecord> {
  var aligned = List<CenterRecord>(), by_day = Map<Day, List<Enu>>()
  while not waiting.is_empty() {
    // One that overlaps goes next, since it may be the only link to the rest.
    linked = waiting.find_where(
      it => it.samples.count(sample => by_day.has(sample.day)) >= min_shared_days
    )
    var record = waiting.remove(linked else 0)
    if linked is not none {
      bias = enu.median(
        record.samples.filter_map(it => it.position.minus(enu.median(try by_day.get(it.day))))
      )
      for edit sample in record.samples { sample.position = sample.position.minus(bias) }
    }

    add_to(edit by_day, record)
    aligned.push(record)
  }

  aligned
}

fn add_to(edit by_day: Map<Day, List<Enu>>, record: CenterRecord) {
  for sample in record.samples { by_day.get_or_insert(sample.day, []).push(sample.position) }
}

// Returns the centers' records for each period between two of the days, which are in rising order.
fn split_at(records: [CenterRecord], days: [Day]) -> List<List<CenterRecord>> {
  var periods = List.filled(days.size + 1, List<CenterRecord>())
  for CenterRecord { center, samples } in records {
    for period, inside in samples.group_by(it => days.partition_point(day => day <= it.day)) {
      periods[period].push(CenterRecord { center, samples: inside })
    }
  }

  periods
}
