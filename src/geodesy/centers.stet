// Makes one record of the records that several processing centers have for a station.
import ./bias { Bias }
import ./enu { Enu }
import ./series { Day, Sample }

pub data CenterRecord { center: Text, samples: List<Sample> }

// With fewer days in common, a center's bias can't be told from noise.
const min_shared_days = 10

// So that a center's brief trial doesn't set a station's coordinates for good.
const min_reference_days = 30

// A stretch is as many of the record's days in a row as come from one group. A shorter one than
// this gets no steps, which would cost precision wherever a center fills a gap.
const min_stretch_days = 30

// Each of `handovers` is the record's first day after one.
pub data Combined { samples: List<Sample>, handovers: List<Day> }

// Centers that share enough days, directly or through others. They're in order of seniority.
type Group = List<CenterRecord>

// A day of the record, and the place of the group that it came from. The reference's is 0.
data Taken { sample: Sample, group: Int }

// Each center has a bias of its own, which would look like motion wherever one starts or stops. It
// can be measured within a group. Between groups it can't, so the fit needs a step there.
pub fn combine(records: [CenterRecord], equipment_changes: [Day]) -> Combined {
  claim series.is_in_order(result.samples)

  if records is [only] {
    return Combined { samples: only.samples.sorted_by(it => it.day), handovers: [] }
  }

  var by_day = Map<Day, Taken>()
  for group, members in by_precedence(groups_of(by_seniority(records))) {
    for sample in merge(members, equipment_changes) {
      if not by_day.has(sample.day) { by_day[sample.day] = Taken { sample, group } }
    }
  }

  taken = by_day.values().sorted_by(it => it.sample.day)
  Combined { samples: taken.map(it => it.sample), handovers: handovers_in(taken) }
}

// Puts the reference first. Once it has enough days, no later ones can displace it.
fn by_seniority(records: [CenterRecord]) -> List<CenterRecord> {
  records
    .filter(it => not it.samples.is_empty())
    .sorted_by(it => (it.samples.size < min_reference_days, it.first_day(), it.center[..]))
}

fn CenterRecord.first_day(self) -> Day {
  @samples.map(it => it.day).min() else panic("empty records were left out")
}

// Each group keeps the order of `records`, and the first has the first record.
fn groups_of(records: [CenterRecord]) -> List<Group> {
  var groups = List<Group>(), waiting = List.filled_by(records.size, i => i)
  while not waiting.is_empty() {
    var members: List<Int> = [waiting.remove(0)], searched = 0
    while searched < members.size and not waiting.is_empty() {
      days = Set.of(records[members[searched]].samples.map(it => it.day))
      members += waiting.filter(i => {
        records[i].samples.count(it => days.has(it.day)) >= min_shared_days
      })

      waiting.retain(i => not members.has(i))
      searched += 1
    }

    groups.push(members.sorted().map(i => records[i]))
  }

  groups
}

// The reference's group stays first, and the others follow in the order that they began.
fn by_precedence(take groups: List<Group>) -> List<Group> {
  if groups.size > 1 {
    groups[1..].sort_by(group => {
      group.map(it => (it.first_day(), it.center)).min() else panic("no group is empty")
    })
  }

  groups
}

// The group's centers are shifted to agree with its first, and a day's position is their median.
fn merge(group: Group, equipment_changes: [Day]) -> List<Sample> {
  // Centers model equipment differently, so each change gives them new biases. Until a period's own
  // are measured, if they can be, all of it has the bias of its beginning.
  changes = equipment_changes.sorted()
  roughly = align(group, day => changes.last_where(it => it <= day) else Int.min_value())
  var by_day = Map<Day, List<Enu>>()
  for period in split_at(roughly, changes) {
    for record in align(period, day => day) { add_to(edit by_day, record) }
  }

  by_day.map((day, positions) => Sample { day, position: enu.median(positions) })
}

fn handovers_in(record: [Taken]) -> List<Day> {
  stretches = record.chunks_by(it => it.group)
  var handovers = List<Day>()
  for k in 1..stretches.size {
    if stretches[k - 1..k + 1].any(it => it[0].group != 0 and it.size >= min_stretch_days) {
      handovers.push(stretches[k][0].sample.day)
    }
  }

  handovers
}

// Shifts each record to agree with those before it, unless it shares too few days with them. A
// day takes the bias of the day that `bias_day` gives for it.
fn align(take waiting: List<CenterRecord>, bias_day: fn(Day) -> Day) -> List<CenterRecord> {
  var aligned = List<CenterRecord>(), by_day = Map<Day, List<Enu>>()
  while not waiting.is_empty() {
    // One that overlaps goes next, since it may be the only link to the rest.
    linked = waiting.find_where(
      it => it.samples.count(sample => by_day.has(sample.day)) >= min_shared_days
    )
    var record = waiting.remove(linked else 0)
    if linked is not none {
      differences = record.samples.filter_map(it => {
        Sample { ..it, position: it.position.minus(enu.median(try by_day.get(it.day))) }
      })

      off = Bias(differences.sorted_by(it => it.day))
      for edit it in record.samples { it.position = it.position.minus(off.on(bias_day(it.day))) }
    }

    add_to(edit by_day, record)
    aligned.push(record)
  }

  aligned
}

fn add_to(edit by_day: Map<Day, List<Enu>>, record: CenterRecord) {
  for sample in record.samples { by_day.get_or_insert(sample.day, []).push(sample.position) }
}

// Returns the centers' records for each period between two of the days, which are in rising order.
fn split_at(records: [CenterRecord], days: [Day]) -> List<List<CenterRecord>> {
  var periods = List.filled(days.size + 1, List<CenterRecord>())
  for CenterRecord { center, samples } in records {
    for period, inside in samples.group_by(it => days.partition_point(day => day <= it.day)) {
      periods[period].push(CenterRecord { center, samples: inside })
    }
  }

  periods
}
