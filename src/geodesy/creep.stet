// Creep: the ground's sliding after an earthquake, which goes on ever more slowly.
//
// Published coordinates depend on this code, so it may never give a different answer for a Creep
// that's already saved.
import ./enu { Enu }
import ./series { Day, Sample, Segment }
import ./steps { Mark }

const min_days_to_fit = 30

// `day` is the earthquake's, and `pace` is in days.
pub data Creep { day: Day, pace: F64, size: Enu }

// The record's days that lie after `day`, and before the next creep's.
spec fn own_days(marks: [Mark], record: [Sample], day: Day) -> Int {
  record.count(
    it => day < it.day and not any mark in marks { mark.has_creep and day < mark.day <= it.day }
  )
}

// The days of the creeps that a record has enough days to fit, in order. Those of one day are one.
pub fn days_to_fit(marks: [Mark], record: [Sample]) -> List<Day> {
  claim every day: Day {
    result.has(day)
      == ((any mark in marks { mark.has_creep and mark.day == day })
        and own_days(marks, record, day) >= 30)
  }

  days = Set.of(marks.filter(mark => mark.has_creep).map(mark => mark.day)).keys().sorted()
  days.filter(day => count_own_days(marks, record, day) >= min_days_to_fit)
}

fn count_own_days(marks: [Mark], record: [Sample], day: Day) -> Int {
  claim result == own_days(marks, record, day)

  next = marks.filter(mark => mark.has_creep and mark.day > day).map(mark => mark.day).min()
  end = next else return record.count(it => day < it.day)
  record.count(it => day < it.day < end)
}

// What its size is multiplied by on `day`.
pub fn Creep.size_term(self, day: Day) -> F64 {
  if day <= @day { 0.0 } else { (1.0 + F64(day - @day) / @pace).ln() }
}

// How fast that changes with the logarithm of the pace.
pub fn Creep.pace_term(self, day: Day) -> F64 {
  if day <= @day { 0.0 } else { -F64(day - @day) / (F64(day - @day) + @pace) }
}

// A term for each creep's size, and then one for each pace.
pub fn terms_at(creeps: [Creep], day: Day) -> List<F64> {
  creeps.map(it => it.size_term(day)) + creeps.map(it => it.pace_term(day))
}

// `position`, moved by every one of `creeps`.
pub spec fn moved_by(position: Enu, creeps: [Creep], day: Day, times: F64) -> Enu {
  last = creeps.last() else return position
  moved_by(position, creeps[..creeps.size - 1], day, times)
    .plus(last.size.times(times * last.size_term(day)))
}

// Returns `position` moved by `times` the creep that there has been by `day`.
pub fn add(position: Enu, creeps: [Creep], day: Day, times: F64 = 1.0) -> Enu {
  // A creep has no part in it on or before its earthquake's date, and always has after.
  claim identical(result, moved_by(position, creeps.filter(it => it.day < day), day, times))

  var moved = position
  for it in creeps {
    if it.day < day { moved = moved.plus(it.size.times(times * it.size_term(day))) }
  }

  moved
}

pub fn remove(segments: [Segment], creeps: [Creep]) -> List<Segment> {
  segments.map(segment => segment.map(sample => {
    Sample { day: sample.day, position: add(sample.position, creeps, sample.day, times: -1.0) }
  }))
}
