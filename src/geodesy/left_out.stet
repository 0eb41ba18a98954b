// Accounts for the days of a station's record that its fit didn't use.
import ./days { Run }
import ./jumps
import ./series { Day }
import ./station_record { Record }

// The outliers that a record ends in, which may be a slide that's still going on. Replies call
// this `ends_in_outliers`.
pub data FinalOutliers { from: Day, count: Int }

pub data LeftOut {
  event_days: List<Run>,
  outliers: List<Run>,
  final_outliers: FinalOutliers?,  // None if there are too few.
}

pub fn find(record: Record, used: [Day]) -> LeftOut {
  claim every day: Day {
    is_unused = series.has_day(record.samples, day) and not used.has(day)
    days.lists(result.event_days, day) == (is_unused and record.is_event_day(day))
      and days.lists(result.outliers, day) == (is_unused and not record.is_event_day(day))
  }

  (used_days, event_days) = (Set.of(used), record.event_days())
  unused = record.samples.map(sample => sample.day).filter(day => not used_days.has(day))
  prove every day: Day {
    unused.has(day) == (series.has_day(record.samples, day) and not used.has(day))
  }

  LeftOut {
    event_days: days.to_runs(unused.filter(day => event_days.has(day))),
    outliers: days.to_runs(unused.filter(day => not event_days.has(day))),
    final_outliers: final_outliers_of(record, used, event_days),
  }
}

spec fn is_final_outlier(record: Record, used: [Day], day: Day) -> Bool {
  not record.is_event_day(day) and every it in used { it < day }
}

fn final_outliers_of(record: Record, used: [Day], event_days: Set<Day>) -> FinalOutliers? {
  proved require every day: Day { event_days.has(day) == record.is_event_day(day) }
  claim (result is not none)
    == (record.samples.count(it => is_final_outlier(record, used, it.day)) >= 4)
  claim if result is some(found) {
    found.count == record.samples.count(it => is_final_outlier(record, used, it.day))
      and series.has_day(record.samples, found.from)
      and is_final_outlier(record, used, found.from)
      and every it in record.samples {
        if is_final_outlier(record, used, it.day) { found.from <= it.day }
      }
  }

  last_used = used.max()
  after = record.samples.filter(
    it => not event_days.has(it.day) and not (last_used is some(last) and it.day <= last)
  )

  // It takes as many as a jump does, so that a new jump's first days aren't reported.
  if after.size < jumps.min_days { return none }
  FinalOutliers { from: try after.map(it => it.day).min(), count: after.size }
}
