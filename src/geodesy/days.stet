// Sets of days, and whether one is long enough for a yearly rate.
import ./series { Day }

// Both days are included.
pub data Run { from: Day, through: Day }

pub spec fn lists(runs: [Run], day: Day) -> Bool {
  any run in runs { run.from <= day <= run.through }
}

pub fn to_runs(days: [Day]) -> List<Run> {
  claim every day: Day { lists(result, day) == days.has(day) }

  var runs = List<Run>()
  for day in days {
    invariant every run in runs { run.from <= run.through }

    if runs.last() is some(last) and last.through + 1 == day {
      runs[runs.size - 1].through = day
    } else {
      runs.push(Run { from: day, through: day })
    }
  }

  runs
}

// Two and a half years. Over less, the seasons bias a rate (Blewitt and Lavallée, 2002).
const min_days_for_rate = 913

// An outage counts for no more than this, so that one stray day can't make a record long.
const longest_counted_gap = 30

// `days` is in rising order.
pub fn is_long_enough_for_rate(days: [Day]) -> Bool {
  // Never under two and a half years, nor with fewer days than one a month.
  claim if result { days.size > 30 and days[days.size - 1] - days[0] + 1 >= 913 }

  // Two and a half years with no outage of over a month are always enough.
  claim if days.size > 0
      and days[days.size - 1] - days[0] + 1 >= 913
      and every i in 1..days.size { days[i] - days[i - 1] <= 30 } {
    result
  }

  if days.is_empty() { return false }
  var covered = 1
  for at in 1..days.size {
    invariant covered <= days[at - 1] - days[0] + 1 and covered <= 30 * (at - 1) + 1
    invariant if every i in 1..at { days[i] - days[i - 1] <= 30 } {
      covered == days[at - 1] - days[0] + 1
    }

    covered += min(days[at] - days[at - 1], longest_counted_gap)
  }

  covered >= min_days_for_rate
}
