// Sets of days, and whether one is long enough for a yearly rate.
import ./series { Day }

// Both days are included.
pub data Run { from: Day, through: Day }

pub spec fn lists(runs: [Run], day: Day) -> Bool {
  any run in runs { run.from <= day <= run.through }
}

pub spec fn day_count(runs: [Run]) -> Int { runs.sum(run => run.through - run.from + 1) }

// The days that count toward a rate. From one run's end to the next one's start counts for at most
// 30, however long the outage.
pub spec fn counted_length(runs: [Run]) -> Int {
  claim result <= day_count(runs) + 29 * max(runs.size - 1, 0)

  last = runs.last() else return 0
  earlier = runs[..runs.size - 1]
  lead = if earlier.last() is some(previous) { min(last.from - previous.through, 30) } else { 1 }
  counted_length(earlier) + lead + last.through - last.from
}

// For Model's claim, which the store tests on each one that it reads. It can't run a recursive
// spec.
pub fn counts_for_rate(runs: [Run]) -> Bool {
  claim never panics
  claim result == (counted_length(runs) >= 913)

  var total: i128 = 0
  for i, run in runs {
    total += if i == 0 { 1 } else { min(i128(run.from) - i128(runs[i - 1].through), 30) }
    total += i128(run.through) - i128(run.from)
  }

  total >= 913
}

// What `counted_length` is, before the days are joined into runs.
spec fn counted_days(days: [Day]) -> Int {
  if days.size <= 1 { return days.size }
  counted_days(days[..days.size - 1]) + min(days[days.size - 1] - days[days.size - 2], 30)
}

pub fn to_runs(days: [Day]) -> List<Run> {
  claim every day: Day { lists(result, day) == days.has(day) }
  claim day_count(result) == days.size
  claim counted_length(result) == counted_days(days)

  var runs = List<Run>()
  for at, day in days {
    invariant every run in runs { run.from <= run.through }
    invariant if at == 0 { runs.size == 0 } else { runs.last()?.through == days[at - 1] }

    if runs.last() is some(last) and last.through + 1 == day {
      runs[runs.size - 1].through = day
    } else {
      runs.push(Run { from: day, through: day })
    }
  }

  runs
}

// Two and a half years. Over less, the seasons bias a rate (Blewitt and Lavallée, 2002).
const min_days_for_rate = 913

// An outage counts for no more than this, so that one stray day can't make a record long.
const longest_counted_gap = 30

// `days` is in rising order.
pub fn is_long_enough_for_rate(days: [Day]) -> Bool {
  claim result == (counted_days(days) >= 913)

  // Never under two and a half years, nor with fewer days than one a month.
  claim if result { days.size > 30 and days[days.size - 1] - days[0] + 1 >= 913 }

  // Two and a half years with no outage of over a month are always enough.
  claim if days.size > 0
      and days[days.size - 1] - days[0] + 1 >= 913
      and every i in 1..days.size { days[i] - days[i - 1] <= 30 } {
    result
  }

  if days.is_empty() { return false }
  var covered = 1
  for at in 1..days.size {
    invariant covered == counted_days(days[..at])
    invariant covered <= days[at - 1] - days[0] + 1 and covered <= 30 * (at - 1) + 1
    invariant if every i in 1..at { days[i] - days[i - 1] <= 30 } {
      covered == days[at - 1] - days[0] + 1
    }

    covered += min(days[at] - days[at - 1], longest_counted_gap)
  }

  covered >= min_days_for_rate
}
