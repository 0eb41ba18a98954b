// Finds steps that no recorded event accounts for.
import ./enu { Enu }
import ./noise { RunningSums }
import ./series { Day, Segment }

// Fewer shifted days in a row are outliers.
pub const min_days = 4

// The long window finds small steps, and the short one finds both ends of a brief excursion.
const windows = [min_days, noise.window]
const limit_in_sigmas = 5.0

// Returns the first day after the clearest jump inside any segment, or none if there's only noise.
// The segments have had their curve taken off.
pub fn clearest(flat: [Segment], least_sigmas: F64 = limit_in_sigmas) -> Day? {
  measured = noise.measure(flat)
  daily = noise.daily_variance(flat)
  var best: Day? = none, best_score = least_sigmas * least_sigmas
  for segment in flat {
    sums = RunningSums(segment)
    factors = noise.local_factors(segment, daily)
    for at in min_days..=segment.size - min_days {
      gap = segment[at].day - segment[at - 1].day
      for window in windows {
        (before, after) = (min(window, at), min(window, segment.size - at))
        size = sums.mean(at, at + after).minus(sums.mean(at - before, at))
        variance = measured.white.times(1.0 / F64(before) + 1.0 / F64(after))
          .plus(measured.flicker.times(flicker_across(gap, window)))
          .pair(factors[at], (usual, factor) => usual * factor)
        score = size.pair(variance, (shift, spread) => shift * shift / spread).largest()
        if score > best_score {
          best = segment[locate(sums, segment.size, at, window, daily)].day
          best_score = score
        }
      }
    }
  }

  best
}

// Returns the first day after every jump, for segments whose curve doesn't depend on those jumps.
pub fn all(take flat: List<Segment>) -> List<Day> {
  var found = List<Day>()
  while clearest(flat) is some(day) {
    found.push(day)
    flat = flat.flat_map(segment => series.split(segment, [day]))
  }

  found
}

// The score peaks only near a jump, as just past an outage, where more noise is allowed for. This
// returns the split of the samples around that peak that two levels fit best.
fn locate(sums: RunningSums, size: Int, peak: Int, window: Int, daily: Enu) -> Int {
  (start, end) = (max(peak - 2 * window, 0), min(peak + 2 * window, size))
  var best = peak, best_gain = 0.0
  for at in start + min_days..=end - min_days {
    shift = sums.mean(at, end).minus(sums.mean(start, at))
    squares = shift.pair(daily, (distance, variance) => distance * distance / variance)
    gain = (squares.east + squares.north + squares.height) * F64((at - start) * (end - at))
    if gain > best_gain {
      best = at
      best_gain = gain
    }
  }

  best
}

// How many times the flicker variance two windows' means differ by. It's 2 if they touch, and grows
// slowly as an outage parts them.
fn flicker_across(gap: Int, window: Int) -> F64 {
  if gap == 1 { 2.0 } else { 2.0 + 2.0 * (1.0 + F64(gap - 1) / F64(window)).log2() }
}
