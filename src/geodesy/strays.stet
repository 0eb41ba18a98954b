// Finds bad days that come too thick for the days around them to outvote. A level is believed only
// where four days in a row agree, and the days between two such runs are held against those.
import ./enu { Enu }
import ./jumps
import ./noise
import ./series { Day, Sample, Segment }
import ./trajectory

const run_size = jumps.min_days

// Of each day in a run, from the run's mean.
const run_limit_in_sigmas = 4.0

// A few noisy weeks stay within this, and are left to be judged a day at a time.
const noisy_limit_in_sigmas = 8.0

// In days. A longer gap ends a visit.
const longest_gap = 30

// These are places in a segment. `end` is just past the last.
data Stretch { start: Int, end: Int }

// `variance` is the whole record's daily variance.
pub fn find(flat: Segment, variance: Enu) -> List<Day> {
  // This saves measuring the noise, which is slow.
  usual = variance.each(it => it.sqrt())
  if between_runs(flat, _ => usual).is_empty() { return [] }

  sigmas = noise.lasting_factors(flat, variance)
    .map(factor => variance.pair(factor, (overall, times) => (overall * times).sqrt()))
  brief = days_of_brief_visits(flat)
  between_runs(flat, at => sigmas[at])
    .flat_map(stretch => strays_in(flat, stretch, sigmas))
    .filter(day => not brief.has(day))
}

// The stretches that no run overlaps, but for those that are short enough for a median to outvote.
fn between_runs(flat: Segment, sigma_at: fn(Int) -> Enu) -> List<Stretch> {
  var found = List<Stretch>(), start = 0
  for at in 0..=flat.size - run_size {
    if not is_run(flat[at..at + run_size], sigma_at(at)) { continue }
    if at - start >= run_size { found.push(Stretch { start, end: at }) }
    start = at + run_size
  }

  if flat.size - start >= run_size { found.push(Stretch { start, end: flat.size }) }
  found
}

fn is_run(samples: [Sample], sigma: Enu) -> Bool {
  var total = enu.zero
  for it in samples { total = total.plus(it.position) }
  (mean, limit) = (total.times(1.0 / F64(samples.size)), sigma.times(run_limit_in_sigmas))
  samples.all(it => it.position.minus(mean).is_within(limit))
}

fn strays_in(flat: Segment, stretch: Stretch, sigmas: [Enu]) -> List<Day> {
  Stretch { start, end } = stretch
  (earlier, later) =
    (distances(flat, stretch, start - run_size, sigmas), distances(flat, stretch, end, sigmas))

  if [earlier, later].any(side => side.all(it => it <= noisy_limit_in_sigmas)) { return [] }

  // The runs may be at different levels, and the days that are kept may change level only once.
  fits = List.filled_by(end - start, i => {
    (earlier[i] <= noise.outlier_sigmas, later[i] <= noise.outlier_sigmas)
  })

  first_later = fits.find((false, true)) else fits.size
  last_earlier = fits.find_last_where(it => it == (true, false)) else -1
  var found = List<Day>()
  for i, (fits_earlier, fits_later) in fits {
    is_kept = (fits_earlier and i < first_later) or (fits_later and i > last_earlier)
    if not is_kept { found.push(flat[start + i].day) }
  }

  found
}

// How many standard deviations each day of the stretch is from the run that begins at `run_at`,
// beyond what the station could have moved on the missing days between. It's infinite if the
// segment ends where that run would be.
fn distances(flat: Segment, stretch: Stretch, run_at: Int, sigmas: [Enu]) -> List<F64> {
  count = stretch.end - stretch.start
  if not (0 <= run_at < flat.size) { return List.filled(count, F64.infinity()) }
  level = enu.median(flat[run_at..run_at + run_size].map(it => it.position))
  List.filled_by(count, i => {
    at = stretch.start + i
    missing = (flat[at].day - flat[run_at].day).abs() - (at - run_at).abs()
    motion = trajectory.most_motion_in(missing)
    flat[at].position.minus(level)
      .pair(sigmas[at], (offset, sigma) => max(offset.abs() - motion, 0.0) / sigma)
      .largest()
  })
}

// A visit that's too short to hold a run isn't at fault for having none.
fn days_of_brief_visits(flat: Segment) -> Set<Day> {
  var days = Set<Day>(), start = 0
  for end in 1..=flat.size {
    if end < flat.size and flat[end].day - flat[end - 1].day <= longest_gap { continue }
    if end - start < run_size { days.extend(flat[start..end].map(it => it.day)) }
    start = end
  }

  days
}
