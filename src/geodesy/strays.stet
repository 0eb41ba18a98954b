// Finds strays: bad days that come too thick for the days around them to outvote. A level is
// believed only on a plateau, where four days in a row agree. Each patch of days that no plateau
// overlaps is held against the plateaus on either side of it.
import ./enu { Enu }
import ./jumps
import ./noise
import ./series { Day, Sample, Segment }
import ./trajectory

const plateau_size = jumps.min_days

// Of each day in a plateau, from the plateau's mean.
const plateau_limit_in_sigmas = 4.0

// A few noisy weeks stay within this, and are left to be judged a day at a time.
const noisy_limit_in_sigmas = 8.0

// In days. A longer gap ends a visit.
const longest_gap = 30

// These are places in a segment. `end` is just past the last.
data Patch { start: Int, end: Int }

// `variance` is the whole record's daily variance.
pub fn find(flat: Segment, variance: Enu) -> List<Day> {
  // This saves measuring the noise, which is slow.
  usual = variance.each(it => it.sqrt())
  if patches_in(flat, _ => usual).is_empty() { return [] }

  sigmas = noise.lasting_allowances(flat, variance)
    .map(factor => variance.pair(factor, (overall, times) => (overall * times).sqrt()))
  brief = days_of_brief_visits(flat)
  patches_in(flat, at => sigmas[at])
    .flat_map(patch => strays_in(flat, patch, sigmas))
    .filter(day => not brief.has(day))
}

// Leaves out the patches that are short enough for a median to outvote.
fn patches_in(flat: Segment, sigma_at: fn(Int) -> Enu) -> List<Patch> {
  var found = List<Patch>(), start = 0
  for at in 0..=flat.size - plateau_size {
    if not is_plateau(flat[at..at + plateau_size], sigma_at(at)) { continue }
    if at - start >= plateau_size { found.push(Patch { start, end: at }) }
    start = at + plateau_size
  }

  if flat.size - start >= plateau_size { found.push(Patch { start, end: flat.size }) }
  found
}

fn is_plateau(samples: [Sample], sigma: Enu) -> Bool {
  var total = enu.zero
  for it in samples { total = total.plus(it.position) }
  (mean, limit) = (total.times(1.0 / F64(samples.size)), sigma.times(plateau_limit_in_sigmas))
  samples.all(it => it.position.minus(mean).is_within(limit))
}

fn strays_in(flat: Segment, patch: Patch, sigmas: [Enu]) -> List<Day> {
  Patch { start, end } = patch
  (earlier, later) =
    (distances(flat, patch, start - plateau_size, sigmas), distances(flat, patch, end, sigmas))

  if [earlier, later].any(side => side.all(it => it <= noisy_limit_in_sigmas)) { return [] }

  // The plateaus may be at different levels, and the days that are kept may change level only once.
  fits = List.filled_by(end - start, i => {
    (earlier[i] <= noise.outlier_sigmas, later[i] <= noise.outlier_sigmas)
  })

  first_later = fits.find((false, true)) else fits.size
  last_earlier = fits.find_last_where(it => it == (true, false)) else -1
  var found = List<Day>()
  for i, (fits_earlier, fits_later) in fits {
    is_kept = (fits_earlier and i < first_later) or (fits_later and i > last_earlier)
    if not is_kept { found.push(flat[start + i].day) }
  }

  found
}

// How many standard deviations each day of the patch is from the plateau that begins at
// `plateau_at`, beyond what the station could have moved on the missing days between. It's infinite
// if the segment ends where that plateau would be.
fn distances(flat: Segment, patch: Patch, plateau_at: Int, sigmas: [Enu]) -> List<F64> {
  count = patch.end - patch.start
  if not (0 <= plateau_at < flat.size) { return List.filled(count, F64.infinity()) }
  level = enu.median(flat[plateau_at..plateau_at + plateau_size].map(it => it.position))
  List.filled_by(count, i => {
    at = patch.start + i
    missing = (flat[at].day - flat[plateau_at].day).abs() - (at - plateau_at).abs()
    motion = trajectory.most_motion_in(missing)
    flat[at].position.minus(level)
      .pair(sigmas[at], (offset, sigma) => max(offset.abs() - motion, 0.0) / sigma)
      .largest()
  })
}

// A visit that's too short to hold a plateau isn't at fault for having none.
fn days_of_brief_visits(flat: Segment) -> Set<Day> {
  var days = Set<Day>(), start = 0
  for end in 1..=flat.size {
    if end < flat.size and flat[end].day - flat[end - 1].day <= longest_gap { continue }
    if end - start < plateau_size { days.extend(flat[start..end].map(it => it.day)) }
    start = end
  }

  days
}
