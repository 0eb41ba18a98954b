// Finds spikes: days whose position is so far from those around it that they outvote it.
import ./enu { Enu }
import ./noise
import ./series { Day, Sample, Segment }
import ./trajectory

// The median of seven days follows a step, and ignores up to three bad days in a row.
const neighborhood = 7

// `variance` is the whole record's daily variance.
pub fn find(flat: Segment, variance: Enu) -> Set<Day> { outvoted(flat, limits_for(flat, variance)) }

// Takes out the spikes and judges the rest again, until no more go. The noise is measured only
// once, since that's slow.
pub fn find_repeatedly(take flat: Segment, variance: Enu) -> Set<Day> {
  var limits = limits_for(flat, variance), found = Set<Day>()
  loop {
    more = outvoted(flat, limits)
    if more.is_empty() { return found }
    found.add_all(more)
    flat.retain(it => not more.has(it.day))
    limits.retain(it => not more.has(it.day))
  }
}

// If so, each of its days is held against the same median, which leaves just one level.
pub fn is_one_neighborhood(segment: Segment) -> Bool { segment.size <= neighborhood }

// How far a day may be from those around it.
data Limit { day: Day, distance: Enu }

// Returns one for each sample.
fn limits_for(flat: Segment, variance: Enu) -> List<Limit> {
  factors = noise.local_factors(flat, variance)
  List.filled_by(flat.size, i => Limit {
    day: flat[i].day,
    distance: variance.pair(
      factors[i],
      (usual, times) => noise.outlier_sigmas * (usual * times).sqrt(),
    ),
  })
}

fn outvoted(flat: Segment, limits: [Limit]) -> Set<Day> {
  var found = Set<Day>()
  for i, limit in limits {
    if is_spike(flat, i, limit.distance) { found.add(limit.day) }
  }

  found
}

fn is_spike(segment: Segment, at: Int, limit: Enu) -> Bool {
  if segment.size == 1 { return false }  // That's for `outliers.remove_lone_days` to decide.
  start = max(min(at - neighborhood / 2, segment.size - neighborhood), 0)
  around = segment[start..min(start + neighborhood, segment.size)]
  position = segment[at].position

  // A day that's close to most of the others is close to their median, which is slower to find.
  close = around.count(other => position.minus(other.position).is_within(limit))
  if 2 * close > around.size { return false }

  // The median may be this day itself. And of two days that disagree, either may be the wrong one.
  is_confirmed = around.any(other => confirms(other, segment[at], limit))
  not (is_confirmed and position.minus(enu.median(around.map(it => it.position))).is_within(limit))
}

// Days may be years apart, and are first judged before their motion is known.
fn confirms(other: Sample, sample: Sample, limit: Enu) -> Bool {
  motion = trajectory.most_motion_in((other.day - sample.day).abs())
  other.day != sample.day
    and other.position.minus(sample.position).is_within(limit.each(it => it + motion))
}
