// Finds days whose position is far from those around it.
import ./enu { Enu }
import ./noise
import ./series { Day, Sample, Segment }
import ./strays
import ./trajectory

// The median of seven days follows a step, and ignores up to three bad days in a row.
pub const neighborhood = 7
pub const limit_in_sigmas = 5.0

// That of the fastest plates, in millimeters a day.
pub const fastest_speed = 100.0 / trajectory.days_per_year

// Returns the segments without their outliers, and without any segment that had nothing else.
// `flat` has the same days as `segments`, and its positions are the ones that are judged.
pub fn remove(segments: [Segment], flat: [Segment]) -> List<Segment> {
  claim every part in result {
    any segment in segments { series.is_part_of(part, segment) }
  }

  claim every part in result { part.size > 0 }
  claim if series.are_in_order(segments) { series.are_in_order(result) }
  claim every cut: Day {
    if series.is_cut_at(segments, cut) { series.is_cut_at(result, cut) }
  }

  variance = noise.daily_variance(flat)
  var cleaned = List<Segment>()
  for k, segment in segments {
    invariant every part in cleaned {
      any j in 0..k { series.is_part_of(part, segments[j]) }
    }

    bad = bad_days(flat[k], variance, strays.find(flat[k], variance))
    kept = segment.filter(it => not bad.has(it.day))
    if not kept.is_empty() { cleaned.push(kept) }
  }

  cleaned
}

// Strays go first, since they could outvote good days. What's left among them may be too little to
// stand, so it's judged again until nothing more goes.
fn bad_days(flat: Segment, variance: Enu, stray_days: [Day]) -> Set<Day> {
  var bad = Set.of(stray_days)
  var rest = flat.filter(it => not bad.has(it.day))
  factors = noise.local_factors(rest, variance)
  var limits = List.filled_by(rest.size, i => {
    (
      rest[i].day,
      variance.pair(factors[i], (usual, times) => limit_in_sigmas * (usual * times).sqrt()),
    )
  })

  loop {
    count = bad.size
    for i, (day, limit) in limits {
      if is_outlier(rest, i, limit) { bad.add(day) }
    }

    if bad.size == count or stray_days.is_empty() { return bad }
    rest.retain(it => not bad.has(it.day))
    limits.retain(((day, _)) => not bad.has(day))
  }
}

// A day that's alone in its segment sets that level by itself, and nothing can check it. Such days
// are kept only if the station has no others.
pub fn remove_lone_days(take segments: List<Segment>) -> List<Segment> {
  claim every kept in result {
    any segment in old segments { identical(kept, segment) }
  }

  claim if series.are_in_order(old segments) { series.are_in_order(result) }
  claim if any segment in old segments { segment.size > 1 } {
    every kept in result { kept.size > 1 }
  } else {
    identical(result, old segments)
  }

  // Nothing else is lost.
  claim every segment in old segments {
    segment.size <= 1 or any kept in result { identical(kept, segment) }
  }

  if segments.any(it => it.size > 1) { segments.retain(it => it.size > 1) }
  segments
}

// The days that don't follow smoothly from the one before: each segment's first, and those reached
// at a speed that the speeds around it don't bear out. They're in order.
pub fn breaks(segments: [Segment]) -> List<Day> {
  speeds = segments.filter(it => it.size > 2).map(segment => List.filled_by(segment.size - 1, i => {
    (from, to) = (segment[i], segment[i + 1])
    Sample {
      day: to.day,
      position: to.position.minus(from.position).times(1.0 / F64(to.day - from.day)),
    }
  }))

  // Fast creep has no four speeds that agree, so none is taken for a stray.
  variance = noise.daily_variance(speeds)
  smooth = Set.of(speeds.flat_map(own => {
    bad = bad_days(own, variance, stray_days: [])
    own.map(it => it.day).filter(day => not bad.has(day))
  }))

  segments.flat_map(it => it).map(it => it.day).filter(day => not smooth.has(day))
}

fn is_outlier(segment: Segment, at: Int, limit: Enu) -> Bool {
  if segment.size == 1 { return false }  // That's for `remove_lone_days` to decide.
  start = max(min(at - neighborhood / 2, segment.size - neighborhood), 0)
  around = segment[start..min(start + neighborhood, segment.size)]
  position = segment[at].position

  // A day that's close to most of the others is close to their median, which is slower to find.
  close = around.count(other => position.minus(other.position).is_within(limit))
  if 2 * close > around.size { return false }

  // The median may be this day itself. And of two days that disagree, either may be the wrong one.
  is_confirmed = around.any(other => confirms(other, segment[at], limit))
  not (is_confirmed and position.minus(enu.median(around.map(it => it.position))).is_within(limit))
}

// Days may be years apart, and are first judged before their motion is known.
fn confirms(other: Sample, sample: Sample, limit: Enu) -> Bool {
  motion = fastest_speed * F64((other.day - sample.day).abs())
  other.day != sample.day
    and other.position.minus(sample.position).is_within(limit.each(it => it + motion))
}
