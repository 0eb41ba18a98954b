// Creep can be so fast that its days look like blunders, so they're first judged without it. This
// takes it off a record whose blunders and jumps haven't been found yet.
import ./noise
import ./series { Day, Sample, Segment }
import ./spikes
import ./trajectory

const max_fits = 4

// The record is cut at every break for this fit, so that no blunder or jump can bend it.
pub fn without_creep(raw: [Segment], creep_days: [Day]) -> List<Segment> {
  var flat = copy raw, breaks = breaks_in(raw)
  for _ in 0..max_fits {
    pieces = series.split(raw.flat_map(segment => segment), breaks)
    flat = trajectory.fit(pieces, creep_days).flatten(raw)

    // The creep's own first days may have looked like breaks.
    remaining = breaks_in(flat)
    if remaining == breaks { break }
    breaks = remaining
  }

  flat
}

// The days that don't follow smoothly from the one before: each segment's first, and those reached
// at a speed that the speeds around it don't bear out. They're in order.
fn breaks_in(segments: [Segment]) -> List<Day> {
  speeds = segments.filter(it => it.size > 2).map(segment => speeds_in(segment))

  // Only spikes count. Fast creep has no four speeds that agree, so all of them would be strays.
  variance = noise.daily_variance(speeds)
  smooth = Set.of(speeds.flat_map(own => {
    sudden = spikes.find(own, variance)
    own.map(it => it.day).filter(day => not sudden.has(day))
  }))

  segments.flat_map(it => it).map(it => it.day).filter(day => not smooth.has(day))
}

// Each day but the first, with the speed at which it was reached in place of its position.
fn speeds_in(segment: Segment) -> Segment {
  List.filled_by(segment.size - 1, i => {
    (from, to) = (segment[i], segment[i + 1])
    Sample {
      day: to.day,
      position: to.position.minus(from.position).times(1.0 / F64(to.day - from.day)),
    }
  })
}
