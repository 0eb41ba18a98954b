// Leaves out a record's bad days, of which there are three kinds. A spike is outvoted by the days
// around it (spikes.stet). Strays come too thick for that (strays.stet). A lone day has no others
// to check it.
import ./enu { Enu }
import ./noise
import ./series { Day, Segment }
import ./spikes
import ./strays

// Returns the segments without their spikes and strays, and without any segment that had nothing
// else. `flat` has the same days as `segments`, and its positions are the ones that are judged.
pub fn remove(segments: [Segment], flat: [Segment]) -> List<Segment> {
  claim every part in result {
    any segment in segments { series.is_part_of(part, segment) }
  }

  claim every part in result { part.size > 0 }
  claim if series.are_in_order(segments) { series.are_in_order(result) }
  claim every cut: Day {
    if series.is_cut_at(segments, cut) { series.is_cut_at(result, cut) }
  }

  variance = noise.daily_variance(flat)
  var cleaned = List<Segment>()
  for k, segment in segments {
    invariant every part in cleaned {
      any j in 0..k { series.is_part_of(part, segments[j]) }
    }

    bad = bad_days(flat[k], variance)
    kept = segment.filter(it => not bad.has(it.day))
    if not kept.is_empty() { cleaned.push(kept) }
  }

  cleaned
}

// Strays go first, since they could outvote good days.
fn bad_days(flat: Segment, variance: Enu) -> Set<Day> {
  if spikes.is_one_neighborhood(flat) { return spikes.find(flat, variance) }
  stray_days = Set.of(strays.find(flat, variance))
  if stray_days.is_empty() { return spikes.find(flat, variance) }

  // What's left among the strays may be too little to stand once its spikes have gone.
  rest = flat.filter(it => not stray_days.has(it.day))
  stray_days.union(spikes.find_repeatedly(rest, variance))
}

// A day that's alone in its segment sets that level by itself, and nothing can check it. Such days
// are kept only if the station has no others.
pub fn remove_lone_days(take segments: List<Segment>) -> List<Segment> {
  claim every kept in result {
    any segment in old segments { identical(kept, segment) }
  }

  claim if series.are_in_order(old segments) { series.are_in_order(result) }
  claim if any segment in old segments { segment.size > 1 } {
    every kept in result { kept.size > 1 }
  } else {
    identical(result, old segments)
  }

  // Nothing else is lost.
  claim every segment in old segments {
    segment.size <= 1 or any kept in result { identical(kept, segment) }
  }

  if segments.any(it => it.size > 1) { segments.retain(it => it.size > 1) }
  segments
}
