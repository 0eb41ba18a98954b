// A station's record: its daily positions in millimeters, in order of day.
import ./enu { Enu }

// A day number, which counts from 1970-01-01.
pub type Day = Int

pub data Sample { day: Day, position: Enu }

// Samples in a row with no step among them. It's never empty.
pub type Segment = List<Sample>

pub spec fn is_in_order(samples: [Sample]) -> Bool {
  every j in 0..samples.size {
    every i in 0..j { samples[i].day <= samples[j].day }
  }
}

// None is empty, and the days are in order from the first segment to the last.
pub spec fn are_in_order(segments: [Segment]) -> Bool {
  every k, segment in segments {
    segment.size > 0 and is_in_order(segment) and every j in 0..k {
      every earlier in segments[j] {
        every later in segment { earlier.day <= later.day }
      }
    }
  }
}

pub spec fn has_day(samples: [Sample], day: Day) -> Bool {
  any sample in samples { sample.day == day }
}

pub spec fn is_part_of(part: [Sample], whole: [Sample]) -> Bool {
  every sample in part { has_day(whole, sample.day) }
}

// No segment has days on both sides of `cut`, so no level is fitted across it.
pub spec fn is_cut_at(segments: [Segment], cut: Day) -> Bool {
  every segment in segments {
    (every sample in segment { sample.day < cut }) or every sample in segment { cut <= sample.day }
  }
}

pub proof fn joined_in_order(segments: [Segment]) {
  require are_in_order(segments)
  claim is_in_order(segments.flat_map(segment => segment))
  claim if segments.last() is some(last) {
    joined = segments.flat_map(segment => segment)
    joined.first()?.day == segments[0].first()?.day and joined.last()?.day == last.last()?.day
  }

  if segments.size > 0 { joined_in_order(segments[..segments.size - 1]) }
}

// Starts a new segment at each cut. Cuts with no sample between them make a single step.
pub fn split(samples: [Sample], cuts: [Day]) -> List<Segment> {
  claim every segment in result { is_part_of(segment, samples) }
  claim if is_in_order(samples) {
    are_in_order(result) and every cut in cuts { is_cut_at(result, cut) }
  }

  // No sample is lost or repeated.
  claim if is_in_order(samples) { result.sum(segment => segment.size) == samples.size }

  rising = cuts.sorted()
  var segments = List<Segment>(), start = 0
  for done, cut in rising {
    // What's left lies after the cuts that are done, and what's taken lies before the others.
    invariant if is_in_order(samples) {
      every other in rising[..done] {
        every i in start..samples.size { other <= samples[i].day }
      }
    }

    invariant if is_in_order(samples) {
      every other in rising[done..] {
        every i in 0..start { samples[i].day < other }
      }
    }

    invariant if is_in_order(samples) {
      every segment in segments {
        every sample in segment {
          every i in start..samples.size { sample.day <= samples[i].day }
        }
      }
    }

    end = samples.partition_point(sample => sample.day < cut)
    if end > start { segments.push(copy samples[start..end]) }
    start = end
  }

  if start < samples.size { segments.push(copy samples[start..]) }
  segments
}
