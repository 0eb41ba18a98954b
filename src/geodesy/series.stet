// A station's record: its daily positions in millimeters, in order of day.
import ./enu { Enu }

// A day number, which counts from 1970-01-01.
pub type Day = Int

pub data Sample { day: Day, position: Enu }

// A run of samples with no step inside it. It's never empty.
pub type Segment = List<Sample>

// Starts a new segment at each cut. Cuts with no sample between them make a single step.
pub fn split(samples: [Sample], cuts: [Day]) -> List<Segment> {
  var segments = List<Segment>(), start = 0
  for cut in cuts.sorted() {
    end = samples.partition_point(sample => sample.day < cut)
    if end > start { segments.push(copy samples[start..end]) }
    start = end
  }

  if start < samples.size { segments.push(copy samples[start..]) }
  segments
}
