// How far one center's positions are from those of the centers that it's shifted to agree with.
import ./enu { Enu }
import ./jumps
import ./outliers
import ./series { Day, Sample, Segment }

// The difference jumps if either side shifts, and one bias for all of it would then carry that
// error back into the days before. So the first segment's holds until the longest segment's takes
// over.
pub type Bias { first: Enu, usual: Enu, usual_from: Day }

pub fn Bias.on(self, day: Day) -> Enu {
  if day < @usual_from { @first } else { @usual }
}

// `differences` has one for each shared day, in order.
pub fn Bias.new(differences: Segment) -> Bias {
  require not differences.is_empty()

  segments = between_jumps(differences)
  longest = segments.max_by(it => it.size) else panic("there's at least one")
  Bias { first: level_of(segments[0]), usual: level_of(longest), usual_from: longest[0].day }
}

fn between_jumps(differences: Segment) -> List<Segment> {
  all: List<Segment> = [differences]
  screened = outliers.remove(all, all)
  cuts = jumps.all(screened)
  if cuts.is_empty() { all } else { series.split(screened[0], cuts) }
}

fn level_of(segment: Segment) -> Enu { enu.median(segment.map(it => it.position)) }
