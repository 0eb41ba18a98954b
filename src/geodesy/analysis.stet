// Works out which of one station's days to trust and where its record steps, and fits them.
import ./jumps
import ./outliers
import ./series { Day, Sample, Segment }
import ./trajectory { Fit }

pub data Analysis {
  cuts: List<Day>,  // The days of the events and handovers, and of the jumps that were found.
  jump_days: List<Day>,
  segments: List<Segment>,  // Exactly the samples that were fitted.
  fit: Fit,
}

// Each of `known_cuts` is an event's or a handover's day, and gets a step whether or not one shows.
pub fn analyze(samples: [Sample], known_cuts: [Day]) -> Analysis {
  claim identical(result.fit, trajectory.fit(result.segments))
  claim every day in result.days() { series.has_day(samples, day) }
  claim if series.is_in_order(samples) {
    series.are_in_order(result.segments)
      and every day in known_cuts { series.is_cut_at(result.segments, day) }
  }

  // No level rests on a single day, unless the station has no better one.
  claim (every segment in result.segments { segment.size > 1 })
    or every segment in result.segments { segment.size == 1 }

  var cuts = copy known_cuts

  // A blunder would bend the first curve, so the worst days are removed before there is one.
  raw = series.split(samples, cuts)
  screened = outliers.remove(raw, raw).flat_map(segment => segment)

  // A large jump bends the curve too, so it's fitted before a smaller one is looked for.
  var segments = series.split(screened, cuts), rough = trajectory.fit(segments)
  while jumps.clearest(rough.flatten(segments)) is some(day) {
    cuts.push(day)
    segments = series.split(screened, cuts)
    rough = trajectory.fit(segments)
  }

  // Now that motion can't be mistaken for noise, every day is judged afresh.
  all = series.split(samples, cuts)
  kept = outliers.remove_lone_days(outliers.remove(all, rough.flatten(all)))
  Analysis {
    cuts,
    jump_days: copy cuts[known_cuts.size..],
    fit: trajectory.fit(kept),
    segments: kept,
  }
}

pub fn Analysis.days(self) -> List<Day> { @segments.flat_map(segment => segment).map(it => it.day) }
