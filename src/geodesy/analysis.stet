// Works out which of one station's days to trust and where its record steps, and fits them.
import ./creep_screen
import ./jumps
import ./outliers
import ./series { Day, Sample, Segment }
import ./slides
import ./trajectory { Fit }

pub data Analysis {
  cuts: List<Day>,  // The days of the events and handovers, and of the jumps that were found.
  jump_days: List<Day>,
  creep_days: List<Day>,
  segments: List<Segment>,  // Exactly the samples that were fitted.
  fit: Fit,
}

// Each of `known_cuts` is an event's or a handover's day, and gets a step whether or not one shows.
// A creep is fitted from each of `creep_days`.
pub fn analyze(samples: [Sample], known_cuts: [Day], creep_days: [Day] = []) -> Analysis {
  claim result.creep_days == creep_days
  claim identical(result.fit, trajectory.fit(result.segments, result.creep_days))
  claim every day in result.days() { series.has_day(samples, day) }
  claim if series.is_in_order(samples) {
    series.are_in_order(result.segments)
      and every day in known_cuts { series.is_cut_at(result.segments, day) }
  }

  // No level rests on a single day, unless the station has no better one.
  claim (every segment in result.segments { segment.size > 1 })
    or every segment in result.segments { segment.size == 1 }

  var cuts = copy known_cuts

  // A blunder would bend the first curve, so the worst days are removed before there is one.
  raw = series.split(samples, cuts)
  plausible = if creep_days.is_empty() {
    outliers.remove(raw, raw)
  } else {
    outliers.remove(raw, creep_screen.without_creep(raw, creep_days))
  }

  var screened = plausible.flat_map(segment => segment)
  loop {
    rough = cut_at_jumps(screened, edit cuts, creep_days)

    // Now that motion can't be mistaken for noise, every day is judged afresh.
    all = series.split(samples, cuts)
    kept = outliers.remove_lone_days(outliers.remove(all, rough.flatten(all)))

    // Days that only pass now weren't searched, and may be enough to hold a jump.
    unsearched = unsearched_in(kept, screened)
    if unsearched.is_empty() {
      return Analysis {
        cuts,
        jump_days: copy cuts[known_cuts.size..],
        creep_days,
        fit: trajectory.fit(kept, creep_days),
        segments: kept,
      }
    }

    screened = (screened + unsearched).sorted_by(it => it.day)
  }
}

// The samples that `screened` lacks, where enough for a jump come in a row. Both are in order.
fn unsearched_in(kept: [Segment], screened: [Sample]) -> List<Sample> {
  var at = 0
  kept
    .flat_map(segment => segment)
    .split_where(it => {
      while at < screened.size and screened[at].day < it.day { at += 1 }
      screened.get(at)?.day == it.day
    })
    .filter(in_a_row => in_a_row.size >= jumps.min_days)
    .flat_map(in_a_row => copy in_a_row)
}

// Adds a cut at each jump, and returns the fit that has them all.
fn cut_at_jumps(screened: [Sample], edit cuts: List<Day>, creep_days: [Day]) -> Fit {
  loop {
    segments = series.split(screened, cuts)
    rough = trajectory.fit(segments, creep_days)

    // A large jump bends the curve too, so it's fitted before a smaller one is looked for.
    flat = rough.flatten(segments)
    if jumps.clearest(flat) is some(day) {
      cuts.push(day)
    } else {
      hidden = slides.hidden_jumps(segments, flat, creep_days)
      if hidden.is_empty() { return rough }
      cuts += hidden
    }
  }
}

pub fn Analysis.days(self) -> List<Day> { @segments.flat_map(segment => segment).map(it => it.day) }
