// Fits a station's trajectory by least squares: a level for each segment, and one curve of steady
// motion and seasons for them all, with any creep on top.
//
// The curve is fitted to each sample's distance from the mean of its own segment. So the size of a
// step between two segments can't reach the rate.
import math { tau }
import ./creep { Creep }
import ./creep_search
import ./enu { Enu }
import ./matrix { Square }
import ./series { Day, Sample, Segment }

pub const days_per_year = 365.25
pub const term_count = 5

// Years since 2000, and the sine and cosine of the yearly and the half-yearly cycle.
pub type Terms = [F64; term_count]

// What each term is multiplied by. The first is the rate, in millimeters a year.
pub type Curve = [Enu; term_count]

const epoch: Day = 10_957
const leap_cycle = 1_461

const seasons: List<(F64, F64)> = List.filled_by(leap_cycle, day => {
  angle = tau * F64(day) / days_per_year
  (angle.sin(), angle.cos())
})

pub fn terms_at(day: Day) -> Terms {
  (sine, cosine) = seasons[(day - epoch).floor_mod(leap_cycle)]
  years = F64(day - epoch) / days_per_year
  [years, sine, cosine, 2.0 * sine * cosine, cosine * cosine - sine * sine]
}

// That of the fastest plates, in millimeters a day.
const fastest_speed = 100.0 / days_per_year

// How far steady motion could take a station in so many days, before its own rate is known.
pub fn most_motion_in(days: Int) -> F64 { fastest_speed * F64(days) }

pub fn combine(curve: Curve, terms: Terms) -> Enu {
  var total = enu.zero
  for i in 0..term_count { total = total.plus(curve[i].times(terms[i])) }
  total
}

// Each term is pulled toward zero with this weight, where a day's position has a weight of 1.
// That's too weak to matter on a long record, and gives even a record of one day a solution.
pub const pull: Terms = [0.0001, 0.05, 0.05, 0.05, 0.05]

pub data Fit {
  curve: Curve,
  creeps: List<Creep> = [],
  // For each segment. A position is its segment's level, plus the curve and the creeps.
  levels: List<Enu>,
  mean_terms: List<Terms>,  // For each segment.
  normal: Square,           // This and its inverse are as if there were no creep.
  inverse: Square,
}

// A creep begins on each of `creep_days`.
pub fn fit(segments: [Segment], creep_days: [Day] = []) -> Fit {
  claim if creep_days.is_empty() { result.creeps.is_empty() }

  steady = fit_steady(segments)
  if creep_days.is_empty() { return steady }
  creeps = creep_search.search(segments, steady, creep_days)
  Fit { ..fit_steady(creep.remove(segments, creeps)), creeps }
}

fn fit_steady(segments: [Segment]) -> Fit {
  mean_terms = segments.map(segment => mean_terms_of(segment))
  means = segments.map(segment => enu.mean(segment.map(it => it.position)))
  var normal = matrix.zeros(term_count), sums: Curve = [enu.zero; term_count]
  for i in 0..term_count { normal[i][i] = pull[i] }
  for k, segment in segments {
    for sample in segment {
      terms = centered_terms(sample.day, mean_terms[k])
      offset = sample.position.minus(means[k])
      for i in 0..term_count {
        sums[i] = sums[i].plus(offset.times(terms[i]))
        for j in 0..term_count { normal[i][j] += terms[i] * terms[j] }
      }
    }
  }

  inverse = matrix.invert(normal)  // The pull makes it positive definite.
  var curve: Curve = [enu.zero; term_count]
  for i in 0..term_count { curve[i] = enu.weighted_sum(sums, inverse[i]) }
  levels = List.filled_by(segments.size, k => means[k].minus(combine(curve, mean_terms[k])))
  Fit { curve, levels, mean_terms, normal, inverse }
}

// What's left of each sample once the curve and the creeps are taken off: its level, and noise.
pub fn Fit.flatten(self, segments: [Segment]) -> List<Segment> {
  segments.map(segment => segment.map(sample => {
    off_curve = sample.position.minus(combine(@curve, terms_at(sample.day)))
    Sample { day: sample.day, position: creep.add(off_curve, @creeps, sample.day, times: -1.0) }
  }))
}

// How many times the rate's variance grows because the seasons have to be fitted too. It's 1 if
// they can be told apart perfectly.
pub fn Fit.rate_inflation(self) -> F64 { @inverse[0][0] * @normal[0][0] }

pub fn centered_terms(day: Day, mean: Terms) -> Terms {
  var terms = terms_at(day)
  for i in 0..term_count { terms[i] -= mean[i] }
  terms
}

fn mean_terms_of(segment: Segment) -> Terms {
  var mean: Terms = [0.0; term_count]
  for sample in segment {
    terms = terms_at(sample.day)
    for i in 0..term_count { mean[i] += terms[i] }
  }

  for i in 0..term_count { mean[i] /= F64(segment.size) }
  mean
}
