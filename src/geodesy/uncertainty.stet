// Carries a record's noise through its fit. Treating the days as independent would make a rate look
// five to ten times better than it is, so the flicker's correlation between days is carried too.
//
// Whatever is fitted is a weighted sum of the positions, and its variance follows from the weights.
// Where there's creep, it's that sum of the positions less their creep, so it has the errors of the
// creep's sizes and paces too.
import math
import ./creep { Creep }
import ./creep_errors { Table }
import ./creep_search
import ./design { Column }
import ./enu { Enu }
import ./noise { Noise }
import ./series { Segment }
import ./trajectory { Curve, Fit, Terms, term_count }

// Flicker is close to a sum of equal processes that forget their past over these numbers of days.
const memories = [1.0, 4.0, 16.0, 64.0, 256.0, 1_024.0, 4_096.0]

// A fitted value's variance, and its covariance with each term of the curve and of the creeps.
pub data Spread { variance: Enu, with_curve: Curve, with_creep: List<Enu> = [] }

// The variance of a level plus the curve at `terms`. `curve` has a Spread for each term.
pub fn variance_at(level: Spread, curve: [Spread], terms: Terms) -> Enu {
  var total = level.variance.plus(trajectory.combine(level.with_curve, terms).times(2.0))
  for i, term in curve {
    total = total.plus(trajectory.combine(term.with_curve, terms).times(terms[i]))
  }

  total
}

// What the creeps at `creep_terms` add to that variance. `creeps` has a Spread for each such term.
pub fn creep_variance_at(level: Spread, creeps: [Spread], terms: Terms, creep_terms: [F64]) -> Enu {
  with_position = List.filled_by(creeps.size, j => {
    with_rest = level.with_creep[j].plus(trajectory.combine(creeps[j].with_curve, terms))
    with_rest.times(2.0).plus(enu.weighted_sum(creeps[j].with_creep, creep_terms))
  })

  enu.weighted_sum(with_position, creep_terms)
}

// How a weighted sum of the positions bears on each of the creeps' terms.
data Link {
  shares: List<F64>,       // The same sum of the term.
  covariances: List<Enu>,  // With the term's error.
}

// These are all empty if there's no creep.
data CreepErrors {
  creeps: List<Creep> = [],
  terms: List<Column> = [],
  columns: List<Column> = [],  // What the levels and the curve leave of the terms.
  response: Table = [],
  covariance: Table = [],
  curve: List<Link> = List.filled(term_count, Link { shares: [], covariances: [] }),
  rate_inflation: F64 = 1.0,
}

pub type Propagation {
  noise: Noise,
  scales: List<F64>,  // For each sample, how many times as large as `noise` its errors are.
  starts: List<Int>,  // Where each segment's samples begin, and then where the last ends.
  mean_terms: List<Terms>,
  curve: List<Column>,      // Each term's weights.
  decays: List<List<F64>>,  // For each memory, how much is left at each sample of the one before.
  creep: CreepErrors = CreepErrors {},
}

pub fn Propagation.new(segments: [Segment], fit: Fit, usual: Noise) -> Propagation {
  claim if fit.creeps.is_empty() { result.creep_inflation() == 1.0 }

  rows = design.rows(segments, fit)
  curve = List.filled_by(term_count, i => rows.map(terms => math.dot(fit.inverse[i], terms)))

  var starts: List<Int> = [0], gaps = List<Int>(), previous = segments[0][0].day
  for k, segment in segments {
    starts.push(starts[k] + segment.size)
    for sample in segment {
      gaps.push(sample.day - previous)
      previous = sample.day
    }
  }

  decays = memories.map(memory => {
    daily = (-1.0 / memory).exp()
    gaps.map(gap => daily.powi(gap))
  })

  scales = noise.error_scales(fit.flatten(segments), usual)
  var errors = Propagation {
    noise: usual,
    scales,
    starts,
    mean_terms: fit.mean_terms,
    curve,
    decays,
  }

  if not fit.creeps.is_empty() { errors.creep = errors.of_creep(segments, fit) }
  errors
}

// The errors of a creep's size and pace are worked out for small changes. But if a short record
// leaves the pace open, a far slower and larger creep may fit it nearly as well. This returns the
// errors of the slowest creeps that do, which cover the faster ones.
pub fn Propagation.at_slowest(take self, segments: [Segment], fit: Fit) -> Propagation {
  if fit.creeps.is_empty() { return self }
  variances = List.filled_by(fit.creeps.size, k => {
    @creep.covariance[k][k].pair(@creep.response[k][k], (real, per_unit) => real / per_unit)
  })

  creeps = creep_search.slowest_plausible(segments, fit, variances)
  @creep = @of_creep(segments, Fit { ..fit, creeps })
  self
}

// The creeps whose terms the spreads are for.
pub fn Propagation.creeps(self) -> List<Creep> { @creep.creeps }

fn Propagation.of_creep(self, segments: [Segment], fit: Fit) -> CreepErrors {
  linear = creep_search.linearize(segments, fit)
  by_sample = segments.flat_map(segment => segment.map(it => creep.terms_at(fit.creeps, it.day)))
  var found = CreepErrors {
    creeps: fit.creeps,
    terms: List.filled_by(linear.columns.size, j => {
      by_sample.map(terms => terms[j]) + List.filled(term_count, 0.0)
    }),
    columns: linear.columns,
    response: linear.response(),
    covariance: linear.covariance(linear.columns.map(column => {
      (white, flicker) = @times_noise(column)
      linear.columns.map(other => @covariance(white, flicker, other))
    })),
  }

  found.curve = @curve.map(weights => {
    (white, flicker) = @times_noise(weights)
    found.link(weights, other => @covariance(white, flicker, other))
  })

  shares = found.curve[0].shares
  added = enu.weighted_sum(found.response.map(row => enu.weighted_sum(row, shares)), shares)
  found.rate_inflation = 1.0 + added.largest() / fit.inverse[0][0]
  found
}

// `covariance` gives that of the sum by `weights` with a sum by other weights.
fn CreepErrors.link(self, weights: Column, covariance: fn(Column) -> Enu) -> Link {
  with_columns = @columns.map(column => covariance(column))
  Link {
    shares: @terms.map(term => math.dot(weights, term)),
    covariances: @response.map(row => {
      enu.by_axis(
        axis => math.sum_of_pairs(row, with_columns, (a, b) => a.axes()[axis] * b.axes()[axis])
      )
    }),
  }
}

// How many times the rate's variance grows because creep has to be fitted too, on the worst axis.
// Like the seasons' share, it's worked out for white noise.
pub fn Propagation.creep_inflation(self) -> F64 { @creep.rate_inflation }

pub fn Propagation.curve_spreads(self) -> List<Spread> { @curve.map(weights => @spread(weights)) }

// For each creep's size, and then for each pace.
pub fn Propagation.creep_spreads(self) -> List<Spread> {
  of_curve = @creep.curve.map(link => @creep.with_terms(link))
  List.filled_by(@creep.terms.size, j => {
    var with_curve: Curve = [enu.zero; term_count]
    for i in 0..term_count { with_curve[i] = of_curve[i][j] }
    Spread { variance: @creep.covariance[j][j], with_curve, with_creep: @creep.covariance[j] }
  })
}

// A fitted value's covariance with each term.
fn CreepErrors.with_terms(self, link: Link) -> List<Enu> {
  List.filled_by(@terms.size, j => {
    link.covariances[j].minus(enu.weighted_sum(@covariance[j], link.shares))
  })
}

pub fn Propagation.level_weights(self, segment: Int) -> Column {
  var weights = List.filled(@curve[0].size, 0.0)
  (start, end) = (@starts[segment], @starts[segment + 1])
  for i in start..end { weights[i] = 1.0 / F64(end - start) }
  for j, term in @curve {
    weights = design.add(weights, term, -@mean_terms[segment][j])
  }

  weights
}

pub fn Propagation.spread(self, weights: Column) -> Spread {
  (white, flicker) = @times_noise(weights)
  own = @creep.link(weights, other => @covariance(white, flicker, other))
  with_creep = @creep.with_terms(own)
  var with_curve: Curve = [enu.zero; term_count]
  for i, term in @curve {
    with_curve[i] =
      @covariance(white, flicker, term).minus(through_creep(own, with_creep, @creep.curve[i]))
  }

  variance = @covariance(white, flicker, weights).minus(through_creep(own, with_creep, own))
  Spread { variance, with_curve, with_creep }
}

// What fitting creep takes from two values' covariance. `with_creep` is the first one's.
fn through_creep(first: Link, with_creep: [Enu], second: Link) -> Enu {
  enu.weighted_sum(with_creep, second.shares)
    .plus(enu.weighted_sum(second.covariances, first.shares))
}

fn Propagation.times_noise(self, weights: Column) -> (Column, Column) {
  scaled = @scale(weights)
  (@scale(scaled), @scale(@correlate(scaled)))
}

// `white` and `flicker` are one value's weights, times the covariance matrix of that kind of noise.
fn Propagation.covariance(self, white: Column, flicker: Column, other: Column) -> Enu {
  @noise.white.times(math.dot(white, other)).plus(@noise.flicker.times(math.dot(flicker, other)))
}

fn Propagation.scale(self, take weights: Column) -> Column {
  for i, scale in @scales { weights[i] *= scale }
  weights
}

// Multiplies by the flicker's covariance matrix, with a pass each way in place of the matrix.
fn Propagation.correlate(self, weights: Column) -> Column {
  count = @starts[@starts.size - 1]
  var product = List.filled(count, 0.0) + weights[count..]
  for decay in @decays {
    var earlier = 0.0, later = 0.0
    for i in 0..count {
      earlier = earlier * decay[i] + weights[i]
      product[i] += earlier
    }

    for i in reverse 0..count {
      product[i] += later
      later = (later + weights[i]) * decay[i]
    }
  }

  product
}
