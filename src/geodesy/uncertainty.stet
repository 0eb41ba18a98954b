// Carries a record's noise through its fit. Treating the days as independent would make a rate look
// five to ten times better than it is, so the flicker's correlation between days is carried too.
//
// Whatever is fitted is a weighted sum of the positions, and its variance follows from the weights.
import math
import ./enu { Enu }
import ./noise { Noise }
import ./series { Segment }
import ./trajectory { Curve, Fit, Terms, term_count }

// Flicker is close to a sum of equal processes that forget their past over these numbers of days.
const memories = [1.0, 4.0, 16.0, 64.0, 256.0, 1_024.0, 4_096.0]

// One for each sample, and then one for each term's pull toward zero. Those last stand for what
// the record doesn't show, such as the seasons in which it has no days.
pub type Weights = List<F64>

// A fitted value's variance, and its covariance with each term of the curve.
pub data Spread { variance: Enu, with_curve: Curve }

// The variance of a level plus the curve at `terms`. `curve` has a Spread for each term.
pub fn variance_at(level: Spread, curve: [Spread], terms: Terms) -> Enu {
  var total = level.variance.plus(trajectory.combine(level.with_curve, terms).times(2.0))
  for i, term in curve {
    total = total.plus(trajectory.combine(term.with_curve, terms).times(terms[i]))
  }

  total
}

pub type Propagation {
  noise: Noise,
  scales: List<F64>,  // For each sample, how many times as large as `noise` its errors are.
  starts: List<Int>,  // Where each segment's samples begin, and then where the last ends.
  mean_terms: List<Terms>,
  curve: List<Weights>,     // For each term.
  decays: List<List<F64>>,  // For each memory, how much is left at each sample of the one before.
}

pub fn Propagation.new(segments: [Segment], fit: Fit, usual: Noise) -> Propagation {
  var curve = List.filled(term_count, List<F64>()), starts: List<Int> = [0], gaps = List<Int>()
  var previous = segments[0][0].day
  for k, segment in segments {
    starts.push(starts[k] + segment.size)
    for sample in segment {
      terms = trajectory.centered_terms(sample.day, fit.mean_terms[k])
      for i in 0..term_count { curve[i].push(math.dot(fit.inverse[i], terms)) }
      gaps.push(sample.day - previous)
      previous = sample.day
    }
  }

  for i in 0..term_count {
    for j in 0..term_count { curve[i].push(fit.inverse[i][j] * trajectory.pull[j].sqrt()) }
  }

  decays = memories.map(memory => {
    daily = (-1.0 / memory).exp()
    gaps.map(gap => daily.powi(gap))
  })

  scales = noise.error_scales(fit.flatten(segments), usual)
  Propagation { noise: usual, scales, starts, mean_terms: fit.mean_terms, curve, decays }
}

pub fn Propagation.curve_spreads(self) -> List<Spread> { @curve.map(weights => @spread(weights)) }

pub fn Propagation.level_weights(self, segment: Int) -> Weights {
  var weights = List.filled(@curve[0].size, 0.0)
  (start, end) = (@starts[segment], @starts[segment + 1])
  for i in start..end { weights[i] = 1.0 / F64(end - start) }
  for j, term in @curve { weights = add(weights, term, -@mean_terms[segment][j]) }
  weights
}

// Returns `to` plus `factor` times `other`.
pub fn add(take to: Weights, other: Weights, factor: F64) -> Weights {
  for i, weight in other { to[i] += factor * weight }
  to
}

pub fn Propagation.spread(self, weights: Weights) -> Spread {
  scaled = @scale(weights)
  (white, flicker) = (@scale(scaled), @scale(@correlate(scaled)))
  var with_curve: Curve = [enu.zero; term_count]
  for i, term in @curve { with_curve[i] = @covariance(white, flicker, term) }
  Spread { variance: @covariance(white, flicker, weights), with_curve }
}

// `white` and `flicker` are one value's weights, times the covariance matrix of that kind of noise.
fn Propagation.covariance(self, white: Weights, flicker: Weights, other: Weights) -> Enu {
  @noise.white.times(math.dot(white, other)).plus(@noise.flicker.times(math.dot(flicker, other)))
}

fn Propagation.scale(self, take weights: Weights) -> Weights {
  for i, scale in @scales { weights[i] *= scale }
  weights
}

// Multiplies by the flicker's covariance matrix, with a pass each way in place of the matrix.
fn Propagation.correlate(self, weights: Weights) -> Weights {
  count = @starts[@starts.size - 1]
  var product = List.filled(count, 0.0) + weights[count..]
  for decay in @decays {
    var earlier = 0.0, later = 0.0
    for i in 0..count {
      earlier = earlier * decay[i] + weights[i]
      product[i] += earlier
    }

    for i in reverse 0..count {
      product[i] += later
      later = (later + weights[i]) * decay[i]
    }
  }

  product
}
