// Measures a record's noise. It has a white part, which is new each day, and a flicker part, which
// wanders over weeks and years. A mean of n days has a variance of about white / n + flicker, so
// comparing single days and means of many tells the two apart.
//
// Every measure is a median of differences within a segment, which steps and outliers hardly move.
import ./enu { Enu }
import ./series { Sample, Segment }

// Variances, in square millimeters.
pub data Noise { white: Enu, flicker: Enu }

pub const window = 16

// No position is trusted to better than 0.5 mm, even if a record is perfectly smooth.
pub const least_variance = 0.25

// A day that's more standard deviations than this from its level is bad, and not just noisy.
pub const outlier_sigmas = 5.0

// What's assumed where a record is too short to measure: 3, 3 and 8 mm, and a quarter as flicker.
const usual_variance = Enu { east: 9.0, north: 9.0, height: 64.0 }
const usual_flicker_share = 0.25

// A smaller share can't be told from none, yet would still be most of a rate's uncertainty.
const least_flicker_share = 0.02

const min_daily_differences = 20
const min_window_differences = 120
const block_size = 120

// A month of bad days spoils under half of this many days' differences.
const min_lasting_days = 70

// By chance, a few months' variance can seem this many times too large, or as many too small.
const chance_factor = 4.0

pub fn measure(segments: [Segment]) -> Noise {
  daily = daily_variance(segments)
  differences = segments.flat_map(segment => window_differences(segment))
  flicker = if differences.size < min_window_differences {
    daily.times(usual_flicker_share)
  } else {
    n = F64(window)
    variance_of(differences).pair(daily, (of_means, of_days) => {
      max((n * of_means - of_days) / (n - 1.0), of_days * least_flicker_share)
    })
  }

  Noise { white: daily.pair(flicker, (all, part) => max(all - part, 0.0)), flicker }
}

// The variance of a position about those of the days around it.
pub fn daily_variance(segments: [Segment]) -> Enu {
  differences = segments.flat_map(segment => daily_differences(segment))
  if differences.is_empty() { return usual_variance }
  measured = variance_of(differences).each(x => max(x, least_variance))
  if differences.size < min_daily_differences {
    measured.pair(usual_variance, (a, b) => max(a, b))
  } else {
    measured
  }
}

// For each sample, how many times `overall` the daily variance is around it, and at least 1. Early
// years, and days with no wobble to remove, are often much noisier than the rest of a record.
pub fn local_factors(segment: Segment, overall: Enu) -> List<Enu> {
  factors_by(segment, overall, block => {
    differences = daily_differences(block)
    if differences.size < min_daily_differences { overall } else { variance_of(differences) }
  })
}

// For each sample, how many times `overall` to allow for in the search for strays. It's 1
// outside a noisy spell that lasts. Inside one it's the most that the factor could really be, since
// one that was measured too small would cost the spell its good days.
pub fn lasting_allowances(segment: Segment, overall: Enu) -> List<Enu> {
  factors_by(segment, overall, block => lasting_variance(block, overall))
    .map(factor => if is_noisy_spell(factor) { at_most(factor) } else { factor.each(_ => 1.0) })
}

// A block's daily variance, measured so that neither a month of bad days nor a slide can pass for a
// noisy spell.
fn lasting_variance(block: [Sample], overall: Enu) -> Enu {
  if block.size < min_lasting_days { return overall }
  differences = daily_differences(block)
  own = variance_of(differences)
  if not is_noisy_spell(factor_of(own, overall)) { return own }

  // A steady slide is in every difference, but not in their changes. Noise gives those three times
  // the variance, so half of theirs is a safe bound.
  bound = variance_of(enu.changes(differences)).times(1.0 / 2.0)
  own.pair(bound, (a, b) => min(a, b))
}

fn factor_of(local: Enu, overall: Enu) -> Enu { local.pair(overall, (a, b) => a / b) }

// Whether a measured factor is more than chance would give.
fn is_noisy_spell(factor: Enu) -> Bool { factor.largest() > chance_factor }

// How large a measured factor could really be, if chance made it too small.
fn at_most(factor: Enu) -> Enu { factor.times(chance_factor) }

fn factors_by(segment: Segment, overall: Enu, variance_in: fn([Sample]) -> Enu) -> List<Enu> {
  block_count = max(segment.size / block_size, 1)
  blocks = List.filled_by(block_count, b => {
    variance_in(segment[segment.size * b / block_count..segment.size * (b + 1) / block_count])
  })

  // A noisy spell that begins late in one block only shows in the next one.
  factors = List.filled_by(block_count, b => {
    var worst = overall
    for near in blocks[max(b - 1, 0)..min(b + 2, block_count)] {
      worst = worst.pair(near, (x, y) => max(x, y))
    }

    factor_of(worst, overall)
  })

  List.filled_by(segment.size, i => factors[i * block_count / segment.size])
}

// For each sample, how many times as large as `usual` its errors are, on the worst axis. It's 1
// outside a noisy spell.
pub fn error_scales(flat: [Segment], usual: Noise) -> List<F64> {
  flat
    .flat_map(segment => local_factors(segment, usual.white.plus(usual.flicker)))
    .map(factor => if is_noisy_spell(factor) { factor.largest().sqrt() } else { 1.0 })
}

// The variance of values whose differences these are.
fn variance_of(differences: [Enu]) -> Enu { enu.robust_sigma(differences).each(x => x * x / 2.0) }

fn daily_differences(samples: [Sample]) -> List<Enu> {
  List.filled_by(max(samples.size - 1, 0), i => samples[i + 1].position.minus(samples[i].position))
}

fn window_differences(segment: Segment) -> List<Enu> {
  sums = RunningSums(segment)
  List.filled_by(max(segment.size - 2 * window + 1, 0), i => {
    sums.mean(i + window, i + 2 * window).minus(sums.mean(i, i + window))
  })
}

// Gives the mean of any part of a segment at once, as an offset from the segment's first position.
pub type RunningSums { sums: List<Enu> }

pub fn RunningSums.new(segment: Segment) -> RunningSums {
  var sums: List<Enu> = [enu.zero]
  for i, sample in segment {
    sums.push(sums[i].plus(sample.position.minus(segment[0].position)))
  }

  RunningSums { sums }
}

pub fn RunningSums.mean(self, start: Int, end: Int) -> Enu {
  @sums[end].minus(@sums[start]).times(1.0 / F64(end - start))
}
