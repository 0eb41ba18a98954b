// Finds the sizes and paces of creep that fit a station best. For given paces the sizes follow by
// least squares, so only the paces are searched for.
import math
import ./creep { Creep }
import ./creep_errors { Linearized }
import ./design { Column, Design }
import ./enu { Enu }
import ./matrix { Square }
import ./noise
import ./series { Day, Segment }
import ./trajectory { Fit }

const least_pace = 1.0
const greatest_pace = 1_000.0
const first_pace = 30.0

// A fit can have more than one best pace locally, so these are tried too.
const scanned_paces = [least_pace, 3.0, 10.0, 30.0, 100.0, 300.0, greatest_pace]

// A pace that's one standard deviation from the best adds 1 to the misfit.
const least_gain = 0.001
const least_leap = 0.05
const max_refinements = 30
const max_leaps = 10

type Problem { design: Frozen<Design>, positions: List<Column> }  // There's a column for each axis.

// The best sizes for some paces. A scan changes one pace at a time, and the rest is reused.
type Trial {
  creeps: List<Creep>,
  columns: List<Frozen<Column>>,  // For each size.
  normal: Square,
  sums: List<Enu>,           // Each column times the positions.
  variance: Enu = enu.zero,  // Of the residuals.
  misfit: F64 = 0.0,
}

// Returns a creep for each of `days`. `steady` is the fit of `segments` with no creep.
pub fn search(segments: [Segment], steady: Fit, days: [Day]) -> List<Creep> {
  problem = Problem(segments, steady)
  var best = problem.descend(problem.trial_of(days.map(day => Creep {
    day,
    pace: first_pace,
    size: enu.zero,
  })))

  for _ in 0..max_leaps {
    best = problem.descend(problem.scan(best) else problem.restart_pairs(best) else break)
  }

  best.creeps
}

// `fit` is that of `segments`.
pub fn linearize(segments: [Segment], fit: Fit) -> Linearized {
  problem = Problem(segments, fit)
  problem.linearize(problem.trial_of(fit.creeps))
}

// Gives each creep the longest of the scanned paces that's within two standard deviations of the
// best fit, if that's over twice its own. For each creep, `variances` has the daily variance of
// white noise that would hide its size as well as the record's real noise does.
pub fn slowest_plausible(segments: [Segment], fit: Fit, variances: [Enu]) -> List<Creep> {
  problem = Problem(segments, fit)
  var slowest = problem.trial_of(fit.creeps)
  for k, best in reverse fit.creeps {
    for pace in scanned_paces.reversed() {
      if pace <= 2.0 * best.pace { break }
      var other = copy slowest
      problem.set_pace(edit other, k, pace)
      other = problem.solve(other)
      loss =
        other.variance.minus(slowest.variance).pair(variances[k], (added, unit) => added / unit)
      if math.sum(loss.axes()) * F64(problem.positions[0].size) <= 4.0 {
        slowest = other
        break
      }
    }
  }

  slowest.creeps
}

fn Problem.new(segments: [Segment], fit: Fit) -> Problem {
  layout = Design(segments, fit)

  // Measuring from each segment's first position keeps a map grid's large numbers out of the sums.
  offsets = segments.flat_map(segment => segment.map(it => it.position.minus(segment[0].position)))
  positions = List.filled_by(3, axis => layout.unexplained(offsets.map(it => it.axes()[axis])))
  Problem { design: Frozen.of(layout), positions }
}

fn Problem.trial_of(self, creeps: [Creep]) -> Trial {
  var trial = Trial {
    creeps,
    columns: List.filled(creeps.size, Frozen.of(List.filled(@positions[0].size, 0.0))),
    normal: matrix.zeros(creeps.size),
    sums: List.filled(creeps.size, enu.zero),
  }

  for k, it in creeps { @set_pace(edit trial, k, it.pace) }
  @solve(trial)
}

fn Problem.descend(self, take trial: Trial) -> Trial {
  for _ in 0..max_refinements { trial = @refine(trial) else break }
  trial
}

// Returns a better trial near this one, or none if there's too little to gain.
fn Problem.refine(self, trial: Trial) -> Trial? {
  changes = @linearize(trial).pace_changes(@without(trial, _ => true), (it, slope) => {
    it.pace == if slope < 0.0 { least_pace } else { greatest_pace }
  })

  // The changes overshoot wherever a pace is only roughly known.
  for share in [1.0, 0.3, 0.1, 0.03] {
    var moved = copy trial
    for k, it in trial.creeps {
      @set_pace(edit moved, k, in_range(it.pace * (share * changes[k]).exp()))
    }

    moved = @solve(moved)
    if moved.misfit < trial.misfit - least_gain { return moved }
    if (moved.misfit - trial.misfit).abs() <= least_gain { break }
  }

  none
}

// Tries each creep at paces far from its own. Returns none if none is better.
fn Problem.scan(self, trial: Trial) -> Trial? {
  var best = copy trial
  for k in 0..trial.creeps.size {
    for pace in scanned_paces { @try_paces(edit best, k, [pace]) }
  }

  if best.misfit < trial.misfit { best } else { none }
}

// A creep may have been fitted to the motion of the next, and small changes can't undo that. So
// each such pair is fitted afresh from other paces. Returns none if that's no better.
fn Problem.restart_pairs(self, trial: Trial) -> Trial? {
  var best = copy trial
  for k in 1..trial.creeps.size {
    (first, second) = (trial.creeps[k - 1], trial.creeps[k])

    // At these paces, each would slow down just as the other does now.
    apart = F64(second.day - first.day)
    swapped = (in_range(second.pace - apart), in_range(first.pace + apart))
    alone = Problem { design: @design, positions: @without(best, j => j != k - 1 and j != k) }
    for (one, other) in [swapped, (3.0, 300.0), (300.0, 3.0), (300.0, greatest_pace)] {
      pair = alone.descend(alone.trial_of([
        Creep { ..first, pace: one },
        Creep { ..second, pace: other },
      ]))
      @try_paces(edit best, k - 1, pair.creeps.map(it => it.pace))
    }
  }

  if best.misfit < trial.misfit { best } else { none }
}

fn in_range(pace: F64) -> F64 { pace.clamp(least_pace, greatest_pace) }

// Gives `paces` to the creeps from the place `first` on, if they fit clearly better.
fn Problem.try_paces(self, edit best: Trial, first: Int, paces: [F64]) {
  var other = copy best
  for j, pace in paces { @set_pace(edit other, first + j, pace) }
  other = @solve(other)
  if other.misfit < best.misfit - least_leap { best = other }
}

// The trial's sizes are out of date until it's solved again.
fn Problem.set_pace(self, edit trial: Trial, k: Int, pace: F64) {
  trial.creeps[k].pace = pace
  column = @design.unexplained(@design.days.map(day => trial.creeps[k].size_term(day)))
  trial.sums[k] = enu.by_axis(axis => math.dot(column, @positions[axis]))
  trial.columns[k] = Frozen.of(column)
  for j, other in trial.columns {
    trial.normal[k][j] = math.dot(trial.columns[k].value, other.value)
    trial.normal[j][k] = trial.normal[k][j]
  }

  trial.normal[k][k] += creep_errors.size_pull
}

fn Problem.solve(self, take trial: Trial) -> Trial {
  inverse = matrix.invert(trial.normal)
  var squares = enu.by_axis(axis => math.dot(@positions[axis], @positions[axis]))
  for k, edit it in trial.creeps {
    it.size = enu.weighted_sum(trial.sums, inverse[k])
    squares = squares.minus(it.size.pair(trial.sums[k], (size, sum) => size * sum))
  }

  // Each axis is judged by its own noise, so that a noisy height can't spoil the pace. Rounding can
  // take a perfect fit's squares below zero.
  count = F64(@positions[0].size)
  trial.variance = squares.each(it => max(it, 0.0) / count + noise.least_variance)
  trial.misfit = count * math.sum(trial.variance.each(it => it.ln()).axes())
  trial
}

// The positions, less the creeps whose places in the trial are chosen.
fn Problem.without(self, trial: Trial, is_chosen: fn(Int) -> Bool) -> List<Column> {
  List.filled_by(3, axis => {
    var left = copy @positions[axis]
    for k, it in trial.creeps {
      if not is_chosen(k) { continue }
      left = design.add(left, trial.columns[k].value, -it.size.axes()[axis])
    }

    left
  })
}

fn Problem.linearize(self, trial: Trial) -> Linearized {
  of_paces = trial.creeps.map(it => @design.unexplained(@design.days.map(day => it.pace_term(day))))
  Linearized(trial.creeps, trial.columns.map(it => copy it.value) + of_paces, trial.variance)
}
