// One station's part of a solution. It holds all that's needed to give the station's position on
// any date, so that nothing posted later can change an answer.
import server/store
import ./analysis { Analysis }
import ./confirmations { Confirmation }
import ./creep { Creep }
import ./days { Run }
import ./design { Column }
import ./enu { Enu }
import ./noise { Noise }
import ./series { Day }
import ./steps { Mark, Step }
import ./trajectory { Curve }
import ./uncertainty { Propagation, Spread }

// Steps that come at the same time each year can leave even a long record's rate tangled with the
// seasons. A rate isn't given if that more than doubles its variance.
const max_rate_inflation = 2.0

// Long after its earthquake, creep is hard to tell from steady motion.
const max_creep_inflation = 25.0

// In millimeters a year.
pub data Rate { value: Enu, sigma: Enu }

pub type NoRate = record_too_short | tangled_with_seasons | tangled_with_creep

// For one segment, the spread of the ground's level and of the level that the antenna measures.
pub data Spreads { ground: Spread, measured: Spread }

pub type Model {
  pub readonly first_day: Day,
  pub readonly last_day: Day,
  pub readonly used: List<Run>,
  // Every equipment change and earthquake that bears on the station, even outside its record.
  pub readonly marks: List<Mark>,
  pub readonly first_level: Enu,
  pub readonly curve: Curve,
  pub readonly rate: Rate?,
  pub readonly no_rate_reason: NoRate?,
  pub readonly steps: List<Step>,
  pub readonly curve_spreads: List<Spread>,   // For each term.
  pub readonly level_spreads: List<Spreads>,  // For each segment.
  pub readonly creeps: List<Creep> = [],      // Those that were fitted, in order.
  // The same, at the paces that the spreads are for.
  pub readonly slowest_creeps: List<Creep> = [],
  pub readonly creep_spreads: List<Spread> = [],    // For each size, and then each pace.
  pub readonly confirmed: List<Confirmation> = [],  // In the order that they were recorded.
  // The first of the outliers that the record ends in, if there are enough to warn of. It repeats
  // the date in `Solved.final_outliers`, since a position comes from the model alone.
  pub readonly final_outliers_from: Day? = none,
}
  // No rate comes from a record of under two and a half years.
  claim if @rate is not none { @last_day - @first_day + 1 >= 913 }

  // Nor does one come from a few short visits, however far apart they are.
  claim if @rate is not none { days.counts_for_rate(@used) }

  // No step at an equipment change is put down to an earthquake, or confirmed.
  // allow(slow-guard): only the store reads a Model, and a station has tens of steps and events.
  claim every step in @steps {
    every mark in @marks {
      if mark.is_equipment and step.before < mark.day <= step.after {
        step.cause is not :earthquake | :confirmed
      }
    }
  }

  // Every mark with used days on both sides has a step.
  // allow(slow-guard): as above.
  claim every mark in @marks {
    if @first_day < mark.day <= @last_day {
      any step in @steps { step.before < mark.day <= step.after }
    }
  }

pub Model is store.Row { final_outliers_from as "outliers_from" }

// Each handover with used days on both sides has a step, which isn't ground movement.
pub spec fn Model.allows_for(self, handovers: [Day]) -> Bool {
  (every step in @steps { step.allows_for(handovers) }) and every day in handovers {
    if @first_day < day <= @last_day {
      any step in @steps { step.before < day <= step.after }
    }
  }
}

// Just the jumps that are dated within one of its confirmations are confirmed.
pub spec fn Model.confirms_its_jumps(self, handovers: [Day]) -> Bool {
  every step in @steps {
    (step.cause is :confirmed)
      == (step.is_jump(@marks, handovers) and confirmations.has_day(@confirmed, step.day))
  }
}

pub spec fn Model.doubts_its_steps(self) -> Bool {
  every step in @steps { confirmations.doubt_as_they_should(@confirmed, step) }
}

// What the ground did on a confirmed date is never dropped in silence. If a step holds that date,
// it's counted or doubted from its first used day on.
pub spec fn Model.drops_nothing_confirmed(self) -> Bool {
  every step in @steps {
    every day: Day {
      if step.before < day <= step.after and confirmations.has_day(@confirmed, day) {
        step.is_ground_movement() or step.casts_doubt_on(step.after)
      }
    }
  }
}

spec fn creep_inflation(found: Analysis, noise: Noise) -> F64 {
  Propagation(found.segments, found.fit, noise)
    .at_slowest(found.segments, found.fit)
    .creep_inflation()
}

pub fn Model.new(
  found: Analysis,
  marks: [Mark],
  handovers: [Day],
  confirmed: [Confirmation],
  noise: Noise,
  final_outliers_from: Day?,
) -> Model {
  require not found.segments.is_empty()
  proved require series.are_in_order(found.segments)

  // No level was fitted across an event or a handover, which would have put its step into the rate.
  proved require every mark in marks { series.is_cut_at(found.segments, mark.day) }
  proved require every day in handovers { series.is_cut_at(found.segments, day) }
  proved require identical(found.fit, trajectory.fit(found.segments, found.creep_days))

  claim identical(result.curve, found.fit.curve)
  claim if result.rate is some(rate) { identical(rate.value, found.fit.curve[0]) }
  claim result.marks == marks and result.final_outliers_from == final_outliers_from
  claim result.allows_for(handovers)
  claim result.confirmed == confirmed and result.confirms_its_jumps(handovers)
  claim result.doubts_its_steps() and result.drops_nothing_confirmed()

  // It has one step from each segment to the next, however many confirmations there are.
  claim result.steps.size == found.segments.size - 1
  claim every k, step in result.steps { step.before == found.segments[k].last()?.day }

  // It lists the days of the samples that were fitted, and no others.
  claim every day: Day { days.lists(result.used, day) == found.days().has(day) }
  claim found.days().has(result.first_day) and found.days().has(result.last_day)
  claim every day in found.days() { result.first_day <= day <= result.last_day }
  claim days.day_count(result.used) == found.days().size

  // A rate is withheld only from a record that's too short, or tangled with the seasons or creep.
  claim (result.rate is not none)
    == (days.counted_length(result.used) >= 913
      and found.fit.rate_inflation() <= 2.0
      and (found.fit.creeps.is_empty() or creep_inflation(found, noise) <= 25.0))

  // Creep is the reason only if the others don't apply.
  claim (result.no_rate_reason == :tangled_with_creep)
    == (result.rate is none
      and days.counted_length(result.used) >= 913
      and found.fit.rate_inflation() <= 2.0)

  proof series.joined_in_order(found.segments)
  used = found.days()

  // A step's error is smallest with slow creep, so it's worked out for the best fit.
  at_best = Propagation(found.segments, found.fit, noise)
  all_steps = measure_steps(found, marks, handovers, confirmed, at_best)
  errors = at_best.at_slowest(found.segments, found.fit)
  curve_spreads = errors.curve_spreads()
  no_rate_reason = why_no_rate(used, found.fit.rate_inflation(), errors.creep_inflation())
  rate = Rate { value: found.fit.curve[0], sigma: curve_spreads[0].variance.each(it => it.sqrt()) }
  Model {
    first_day: used[0],
    last_day: used[used.size - 1],
    used: days.to_runs(used),
    marks,
    first_level: found.fit.levels[0],
    curve: found.fit.curve,
    rate: if no_rate_reason is none { rate } else { none },
    no_rate_reason,
    level_spreads: level_spreads(all_steps, errors),
    steps: all_steps,
    curve_spreads,
    creeps: found.fit.creeps,
    slowest_creeps: errors.creeps(),
    creep_spreads: errors.creep_spreads(),
    confirmed,
    final_outliers_from,
  }
}

fn why_no_rate(used: [Day], rate_inflation: F64, creep_inflation: F64) -> NoRate? {
  if not days.is_long_enough_for_rate(used) { return :record_too_short }
  if not (rate_inflation <= max_rate_inflation) { return :tangled_with_seasons }
  if creep_inflation <= max_creep_inflation { none } else { :tangled_with_creep }
}

fn measure_steps(
  found: Analysis,
  marks: [Mark],
  handovers: [Day],
  confirmed: [Confirmation],
  errors: Propagation,
) -> List<Step> {
  claim every step in result {
    if steps.has_equipment_change(marks, step.before, step.after) {
      step.cause is not :earthquake | :confirmed
    }
  }

  claim every step in result { step.allows_for(handovers) }
  claim every step in result {
    step.day <= step.after and confirmations.doubt_as_they_should(confirmed, step)
  }

  claim every step in result {
    (step.cause is :confirmed)
      == (step.is_jump(marks, handovers) and confirmations.has_day(confirmed, step.day))
  }

  // There's one from each segment to the next, whose size is the difference of their levels.
  claim result.size == max(found.segments.size - 1, 0)
  claim every k, step in result {
    step.before == found.segments[k].last()?.day
      and step.after == found.segments[k + 1].first()?.day
      and identical(step.size, found.fit.levels[k + 1].minus(found.fit.levels[k]))
  }

  var measured = List<Step>()
  for k in 1..found.segments.size {
    earlier = found.segments[k - 1]
    size = found.fit.levels[k].minus(found.fit.levels[k - 1])
    sigma = errors.spread(step_weights(errors, k)).variance.each(it => it.sqrt())
    (before, after) = (earlier[earlier.size - 1].day, found.segments[k][0].day)
    step = steps.between(marks, handovers, before, after, size, sigma)
    measured.push(confirmations.apply(confirmed, step))
  }

  measured
}

fn step_weights(errors: Propagation, into_segment: Int) -> Column {
  design.add(errors.level_weights(into_segment), errors.level_weights(into_segment - 1), -1.0)
}

fn level_spreads(all_steps: [Step], errors: Propagation) -> List<Spreads> {
  var ground = errors.level_weights(0), spreads = List<Spreads>()
  for k in 0..=all_steps.size {
    if k > 0 and all_steps[k - 1].is_ground_movement() {
      ground = design.add(ground, step_weights(errors, k), 1.0)
    }

    spreads.push(Spreads {
      ground: errors.spread(ground),
      measured: errors.spread(errors.level_weights(k)),
    })
  }

  spreads
}

// The sizes of the yearly cycle and the half-yearly one, from their middles to their peaks. They
// can be told from steady motion only where there's a rate.
pub fn Model.amplitudes(self) -> (Enu, Enu)? {
  if @rate is none { return none }
  (@curve[1].pair(@curve[2], (a, b) => a.hypot(b)), @curve[3].pair(@curve[4], (a, b) => a.hypot(b)))
}
