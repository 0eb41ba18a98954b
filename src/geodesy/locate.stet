// A station's position on any date, from its model alone.
//
// Published coordinates depend on this code, on `trajectory.terms_at` and on creep's terms, so none
// may ever give a different answer for a model that's already saved. model.tests and
// ../golden.tests pin some.
import ./creep
import ./enu { Enu }
import ./model { Model }
import ./series { Day }
import ./steps { Step }
import ./trajectory { days_per_year }
import ./uncertainty { Spread }

// How fast a station with no rate may be moving, in millimeters a year, as one standard deviation.
// The fastest plates move at about twice this.
const unknown_speed = 50.0

pub type Warning =
  | no_rate  // The record gives no rate, so outside it the position is that of its nearer end.
  | outside_record
  | during_step  // The station may have been on either side of a step.
  // The ground may have moved at a step that isn't counted as ground movement.
  | after_doubtful_step
  | unmeasured_earthquake  // One lies between the record and the date, and its size is unknown.
  | unmeasured_equipment_change
  | unmeasured_creep  // The last creep to begin had too few days to be fitted.
  | ends_in_outliers  // The station may have moved since its last day that was used.

pub data Location {
  ground: Enu,  // Moved only by steady motion, the seasons, earthquakes, creep and confirmed steps.
  ground_sigma: Enu,
  measured: Enu,  // What the station's equipment would report on that day, with every step.
  measured_sigma: Enu,
  warnings: List<Warning>,
}

// The steps that have moved the ground by `day`.
fn ground_steps(model: Model, day: Day) -> List<Step> {
  // A step at a recorded equipment change never counts as ground movement.
  claim every step in result {
    not steps.has_equipment_change(model.marks, step.before, step.after)
  }

  // Nor does a handover's, or any other that isn't confirmed or an earthquake's alone.
  claim every step in result { step.cause is :earthquake | :confirmed }

  // Every step that's confirmed or an earthquake's alone does count, from its day on.
  claim every step in model.steps {
    if step.cause is :earthquake | :confirmed and step.day <= day {
      any counted in result { identical(counted, step) }
    }
  }

  // No step counts more often than the model has it, however many confirmations cover it.
  claim every before: Day {
    result.count(step => step.before == before) <= model.steps.count(step => step.before == before)
  }

  model.steps.filter(step => step.is_ground_movement() and step.day <= day)
}

// The day at which the curve is read. Following it past the record would give out a rate by the
// back door.
fn curve_day(model: Model, day: Day) -> Day {
  claim if model.rate is none and model.first_day <= model.last_day {
    model.first_day <= result <= model.last_day
  }

  claim if model.rate is not none or model.first_day <= day <= model.last_day { result == day }

  if model.rate is not none { day } else { min(max(day, model.first_day), model.last_day) }
}

fn smooth_position(model: Model, day: Day) -> Enu {
  // Only the creeps of earlier earthquakes count, unless the station is held at an end of its
  // record.
  claim if model.rate is not none or model.first_day <= day <= model.last_day {
    steady = model.first_level.plus(trajectory.combine(model.curve, trajectory.terms_at(day)))
    identical(result, creep.moved_by(steady, model.creeps.filter(it => it.day < day), day, 1.0))
  }

  on_curve = curve_day(model, day)
  steady = model.first_level.plus(trajectory.combine(model.curve, trajectory.terms_at(on_curve)))
  creep.add(steady, model.creeps, on_curve)
}

pub fn locate(model: Model, day: Day) -> Location {
  claim identical(
    result.ground,
    smooth_position(model, day).plus(steps.total(ground_steps(model, day))),
  )

  claim identical(
    result.measured,
    smooth_position(model, day).plus(steps.total(model.steps.filter(step => step.day <= day))),
  )

  // Nothing that the position leaves out goes without a warning.
  claim result.warnings.has(:no_rate) == (model.rate is none)
  claim result.warnings.has(:outside_record) == not (model.first_day <= day <= model.last_day)
  claim every step in model.steps {
    if step.unsure_from <= day <= step.unsure_through { result.warnings.has(:during_step) }
  }

  // A jump, or an earthquake's step that isn't its alone, casts doubt from its own day. Any other
  // step does so only if it's doubted, from the first confirmed day that it holds.
  claim result.warnings.has(:after_doubtful_step) == any step in model.steps {
    (step.cause is :unexplained | :equipment_and_earthquake and step.day <= day)
      or (step.doubted_from is some(from) and from <= day)
  }

  claim every mark in model.marks {
    if model.last_day < mark.day <= day or day <= mark.day < model.first_day {
      result.warnings.has(
        if mark.is_equipment { :unmeasured_equipment_change } else { :unmeasured_earthquake }
      )
    }
  }

  // Creep that wasn't fitted is warned of from its date, until a later one that was fitted begins.
  claim result.warnings.has(:unmeasured_creep) == any mark in model.marks {
    mark.has_creep
      and mark.day <= day
      and (every fitted in model.creeps { fitted.day != mark.day })
      and every fitted in model.creeps { fitted.day <= mark.day or day < fitted.day }
  }

  claim result.warnings.has(:ends_in_outliers)
    == (model.final_outliers_from is some(from) and from <= day)

  passed = model.steps.filter(step => step.day <= day)
  smooth = smooth_position(model, day)
  (ground_variance, measured_variance) = variances(model, day, passed.size)
  Location {
    ground: smooth.plus(steps.total(ground_steps(model, day))),
    ground_sigma: ground_variance.each(it => it.sqrt()),
    measured: smooth.plus(steps.total(passed)),
    measured_sigma: measured_variance.each(it => it.sqrt()),
    warnings: Warning.all.filter(warning => applies(warning, model, day)),
  }
}

// Returns the ground's and the measured position's. A step that may or may not apply adds its size.
fn variances(model: Model, day: Day, segment: Int) -> (Enu, Enu) {
  on_curve = curve_day(model, day)
  spreads = model.level_spreads[segment]
  var ground = smooth_variance(model, spreads.ground, on_curve)
  var measured = smooth_variance(model, spreads.measured, on_curve)
  for step in model.steps {
    square = step.size.each(it => it * it)
    if step.is_unsure_on(day) { measured = measured.plus(square) }
    if (step.is_unsure_on(day) and step.cause is not :equipment) or step.casts_doubt_on(day) {
      ground = ground.plus(square)
    }
  }

  // A position that's held at an end of the record misses any steady motion and creep beyond it.
  drift = unknown_speed * F64(day - on_curve) / days_per_year
  missed = creep.add(enu.zero, model.creeps, day).minus(creep.add(enu.zero, model.creeps, on_curve))
  held = missed.each(it => it * it + drift * drift)
  (ground.plus(held), measured.plus(held))
}

fn smooth_variance(model: Model, level: Spread, day: Day) -> Enu {
  (terms, creep_terms) = (trajectory.terms_at(day), creep.terms_at(model.slowest_creeps, day))
  uncertainty.variance_at(level, model.curve_spreads, terms)
    .plus(uncertainty.creep_variance_at(level, model.creep_spreads, terms, creep_terms))
}

fn applies(warning: Warning, model: Model, day: Day) -> Bool {
  match warning {
    :no_rate => model.rate is none
    :outside_record => day < model.first_day or day > model.last_day
    :during_step => model.steps.any(step => step.is_unsure_on(day))
    :after_doubtful_step => model.steps.any(step => step.casts_doubt_on(day))
    :unmeasured_earthquake =>
      model.marks.any(it => not it.is_equipment and is_crossed(model, it.day, day))
    :unmeasured_equipment_change =>
      model.marks.any(it => it.is_equipment and is_crossed(model, it.day, day))
    :unmeasured_creep => model.marks.any(mark => {
      mark.has_creep and mark.day <= day and not model.creeps.any(it => mark.day <= it.day <= day)
    })
    :ends_in_outliers => model.final_outliers_from is some(from) and from <= day
  }
}

// Whether an event lies between the model's record and `day`.
fn is_crossed(model: Model, event_day: Day, day: Day) -> Bool {
  day <= event_day < model.first_day or model.last_day < event_day <= day
}
