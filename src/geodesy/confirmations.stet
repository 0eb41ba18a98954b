// Confirmations that the ground really moved. They only rename or doubt steps, after the fit, so
// they can't change what's fitted.
import ./event { Event }
import ./series { Day }
import ./steps { Step }

// Both days are included.
pub data Confirmation { id: Text, from: Day, through: Day }

fn Confirmation.covers(self, step: Step) -> Bool { @from <= step.day <= @through }

spec fn Confirmation.stands_for(self, id: Str, recorded: Event, code: Str) -> Bool {
  recorded.kind is :ground_movement(movement)
    and movement.station == code
    and @id == id
    and @from == recorded.date.day_number()
    and @through == movement.through.day_number()
}

// They're all of the station's confirmations in `events`, and no others.
pub spec fn are_all_of(confirmations: [Confirmation], events: [(Text, Event)], code: Str) -> Bool {
  (every (id, recorded) in events {
    if recorded.kind is :ground_movement(movement) and movement.station == code {
      any it in confirmations { it.stands_for(id, recorded, code) }
    }
  })
    and every it in confirmations {
      any (id, recorded) in events { it.stands_for(id, recorded, code) }
    }
}

pub spec fn has_day(confirmations: [Confirmation], day: Day) -> Bool {
  any it in confirmations { it.from <= day <= it.through }
}

// An equipment change's or a handover's step is doubted from the first confirmed day that it holds,
// and no other step is.
pub spec fn doubt_as_they_should(confirmations: [Confirmation], step: Step) -> Bool {
  (if step.doubted_from is some(from) {
    step.cause is :equipment | :handover
      and step.before < from <= step.after
      and has_day(confirmations, from)
  })
    and every day: Day {
      if step.cause is :equipment | :handover
          and step.before < day <= step.after
          and has_day(confirmations, day) {
        step.doubted_from is some(from) and from <= day
      }
    }
}

// They keep the order of `events`.
pub fn for_station(events: [(Text, Event)], code: Str) -> List<Confirmation> {
  claim are_all_of(result, events, code)

  var found = List<Confirmation>()
  for (id, recorded) in events {
    if recorded.kind is :ground_movement(movement) and movement.station == code {
      found.push(Confirmation {
        id,
        from: recorded.date.day_number(),
        through: movement.through.day_number(),
      })
    }
  }

  found
}

// Only an unexplained step can be confirmed. An earthquake's already counts, and one with an
// equipment change or a handover in it never may, so it's doubted instead.
pub fn apply(confirmations: [Confirmation], step: Step) -> Step {
  claim identical(result, Step { ..step, cause: result.cause, doubted_from: result.doubted_from })
  claim doubt_as_they_should(confirmations, result)
  claim result.cause
    == if step.cause is :unexplained and has_day(confirmations, step.day) {
      :confirmed
    } else {
      step.cause
    }

  is_confirmed = step.cause is :unexplained and confirmations.any(it => it.covers(step))
  Step {
    ..step,
    cause: if is_confirmed { :confirmed } else { step.cause },
    doubted_from: if step.cause is :equipment | :handover {
      first_day_in(confirmations, step)
    } else {
      none
    },
  }
}

// The first confirmed day after the step's last used day before it, through its first one after.
fn first_day_in(confirmations: [Confirmation], step: Step) -> Day? {
  claim if result is some(first) {
    step.before < first <= step.after and has_day(confirmations, first)
  }

  claim every day: Day {
    if step.before < day <= step.after and has_day(confirmations, day) {
      result is some(first) and first <= day
    }
  }

  var first: Day? = none
  for it in confirmations {
    from = max(it.from, step.before + 1)
    if from <= min(it.through, step.after) { first = min(first else from, from) }
  }

  first
}

// The ids of the events behind a step. A step doesn't store those of its confirmations, since many
// steps that each had many would be too large to save.
pub fn event_ids(confirmations: [Confirmation], step: Step) -> List<Text> {
  if step.cause is not :confirmed { return step.event_ids }
  confirmations.filter(it => it.covers(step)).map(it => it.id)
}
