// Confirmations that the ground really moved. They only rename steps, after the fit, so they can't
// change what's fitted.
import ./event { Event }
import ./series { Day }
import ./steps { Step }

// Both days are included.
pub data Confirmation { id: Text, from: Day, through: Day }

fn Confirmation.covers(self, step: Step) -> Bool { @from <= step.day <= @through }

spec fn Confirmation.stands_for(self, id: Str, recorded: Event, code: Str) -> Bool {
  recorded.kind is :ground_movement(movement)
    and movement.station == code
    and @id == id
    and @from == recorded.date.day_number()
    and @through == movement.through.day_number()
}

// They're all of the station's confirmations in `events`, and no others.
pub spec fn are_all_of(confirmations: [Confirmation], events: [(Text, Event)], code: Str) -> Bool {
  (every (id, recorded) in events {
    if recorded.kind is :ground_movement(movement) and movement.station == code {
      any it in confirmations { it.stands_for(id, recorded, code) }
    }
  })
    and every it in confirmations {
      any (id, recorded) in events { it.stands_for(id, recorded, code) }
    }
}

pub spec fn has_day(confirmations: [Confirmation], day: Day) -> Bool {
  any it in confirmations { it.from <= day <= it.through }
}

// They keep the order of `events`.
pub fn for_station(events: [(Text, Event)], code: Str) -> List<Confirmation> {
  claim are_all_of(result, events, code)

  var found = List<Confirmation>()
  for (id, recorded) in events {
    if recorded.kind is :ground_movement(movement) and movement.station == code {
      found.push(Confirmation {
        id,
        from: recorded.date.day_number(),
        through: movement.through.day_number(),
      })
    }
  }

  found
}

// Only an unexplained step can be confirmed. An earthquake's already counts, and one with an
// equipment change or a handover in it never may.
pub fn apply(confirmations: [Confirmation], step: Step) -> Step {
  claim identical(result, Step { ..step, cause: result.cause })
  claim result.cause
    == if step.cause is :unexplained and has_day(confirmations, step.day) {
      :confirmed
    } else {
      step.cause
    }

  is_confirmed = step.cause is :unexplained and confirmations.any(it => it.covers(step))
  if is_confirmed { Step { ..step, cause: :confirmed } } else { step }
}

// The ids of the events behind a step. A step doesn't store those of its confirmations, since many
// steps that each had many would be too large to save.
pub fn event_ids(confirmations: [Confirmation], step: Step) -> List<Text> {
  if step.cause is not :confirmed { return step.event_ids }
  confirmations.filter(it => it.covers(step)).map(it => it.id)
}
