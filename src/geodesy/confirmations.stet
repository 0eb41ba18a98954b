// Confirmations that the ground really moved. They only rename steps, after the fit, so they can't
// change what's fitted.
import ./event { Event }
import ./series { Day }
import ./steps { Step }

// Both days are included.
pub data Confirmation { id: Text, from: Day, through: Day }

// They keep the order of `events`.
pub fn for_station(events: [(Text, Event)], code: Str) -> List<Confirmation> {
  var found = List<Confirmation>()
  for (id, recorded) in events {
    if recorded.kind is :ground_movement(movement) and movement.station == code {
      found.push(Confirmation {
        id,
        from: recorded.date.day_number(),
        through: movement.through.day_number(),
      })
    }
  }

  found
}

// Only an unexplained step can be confirmed. An earthquake's already counts, and one with an
// equipment change or a handover in it never may.
pub fn apply(confirmations: [Confirmation], step: Step) -> Step {
  if step.cause is not :unexplained { return step }
  event_ids = confirmations.filter(it => it.from <= step.day <= it.through).map(it => it.id)
  if event_ids.is_empty() { step } else { Step { ..step, cause: :confirmed, event_ids } }
}
