// The steps in a station's record, and what caused each.
import ./enu { Enu }
import ./event { Event }
import ./place { Place }
import ./series { Day }

// An equipment change or an earthquake, as it bears on one station.
pub data Mark {
  id: Text,
  day: Day,
  is_equipment: Bool,
  has_creep: Bool = false,  // It's an earthquake whose creep reaches the station.
}

pub spec fn is_mark_of(mark: Mark, id: Str, recorded: Event) -> Bool {
  mark.id == id
    and mark.day == recorded.date.day_number()
    and recorded.kind is not :ground_movement(_)
    and mark.is_equipment == (recorded.kind is :equipment_change(_))
}

// The marks have each of the station's equipment changes, and nothing that isn't in `events`.
pub spec fn are_marks_of(marks: [Mark], events: [(Text, Event)], code: Str) -> Bool {
  (every (id, recorded) in events {
    if recorded.kind is :equipment_change(change) and change.station == code {
      any mark in marks { is_mark_of(mark, id, recorded) }
    }
  })
    and every mark in marks {
      any (id, recorded) in events {
        is_mark_of(mark, id, recorded)
          and if recorded.kind is :equipment_change(change) { change.station == code }
      }
    }
}

pub fn marks_for(events: [(Text, Event)], code: Str, place: Place) -> List<Mark> {
  // None of the station's equipment changes is missed, or taken for an earthquake.
  claim are_marks_of(result, events, code)

  var marks = List<Mark>()
  for (id, recorded) in events {
    // A mark makes a step and costs a day, which a confirmation mustn't.
    if recorded.kind is not :ground_movement(_) and recorded.affects(code, place) {
      marks.push(Mark {
        id,
        day: recorded.date.day_number(),
        is_equipment: recorded.kind is :equipment_change(_),
        has_creep: recorded.creeps_at(place),
      })
    }
  }

  marks
}

// A handover between centers that shares its step with an event counts as an equipment change.
pub type Cause =
  | earthquake
  | equipment
  | equipment_and_earthquake
  | unexplained
  | handover
  | confirmed

pub data Step {
  before: Day,       // The last day that was used before it.
  after: Day,        // The first day that was used after it.
  day: Day,          // The first day that it's applied to.
  unsure_from: Day,  // On these days, the station may have been on either side of it.
  unsure_through: Day,
  cause: Cause,
  event_ids: List<Text>,  // Those of its marks.
  size: Enu,
  sigma: Enu,
  // For an equipment change's or a handover's, the first confirmed day after `before`, if that's no
  // later than `after`. It's stored, since a step that an older build saved must have none.
  doubted_from: Day? = none,
}

pub fn Step.is_ground_movement(self) -> Bool { @cause is :earthquake | :confirmed }

pub fn Step.is_unsure_on(self, day: Day) -> Bool { @unsure_from <= day <= @unsure_through }

// Whether it may have moved the ground by `day`, though nobody can say by how much.
pub fn Step.casts_doubt_on(self, day: Day) -> Bool {
  (@day <= day and @cause is :equipment_and_earthquake | :unexplained)
    or (@doubted_from is some(from) and from <= day)
}

pub spec fn has_equipment_change(marks: [Mark], before: Day, after: Day) -> Bool {
  any mark in marks { mark.is_equipment and before < mark.day <= after }
}

pub spec fn has_earthquake(marks: [Mark], before: Day, after: Day) -> Bool {
  any mark in marks { not mark.is_equipment and before < mark.day <= after }
}

pub spec fn has_handover(handovers: [Day], before: Day, after: Day) -> Bool {
  any day in handovers { before < day <= after }
}

// A step with a handover in it is neither ground movement nor a jump, and no other is called one.
pub spec fn Step.allows_for(self, handovers: [Day]) -> Bool {
  if has_handover(handovers, @before, @after) {
    @cause is :handover | :equipment | :equipment_and_earthquake
  } else {
    @cause is not :handover
  }
}

// Whether no event and no handover lies in it.
pub spec fn Step.is_jump(self, marks: [Mark], handovers: [Day]) -> Bool {
  not has_handover(handovers, @before, @after)
    and not any mark in marks { @before < mark.day <= @after }
}

// Describes the step between two days that were used, with all that falls between them.
pub fn between(
  marks: [Mark],
  handovers: [Day],
  before: Day,
  after: Day,
  size: Enu,
  sigma: Enu,
) -> Step {
  claim result.before == before and result.after == after and identical(result.size, size)
  claim (result.cause is :earthquake)
    == (has_earthquake(marks, before, after)
      and not has_equipment_change(marks, before, after)
      and not has_handover(handovers, before, after))

  // An earthquake's step is counted or doubted, never dropped, from the earthquake's day at latest.
  claim every mark in marks {
    if not mark.is_equipment and before < mark.day <= after {
      result.day <= mark.day and result.cause is :earthquake | :equipment_and_earthquake
    }
  }

  claim (result.cause is :unexplained | :handover)
    == not any mark in marks { before < mark.day <= after }
  claim result.allows_for(handovers)
  claim result.cause is not :confirmed
  claim result.day <= after

  // A handover alone is dated on the first day used after it, and leaves no day unsure.
  claim if result.cause is :handover {
    result.day == after and result.unsure_through < result.unsure_from
  }

  inside = marks.filter(mark => before < mark.day <= after)
  days = inside.map(mark => mark.day)
  cause = cause_of(
    inside.any(mark => mark.is_equipment),
    inside.any(mark => not mark.is_equipment),
    handovers.any(day => before < day <= after),
  )

  Step {
    before,
    after,
    day: days.min() else after,
    // A handover doesn't move the station, so it leaves no day unsure, even in an outage.
    unsure_from: days.min() else if cause is :handover { after } else { before + 1 },
    unsure_through: days.max() else (after - 1),
    cause,
    event_ids: inside.map(mark => mark.id),
    size,
    sigma,
  }
}

table cause_of(has_equipment_change: Bool, has_earthquake: Bool, has_handover: Bool) -> Cause {
  true  | true  | _     => :equipment_and_earthquake
  true  | false | _     => :equipment
  false | true  | true  => :equipment_and_earthquake
  false | true  | false => :earthquake
  false | false | true  => :handover
  false | false | false => :unexplained
}

pub fn total(steps: [Step]) -> Enu {
  var sum = enu.zero
  for step in steps { sum = sum.plus(step.size) }
  sum
}
