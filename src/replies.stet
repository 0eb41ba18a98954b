// Parts that several replies share. They're rounded well below anything that can be measured.
import json { Json }
import time { Date }
import ./geodesy/confirmations { Confirmation }
import ./geodesy/enu { Enu }
import ./geodesy/series { Day }
import ./geodesy/steps { Cause, Step }

pub data Triple is Json { east: F64, north: F64, height: F64 }

pub fn millimeters(value: Enu) -> Triple { rounded(value, 3) }
pub fn meters(value: Enu) -> Triple { rounded(value.times(0.001), 5) }

fn rounded(value: Enu, places: Int) -> Triple {
  // Adding zero turns -0 into 0.
  Enu { east, north, height } = value.each(it => it.round_to(places) + 0.0)
  Triple { east, north, height }
}

pub fn date_of(day: Day) -> Date { Date.from_day_number(day) }

pub data StepReply is Json {
  date: Date,
  last_day_before: Date,
  first_day_after: Date,
  cause: Cause,
  is_ground_movement: Bool,
  events: List<Text>,
  size_mm: Triple,
  sigma_mm: Triple,
}

pub fn step_reply(step: Step, confirmed: [Confirmation]) -> StepReply {
  claim result.is_ground_movement == (step.cause is :earthquake | :confirmed)
  claim result.last_day_before.day_number() == step.before
  claim result.first_day_after.day_number() == step.after

  StepReply {
    date: date_of(step.day),
    last_day_before: date_of(step.before),
    first_day_after: date_of(step.after),
    cause: step.cause,
    is_ground_movement: step.is_ground_movement(),
    events: confirmations.event_ids(confirmed, step),
    size_mm: millimeters(step.size),
    sigma_mm: millimeters(step.sigma),
  }
}
