// All that a solution is given of one station: its days, and what was recorded about them.
import ./confirmations { Confirmation }
import ./creep
import ./place { Place }
import ./series { Day, Sample }
import ./steps { Mark }

pub data Record {
  code: Text,
  place: Place,
  samples: List<Sample>,
  marks: List<Mark>,
  handovers: List<Day>,  // The first day after each handover between centers.
  confirmed: List<Confirmation> = [],
}

pub spec fn Record.is_event_day(self, day: Day) -> Bool {
  any mark in @marks { mark.day == day }
}

pub fn Record.event_days(self) -> Set<Day> {
  claim every day: Day { result.has(day) == @is_event_day(day) }

  Set.of(@marks.map(mark => mark.day))
}

// Each of these days gets a step, whether or not one shows.
pub fn Record.known_cuts(self) -> List<Day> { @marks.map(mark => mark.day) + @handovers }

pub fn Record.creep_days(self) -> List<Day> { creep.days_to_fit(@marks, @samples) }

// The position on an event's own day is a blend of those before and after.
pub fn Record.without_event_days(self) -> List<Sample> {
  claim if series.is_in_order(@samples) { series.is_in_order(result) }
  claim every sample in result {
    series.has_day(@samples, sample.day) and not @is_event_day(sample.day)
  }

  claim every sample in @samples {
    @is_event_day(sample.day) or series.has_day(result, sample.day)
  }

  event_days = @event_days()
  @samples.filter(sample => not event_days.has(sample.day))
}
