// Helpers that give made-up records their events, and solve them. It has no tests of its own.
import ./confirmations { Confirmation }
import ./days { Run }
import ./enu { Enu }
import ./model { Model }
import ./network { Solved }
import ./place { Place }
import ./series { Sample }
import ./station_record { Record }
import ./steps { Mark }
import ./synthetic { start }

// Each offset in this file counts from the start of a made-up record.
pub fn antenna(offset: Int) -> Mark {
  Mark { id: "antenna", day: start + offset, is_equipment: true }
}

pub fn quake(offset: Int) -> Mark {
  Mark { id: "quake", day: start + offset, is_equipment: false }
}

pub fn creeping(offset: Int) -> Mark { Mark { ..quake(offset), has_creep: true } }

pub fn record(samples: [Sample], marks: [Mark] = [], handovers: [Int] = []) -> Record {
  Record {
    code: "TEST",
    place: Place { latitude: 46.0, longitude: 8.0 },
    samples,
    marks,
    handovers: handovers.map(offset => start + offset),
  }
}

pub fn model_of(samples: [Sample], marks: [Mark] = [], handovers: [Int] = []) -> Model {
  model_with([], record(samples, marks, handovers))
}

pub fn covering(from: Int, through: Int) -> Confirmation {
  Confirmation { id: "{from} to {through}", from: start + from, through: start + through }
}

pub fn model_with(confirmed: [Confirmation], plain: Record) -> Model {
  network.solve([Record { ..plain, confirmed }])[0].model else panic("the record has a usable day")
}

pub fn rate_of(solved: Solved) -> Enu { solved.model?.rate?.value else panic("it has a rate") }

// The offset of each day in the runs.
pub fn listed(runs: [Run]) -> List<Int> {
  runs.flat_map(run => List.filled_by(run.through - run.from + 1, i => run.from + i - start))
}

// What a drawn test does to one day of a record.
pub type DayKind = good | wild | missing | antenna_day | quake_day | handover_day
