// Made-up records whose true motion is known. Nothing here calls the code that's under test.
import math { tau }
import ./enu { Enu }
import ./series { Day, Sample }

pub const start: Day = 18_262  // 2020-01-01

pub const true_rate = Enu { east: 20.0, north: 15.0, height: -2.0 }

pub fn mm(east: F64, north: F64 = 0.0, height: F64 = 0.0) -> Enu { Enu { east, north, height } }

// A station on a map grid, with yearly cycles of 2, 1 and 5 mm, and a half-yearly one in height.
pub fn truth(day: Day, rate: Enu = true_rate) -> Enu {
  years = F64(day - start) / 365.25
  Enu {
    east: 2.6e9 + rate.east * years + 2.0 * (tau * years).sin(),
    north: 1.2e9 + rate.north * years + (tau * years + 1.0).cos(),
    height: 9e5 + rate.height * years + 5.0 * (tau * years + 2.0).sin() + (2.0 * tau * years).cos(),
  }
}

pub fn exact(days: Size, rate: Enu = true_rate) -> List<Sample> {
  List.filled_by(days, i => Sample { day: start + i, position: truth(start + i, rate) })
}

// Adds `size` to the days from `start + from` until just before `start + until`.
pub fn shifted(samples: [Sample], size: Enu, from: Int, until: Int = 100_000) -> List<Sample> {
  samples.map(it => if from <= it.day - start < until {
    Sample { ..it, position: it.position.plus(size) }
  } else {
    it
  })
}

pub fn is_near(a: Enu, b: Enu, tolerance: F64) -> Bool {
  (a.east - b.east).abs() <= tolerance
    and (a.north - b.north).abs() <= tolerance
    and (a.height - b.height).abs() <= tolerance
}
