// Made-up records whose true motion is known. Nothing here calls the code that's under test.
import math { tau }
import random
import ./enu { Enu }
import ./series { Day, Sample }

pub const start: Day = 18_262  // 2020-01-01

pub const true_rate = Enu { east: 20.0, north: 15.0, height: -2.0 }

pub fn mm(east: F64, north: F64 = 0.0, height: F64 = 0.0) -> Enu { Enu { east, north, height } }

// A station on a map grid, with yearly cycles of 2, 1 and 5 mm, and a half-yearly one in height.
pub fn truth(day: Day, rate: Enu = true_rate) -> Enu {
  years = F64(day - start) / 365.25
  Enu {
    east: 2.6e9 + rate.east * years + 2.0 * (tau * years).sin(),
    north: 1.2e9 + rate.north * years + (tau * years + 1.0).cos(),
    height: 9e5 + rate.height * years + 5.0 * (tau * years + 2.0).sin() + (2.0 * tau * years).cos(),
  }
}

pub fn exact(days: Size, rate: Enu = true_rate) -> List<Sample> {
  List.filled_by(days, i => Sample { day: start + i, position: truth(start + i, rate) })
}

// Adds `size` to the days from `start + from` until just before `start + until`.
pub fn shifted(samples: [Sample], size: Enu, from: Int, until: Int = 100_000) -> List<Sample> {
  samples.map(it => if from <= it.day - start < until {
    Sample { ..it, position: it.position.plus(size) }
  } else {
    it
  })
}

// Adds a steady slide of `size`, which takes the `days` after `start + from`.
pub fn slid(samples: [Sample], size: Enu, from: Int, days: Int) -> List<Sample> {
  samples.map(it => {
    share = F64((it.day - start - from).clamp(0, days)) / F64(days)
    Sample { ..it, position: it.position.plus(size.times(share)) }
  })
}

// Adds creep from `start + from` on.
pub fn crept(samples: [Sample], size: Enu, pace: F64, from: Int) -> List<Sample> {
  samples.map(it => {
    days = F64(max(it.day - start - from, 0))
    Sample { ..it, position: it.position.plus(size.times((days / pace).log1p())) }
  })
}

pub fn is_near(a: Enu, b: Enu, tolerance: F64) -> Bool {
  (a.east - b.east).abs() <= tolerance
    and (a.north - b.north).abs() <= tolerance
    and (a.height - b.height).abs() <= tolerance
}

// Adds white and flicker noise with these amplitudes, and three times as much in height. The
// flicker is made by Hosking's fractional differencing, which isn't how the code models it.
pub fn noisy(samples: [Sample], seed: Int, white: F64 = 1.0, flicker: F64 = 0.8) -> List<Sample> {
  var rng = random.new(seed), response: List<F64> = [flicker]
  for lag in 1..samples.size {
    response.push(response[lag - 1] * (F64(lag) - 0.5) / F64(lag))
  }

  response.reverse()
  var axes = List<List<F64>>()
  for _ in 0..3 {
    var shocks = List<F64>(), axis = List<F64>()
    for i in 0..samples.size {
      shocks.push(rng.normal())
      axis.push(math.dot(shocks, response[samples.size - 1 - i..]) + white * rng.normal())
    }

    axes.push(axis)
  }

  List.filled_by(samples.size, i => Sample {
    day: samples[i].day,
    position: samples[i].position.plus(mm(axes[0][i], axes[1][i], 3.0 * axes[2][i])),
  })
}

// A station that doesn't move at all.
pub fn still(days: Size) -> List<Sample> {
  List.filled_by(days, i => Sample { day: start + i, position: mm(0.0) })
}
