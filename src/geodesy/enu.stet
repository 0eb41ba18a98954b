// A number for each of east, north and height. The three are nearly always worked on separately.
import sorted

pub data Enu { east: F64, north: F64, height: F64 }

pub const zero = Enu { east: 0.0, north: 0.0, height: 0.0 }

pub fn Enu.each(self, f: fn(F64) -> F64) -> Enu {
  Enu { east: f(@east), north: f(@north), height: f(@height) }
}

pub fn Enu.pair(self, other: Enu, f: fn(F64, F64) -> F64) -> Enu {
  Enu {
    east: f(@east, other.east),
    north: f(@north, other.north),
    height: f(@height, other.height),
  }
}

// East, north and height are the axes 0, 1 and 2.
pub fn by_axis(f: fn(Int) -> F64) -> Enu { Enu { east: f(0), north: f(1), height: f(2) } }
pub fn Enu.axes(self) -> [F64; 3] { [@east, @north, @height] }

pub fn Enu.plus(self, other: Enu) -> Enu { @pair(other, (a, b) => a + b) }
pub fn Enu.minus(self, other: Enu) -> Enu { @pair(other, (a, b) => a - b) }
pub fn Enu.times(self, factor: F64) -> Enu { @each(a => a * factor) }

// The size of whichever of the three is furthest from zero.
pub fn Enu.largest(self) -> F64 { max(@east.abs(), max(@north.abs(), @height.abs())) }

pub fn Enu.is_within(self, limit: Enu) -> Bool {
  @east.abs() <= limit.east and @north.abs() <= limit.north and @height.abs() <= limit.height
}

pub fn weighted_sum(values: [Enu], weights: [F64]) -> Enu {
  require values.size == weights.size

  var total = zero
  for i, value in values { total = total.plus(value.times(weights[i])) }
  total
}

// From each value to the next.
pub fn changes(values: [Enu]) -> List<Enu> {
  List.filled_by(max(values.size - 1, 0), i => values[i + 1].minus(values[i]))
}

pub fn mean(values: [Enu]) -> Enu {
  require not values.is_empty()

  var total = zero
  for value in values { total = total.plus(value) }
  total.times(1.0 / F64(values.size))
}

pub fn median(values: [Enu]) -> Enu {
  require not values.is_empty()

  Enu {
    east: middle(values.map(it => it.east)),
    north: middle(values.map(it => it.north)),
    height: middle(values.map(it => it.height)),
  }
}

// The standard deviation of offsets from zero, ignoring a few wild ones. Half of a normal
// distribution is within 0.6745 standard deviations of its middle.
pub fn robust_sigma(offsets: [Enu]) -> Enu {
  require not offsets.is_empty()

  median(offsets.map(it => it.each(x => x.abs()))).times(1.0 / 0.6745)
}

fn middle(take values: List<F64>) -> F64 {
  half = values.size / 2
  sorted.select_nth(edit values, half, (a, b) => a < b)
  if values.size % 2 == 1 { return values[half] }
  var below = values[0]
  for value in values[..half] { below = max(below, value) }
  (below + values[half]) / 2.0
}
