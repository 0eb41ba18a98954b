// How a fit's creeps respond to small changes in the positions.
//
// Each axis has a term for each creep's size, and then one for each pace. The axes have sizes of
// their own but share the paces, so they're solved together. The unknowns are the east sizes, the
// north sizes, the height sizes, and then the paces' logarithms.
import math
import ./creep { Creep }
import ./design { Column }
import ./enu { Enu }
import ./matrix { Square }

// A size is pulled toward zero with this weight, where a day's position has a weight of 1. With
// 1 mm of noise, one that the record says nothing of is then zero, give or take a meter.
pub const size_pull = 1e-6

// A pace's range says about this much of its logarithm, which is never more than 7 off.
const pace_pull = 0.1

pub type Linearized {
  creeps: List<Creep>,
  // For each term, the part that the levels, the steady motion and the seasons leave unexplained.
  pub readonly columns: List<Column>,
  weights: [F64; 3],  // Of a day's position on each axis.
}

// `variance` is that of the residuals.
pub fn Linearized.new(creeps: [Creep], take columns: List<Column>, variance: Enu) -> Linearized {
  Linearized { creeps, columns, weights: variance.each(it => 1.0 / it).axes() }
}

// The unknown that a term has on an axis, and what it's multiplied by there.
fn Linearized.unknown(self, axis: Int, term: Int) -> (Int, F64) {
  count = @creeps.size
  if term < count { return (axis * count + term, 1.0) }
  (2 * count + term, @creeps[term - count].size.axes()[axis])
}

// Adds up the pulls, and a matrix of terms for each axis.
fn Linearized.over_unknowns(self, entry: fn(Int, Int, Int) -> F64) -> Square {
  var total = matrix.zeros(4 * @creeps.size)
  for axis, weight in @weights {
    for i in 0..@columns.size {
      (row, factor) = @unknown(axis, i)
      for j in 0..@columns.size {
        (column, other) = @unknown(axis, j)
        total[row][column] += weight * factor * other * entry(axis, i, j)
      }

      total[row][row] += if i < @creeps.size { weight * size_pull } else { pace_pull / 3.0 }
    }
  }

  total
}

fn Linearized.normal(self) -> Square {
  var products = matrix.zeros(@columns.size)
  for i, column in @columns {
    for j in 0..=i {
      products[i][j] = math.dot(column, @columns[j])
      products[j][i] = products[i][j]
    }
  }

  @over_unknowns((_, i, j) => products[i][j])
}

// How much each pace's logarithm should change to fit better, by the method of Gauss and Newton.
// `residuals` has a column for each axis. A pace is held if it may not go the way that it's drawn.
pub fn Linearized.pace_changes(
  self,
  residuals: [Column],
  is_held: fn(Creep, F64) -> Bool,
) -> List<F64> {
  count = @creeps.size
  var normal = @normal(), slopes = List.filled(4 * count, 0.0)
  for k, it in @creeps {
    at = 3 * count + k
    for axis, size in it.size.axes() {
      slopes[at] += @weights[axis] * size * math.dot(@columns[count + k], residuals[axis])
    }

    if is_held(it, slopes[at]) {
      for other in 0..normal.size {
        if other == at { continue }
        normal[at][other] = 0.0
        normal[other][at] = 0.0
      }
    }
  }

  matrix.apply(matrix.invert(normal), slopes).split_off(3 * count)
}

// An entry for each two terms.
pub type Table = List<List<Enu>>

fn Linearized.over_terms(self, of_unknowns: Square) -> Table {
  List.filled_by(@columns.size, i => List.filled_by(@columns.size, j => enu.by_axis(axis => {
    (row, factor) = @unknown(axis, i)
    (column, other) = @unknown(axis, j)
    factor * other * of_unknowns[row][column]
  })))
}

// How much each term's error grows with each column's sum of the errors on the same axis.
pub fn Linearized.response(self) -> Table {
  @over_terms(matrix.invert(@normal()))
    .map(row => row.map(it => { enu.by_axis(axis => it.axes()[axis] * @weights[axis]) }))
}

// The covariances of the terms' errors, given those of the columns' sums.
pub fn Linearized.covariance(self, of_sums: Table) -> Table {
  inverse = matrix.invert(@normal())
  middle = @over_unknowns((axis, i, j) => @weights[axis] * of_sums[i][j].axes()[axis])
  @over_terms(inverse.map(row => matrix.apply(inverse, matrix.apply(middle, row))))
}
