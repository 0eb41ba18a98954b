// Small square matrices, as lists of rows.
import math

pub type Square = List<List<F64>>

pub fn zeros(size: Size) -> Square { List.filled(size, List.filled(size, 0.0)) }

pub fn apply(matrix: Square, vector: [F64]) -> List<F64> {
  matrix.map(row => math.dot(row, vector))
}

// Gauss-Jordan elimination in place. The matrix has to be positive definite, so that no pivot is
// zero and no rows need to be swapped.
pub fn invert(take matrix: Square) -> Square {
  for p in 0..matrix.size {
    pivot = matrix[p][p]
    matrix[p][p] = 1.0
    for j in 0..matrix.size { matrix[p][j] /= pivot }
    for i in 0..matrix.size {
      if i == p { continue }
      factor = matrix[i][p]
      matrix[i][p] = 0.0
      for j in 0..matrix.size { matrix[i][j] -= factor * matrix[p][j] }
    }
  }

  matrix
}
