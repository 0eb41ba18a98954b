// Takes out of a series whatever a record's levels, steady motion and seasons could account for.
// Creep is fitted to what's left, which comes to the same as fitting them all together. So the size
// of a step between two segments can't reach it.
import math
import ./series { Day, Segment }
import ./trajectory { Fit, term_count }

// A number for each sample, and then one for each of the curve's pulls toward zero.
pub type Column = List<F64>

pub type Design {
  pub readonly days: List<Day>,
  sizes: List<Int>,     // Of each segment.
  terms: List<Column>,  // The curve's, measured from their means in each segment.
  inverse: trajectory.Matrix,
}

pub fn Design.new(segments: [Segment], fit: Fit) -> Design {
  var terms = List.filled(term_count, List<F64>())
  for k, segment in segments {
    for sample in segment {
      for i, term in trajectory.centered_terms(sample.day, fit.mean_terms[k]) {
        terms[i].push(term)
      }
    }
  }

  for i, edit column in terms {
    for j, pull in trajectory.pull {
      column.push(if i == j { pull.sqrt() } else { 0.0 })
    }
  }

  Design {
    days: segments.flat_map(segment => segment.map(it => it.day)),
    sizes: segments.map(segment => segment.size),
    terms,
    inverse: fit.inverse,
  }
}

// `values` has one for each sample.
pub fn Design.unexplained(self, take values: List<F64>) -> Column {
  var start = 0
  for size in @sizes {
    mean = math.sum(values[start..start + size]) / F64(size)
    for edit value in values[start..start + size] { value -= mean }
    start += size
  }

  values.grow_by(term_count, 0.0)
  sums = @terms.map(column => math.dot(column, values))
  for i, column in @terms {
    share = math.dot(@inverse[i], sums)
    for at, term in column { values[at] -= share * term }
  }

  values
}
