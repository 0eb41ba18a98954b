// Lays out a record's fit in columns, which the search for creep and the uncertainties both work
// on.
import math
import ./matrix { Square }
import ./series { Day, Segment }
import ./trajectory { Fit, Terms, term_count }

// A number for each sample, and then one for each term's pull toward zero. Those last stand for
// what the record doesn't show, such as the seasons in which it has no days.
pub type Column = List<F64>

// Returns `to` plus `factor` times `other`.
pub fn add(take to: Column, other: Column, factor: F64) -> Column {
  for i, value in other { to[i] += factor * value }
  to
}

// The curve's terms at each place of a Column. A sample's are measured from their means in its
// segment, and a pull has only its own term.
pub fn rows(segments: [Segment], fit: Fit) -> List<Terms> {
  var found = List<Terms>()
  found.reserve(segments.sum(segment => segment.size) + term_count)
  for k, segment in segments {
    for sample in segment {
      found.push(trajectory.centered_terms(sample.day, fit.mean_terms[k]))
    }
  }

  for i, pull in trajectory.pull {
    var terms: Terms = [0.0; term_count]
    terms[i] = pull.sqrt()
    found.push(terms)
  }

  found
}

// Takes out of a series whatever a record's levels, steady motion and seasons could account for.
// Creep is fitted to what's left, which comes to the same as fitting them all together. So the size
// of a step between two segments can't reach it.
pub type Design {
  pub readonly days: List<Day>,
  sizes: List<Int>,     // Of each segment.
  terms: List<Column>,  // The curve's, measured from their means in each segment.
  inverse: Square,
}

pub fn Design.new(segments: [Segment], fit: Fit) -> Design {
  by_row = rows(segments, fit)
  Design {
    days: segments.flat_map(segment => segment.map(it => it.day)),
    sizes: segments.map(segment => segment.size),
    terms: List.filled_by(term_count, i => by_row.map(terms => terms[i])),
    inverse: fit.inverse,
  }
}

// `values` has one for each sample.
pub fn Design.unexplained(self, take values: List<F64>) -> Column {
  var start = 0
  for size in @sizes {
    mean = math.sum(values[start..start + size]) / F64(size)
    for edit value in values[start..start + size] { value -= mean }
    start += size
  }

  values.grow_by(term_count, 0.0)
  sums = @terms.map(column => math.dot(column, values))
  for i, column in @terms {
    share = math.dot(@inverse[i], sums)
    for at, term in column { values[at] -= share * term }
  }

  values
}
