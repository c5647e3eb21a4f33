// The flatness and volume of a simplex, which both come from the determinant of its edges.
// Each function takes n + 1 vertices that have n finite coordinates.
import big { Integer }

// Returns whether rounding, of the coordinates or of this calculation, could account for all of the
// volume. That needs no fixed threshold, so the answer doesn't depend on the units of any axis.
pub fn is_flat(vertices: [List<F64>]) -> Bool { not (blur(vertices) < 1.0) }

// Returns the fraction of the volume that rounding could account for, to first order. A change to
// one entry of a matrix scales its determinant by that change times an entry of the inverse.
pub fn blur(vertices: [List<F64>]) -> F64 {
  n = vertices.size - 1
  var rows = List.filled_by(n, edge => Row {
    edge,
    entries: List.filled_by(n, axis => vertices[edge + 1][axis] - vertices[0][axis]),
    doubts: List.filled_by(
      n,
      axis => rounding(vertices[edge + 1][axis]) + rounding(vertices[0][axis]),
    ),
    inverse: List.filled_by(n, column => F64(Int(column == edge))),
  })

  if not eliminate(edit rows) { return F64.infinity() }
  substitute(edit rows)

  var total = 0.0
  for row in rows {
    for axis, doubt in row.doubts { total += doubt * rows[axis].inverse[row.edge].abs() }
  }

  total
}

// A row in Gaussian elimination. `doubts` bounds the change to each of the edge's original entries
// that would explain all the rounding so far.
type Row { edge: Int, entries: List<F64>, doubts: List<F64>, inverse: List<F64> }

// Bounds the error of rounding to x, with as much again to spare.
fn rounding(x: F64) -> F64 { F64.epsilon() * x.abs() }

// Clears the entries below the diagonal, or returns false if there's a pivot of 0.
fn eliminate(edit rows: [Row]) -> Bool {
  for k in 0..rows.size {
    largest = rows[k..].find_max_by(row => row.entries[k].abs()) else panic("row k is there")
    rows.swap(k, k + largest)
    if rows[k].entries[k] == 0.0 { return false }

    for below in k + 1..rows.size {
      factor = rows[below].entries[k] / rows[k].entries[k]
      for column in 0..rows.size {
        rows[below].inverse[column] -= factor * rows[k].inverse[column]
        if column < k { continue }

        product = factor * rows[k].entries[column]
        rows[below].entries[column] -= product
        rows[below].doubts[column] += rounding(product) + rounding(rows[below].entries[column])
      }
    }
  }

  true
}

// Finishes the inverse, after `eliminate`.
fn substitute(edit rows: [Row]) {
  for k in reverse 0..rows.size {
    for column in 0..rows.size {
      var rest = rows[k].inverse[column]
      for below in k + 1..rows.size { rest -= rows[k].entries[below] * rows[below].inverse[column] }
      rows[k].inverse[column] = rest / rows[k].entries[k]
    }
  }
}

// Returns the exact volume, rounded once, or none if that overflows. In floats, a sliver's volume
// would lose most of its digits, and no error estimate would show it.
pub fn volume(vertices: [List<F64>]) -> F64? {
  n = vertices.size - 1

  // Every coordinate is a whole multiple of 2^unit.
  var unit = 0
  for vertex in vertices {
    for x in vertex { unit = min(unit, x.frexp().1 - 53) }
  }

  origin = vertices[0].map(x => in_units(x, unit))
  edges = vertices[1..].map(vertex => {
    List.filled_by(n, axis => in_units(vertex[axis], unit).sub(origin[axis]))
  })

  var factorial = Integer.from_int(1)
  for k in 2..=n { factorial = factorial.mul_int(k) }
  absolute_determinant(edges).divide_to_float(factorial.shl(-unit * n))
}

fn in_units(x: F64, unit: Int) -> Integer {
  (fraction, exponent) = x.frexp()
  digits = fraction.ldexp(53).to_int() else panic("a coordinate is finite")
  Integer.from_int(digits).shl(exponent - 53 - unit)
}

// This is Bareiss's elimination, in which every division is exact.
fn absolute_determinant(take rows: List<List<Integer>>) -> Integer {
  var divisor = Integer.from_int(1)
  for k in 0..rows.size {
    pivot = rows[k..].find_where(row => not row[k].is_zero()) else return Integer.from_int(0)
    rows.swap(k, k + pivot)
    for i in k + 1..rows.size {
      for j in k + 1..rows.size {
        minor = rows[i][j].mul(rows[k][k]).sub(rows[i][k].mul(rows[k][j]))
        rows[i][j] = (minor.div_rem_truncated(divisor) else panic("a pivot isn't zero")).quotient
      }
    }

    divisor = rows[k][k]
  }

  divisor.abs()
}
