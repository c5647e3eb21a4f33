// The flatness and volume of a simplex, which both come from the determinant of its edges.
// Each function takes n + 1 vertices that have n finite coordinates.
import big { Integer }

// A coordinate is trusted to this many bits, which allows for a few roundings.
const trusted_bits = 51

// Returns whether the rounding of the coordinates could account for all of the volume. The answer
// doesn't depend on the order of the vertices, or on the units of any axis.
pub fn is_flat(vertices: [List<F64>]) -> Bool {
  // Floats settle most cases, but their own rounding or overflow can make a needle look flat.
  if blur(vertices) < 1e-3 { return false }

  // This is `blur` in whole numbers. A vertex's row is its coordinates, a 1 and an identity's row.
  (points, _) = in_whole_units(vertices)
  size = points.size
  var rows = List.filled_by(size, at => {
    points[at] + List.filled_by(size + 1, k => Integer.from_int(Int(k == 0 or k == at + 1)))
  })

  determinant = reduce(edit rows)
  var total = Integer.from_int(0)
  for at, point in points {
    for axis, x in point { total = total.add(x.mul(rows[axis][size + at]).abs()) }
  }

  total.compare(determinant.shl(trusted_bits)) >= 0
}

// Returns the fraction of the volume that rounding, of the coordinates or of this calculation,
// could account for, to first order. A change to one entry of a matrix scales its determinant by
// that change times an entry of the inverse.
pub fn blur(vertices: [List<F64>]) -> F64 {
  n = vertices.size - 1
  var rows = List.filled_by(n, edge => Row {
    edge,
    entries: List.filled_by(n, axis => vertices[edge + 1][axis] - vertices[0][axis]),
    doubts: List.filled_by(
      n,
      axis => rounding(vertices[edge + 1][axis]) + rounding(vertices[0][axis]),
    ),
    inverse: List.filled_by(n, column => F64(Int(column == edge))),
  })

  if not eliminate(edit rows) { return F64.infinity() }
  substitute(edit rows)

  var total = 0.0
  for row in rows {
    for axis, doubt in row.doubts { total += doubt * rows[axis].inverse[row.edge].abs() }
  }

  total
}

// A row in Gaussian elimination. `doubts` bounds the change to each of the edge's original entries
// that would explain all the rounding so far.
type Row { edge: Int, entries: List<F64>, doubts: List<F64>, inverse: List<F64> }

// Bounds the error of rounding to x, with as much again to spare.
fn rounding(x: F64) -> F64 { F64.epsilon() * x.abs() }

// Clears the entries below the diagonal, or returns false if there's a pivot of 0.
fn eliminate(edit rows: [Row]) -> Bool {
  for k in 0..rows.size {
    largest = rows[k..].find_max_by(row => row.entries[k].abs()) else panic("row k is there")
    rows.swap(k, k + largest)
    if rows[k].entries[k] == 0.0 { return false }

    for below in k + 1..rows.size {
      factor = rows[below].entries[k] / rows[k].entries[k]
      for column in 0..rows.size {
        rows[below].inverse[column] -= factor * rows[k].inverse[column]
        if column < k { continue }

        product = factor * rows[k].entries[column]
        rows[below].entries[column] -= product
        rows[below].doubts[column] += rounding(product) + rounding(rows[below].entries[column])
      }
    }
  }

  true
}

// Finishes the inverse, after `eliminate`.
fn substitute(edit rows: [Row]) {
  for k in reverse 0..rows.size {
    for column in 0..rows.size {
      var rest = rows[k].inverse[column]
      for below in k + 1..rows.size { rest -= rows[k].entries[below] * rows[below].inverse[column] }
      rows[k].inverse[column] = rest / rows[k].entries[k]
    }
  }
}

// Returns the exact volume, rounded once, or none if that overflows. In floats, a sliver's volume
// would lose most of its digits, and no error estimate would show it.
pub fn volume(vertices: [List<F64>]) -> F64? {
  n = vertices.size - 1
  (points, unit) = in_whole_units(vertices)
  var edges = points[1..].map(point => List.filled_by(n, axis => point[axis].sub(points[0][axis])))

  var factorial = Integer.from_int(1)
  for k in 2..=n { factorial = factorial.mul_int(k) }
  reduce(edit edges).divide_to_float(factorial.shl(-unit * n))
}

// Returns the coordinates as whole multiples of 2^unit, and that unit.
fn in_whole_units(vertices: [List<F64>]) -> (List<List<Integer>>, Int) {
  var unit = 0
  for vertex in vertices {
    for x in vertex { unit = min(unit, x.frexp().1 - 53) }
  }

  (vertices.map(vertex => vertex.map(x => in_units(x, unit))), unit)
}

fn in_units(x: F64, unit: Int) -> Integer {
  (fraction, exponent) = x.frexp()
  digits = fraction.ldexp(53).to_int() else panic("a coordinate is finite")
  Integer.from_int(digits).shl(exponent - 53 - unit)
}

// Returns the absolute determinant of the square matrix that the rows start with. Unless that's 0,
// any further columns are multiplied by it and by the inverse, up to their sign. This is Bareiss's
// elimination, in which every division is exact.
fn reduce(edit rows: [List<Integer>]) -> Integer {
  var divisor = Integer.from_int(1)
  for k in 0..rows.size {
    pivot = rows[k..].find_where(row => not row[k].is_zero()) else return Integer.from_int(0)
    rows.swap(k, k + pivot)
    for i in 0..rows.size {
      if i == k { continue }
      for j in k + 1..rows[i].size {
        minor = rows[i][j].mul(rows[k][k]).sub(rows[i][k].mul(rows[k][j]))
        rows[i][j] = (minor.div_rem_truncated(divisor) else panic("a pivot isn't zero")).quotient
      }
    }

    divisor = rows[k][k]
  }

  divisor.abs()
}
