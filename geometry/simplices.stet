// The flatness and volume of a simplex, which both come from the determinant of its edges.
// Each function takes n + 1 vertices that have n finite coordinates.
import big { Integer }

// A number that's only known to within a radius.
type Blurred { value: F64, radius: F64 }

// Returns whether rounding, of the coordinates or of this calculation, could account for all of the
// volume. It's Gaussian elimination that tracks how far each entry could be off. That needs no
// fixed threshold, so the answer doesn't depend on the units of any axis.
pub fn is_flat(vertices: [List<F64>]) -> Bool {
  n = vertices.size - 1
  var edges = vertices[1..].map(vertex => {
    List.filled_by(n, axis => difference(vertex[axis], vertices[0][axis]))
  })

  for axis in 0..n {
    pivot = axis + (edges[axis..].find_max_by(edge => edge[axis].least_size()) else return true)
    if not (edges[pivot][axis].least_size() > 0.0) { return true }
    edges.swap(axis, pivot)
    for row in axis + 1..n {
      factor = edges[row][axis].over(edges[axis][axis])
      for column in axis + 1..n {
        edges[row][column] = edges[row][column].minus_product(factor, edges[axis][column])
      }
    }
  }

  false
}

fn difference(a: F64, b: F64) -> Blurred {
  Blurred { value: a - b, radius: rounding(a) + rounding(b) }
}

// Bounds the error of rounding to x, with as much again to spare.
fn rounding(x: F64) -> F64 { F64.epsilon() * x.abs() }

// This is positive only if the number is surely not zero.
fn Blurred.least_size(self) -> F64 { @value.abs() - @radius }

fn Blurred.over(self, divisor: Blurred) -> Blurred {
  value = @value / divisor.value
  radius = (@radius + value.abs() * divisor.radius) / divisor.least_size()
  Blurred { value, radius: radius + rounding(value) }
}

fn Blurred.minus_product(self, a: Blurred, b: Blurred) -> Blurred {
  product = a.value * b.value
  value = @value - product
  radius = @radius + a.value.abs() * b.radius + a.radius * (b.value.abs() + b.radius)
  Blurred { value, radius: radius + rounding(product) + rounding(value) }
}

// Returns the exact volume, rounded once, or none if that overflows. In floats, a sliver's volume
// would lose most of its digits, and no error estimate would show it.
pub fn volume(vertices: [List<F64>]) -> F64? {
  n = vertices.size - 1

  // Every coordinate is a whole multiple of 2^unit.
  var unit = 0
  for vertex in vertices {
    for x in vertex { unit = min(unit, x.frexp().1 - 53) }
  }

  origin = vertices[0].map(x => in_units(x, unit))
  edges = vertices[1..].map(vertex => {
    List.filled_by(n, axis => in_units(vertex[axis], unit).sub(origin[axis]))
  })

  var factorial = Integer.from_int(1)
  for k in 2..=n { factorial = factorial.mul_int(k) }
  absolute_determinant(edges).divide_to_float(factorial.shl(-unit * n))
}

fn in_units(x: F64, unit: Int) -> Integer {
  (fraction, exponent) = x.frexp()
  digits = fraction.ldexp(53).to_int() else panic("a coordinate is finite")
  Integer.from_int(digits).shl(exponent - 53 - unit)
}

// This is Bareiss's elimination, in which every division is exact.
fn absolute_determinant(take rows: List<List<Integer>>) -> Integer {
  var divisor = Integer.from_int(1)
  for k in 0..rows.size {
    pivot = rows[k..].find_where(row => not row[k].is_zero()) else return Integer.from_int(0)
    rows.swap(k, k + pivot)
    for i in k + 1..rows.size {
      for j in k + 1..rows.size {
        minor = rows[i][j].mul(rows[k][k]).sub(rows[i][k].mul(rows[k][j]))
        rows[i][j] = (minor.div_rem_truncated(divisor) else panic("a pivot isn't zero")).quotient
      }
    }

    divisor = rows[k][k]
  }

  divisor.abs()
}
