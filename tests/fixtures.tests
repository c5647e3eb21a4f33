// Domains, functions, tolerances and checks that several tests use.
import cubature {
  Estimate, Integration, LabelTolerances, Part, Problem, Shape, Tolerance, integrate,
}
import math { tau }

pub const infinity = F64.infinity()
pub const whole_line = (-infinity, infinity)
pub const half_line = (0.0, infinity)

// This is the standard normal density.
pub fn phi(x: F64) -> F64 { (-x * x / 2.0).exp() / tau.sqrt() }

// This is the same in any number of dimensions.
pub fn normal(point: [F64]) -> F64 {
  var density = 1.0
  for x in point { density *= phi(x) }
  density
}

pub fn normal_at(center: [F64], point: [F64]) -> F64 {
  var squares = 0.0
  for axis, x in center { squares += (point[axis] - x).powi(2) }
  (-squares / 2.0).exp() / tau.sqrt().powi(center.size)
}

// This is 0 wherever two coordinates are equal.
pub fn discriminant(point: [F64]) -> F64 {
  var total = 1.0
  for at, a in point {
    for b in point[..at] { total *= (a - b) * (a - b) }
  }

  total
}

// A test's function fails with this to stop a run.
pub data Canceled {}

pub fn unit_box(n: Int) -> Part { Part.box("box", List.filled(n, (0.0, 1.0))) }

pub fn cube(n: Int, reach: F64) -> Part { Part.box("cube", List.filled(n, (-reach, reach))) }

// Returns the origin, and the point at the end of each axis's leg.
pub fn corner_vertices(legs: [F64]) -> List<List<F64>> {
  List.filled_by(legs.size + 1, vertex => {
    List.filled_by(legs.size, axis => if axis + 1 == vertex { legs[axis] } else { 0.0 })
  })
}

pub fn unit_vertices(n: Int) -> List<List<F64>> { corner_vertices(List.filled(n, 1.0)) }

pub fn corner(n: Int, leg: F64) -> Part {
  Part.simplex("simplex", corner_vertices(List.filled(n, leg)))
}

pub fn unit_simplex(n: Int) -> Part { corner(n, 1.0) }

pub fn relative(tolerance: F64) -> Tolerance { Tolerance { relative: tolerance } }
pub fn absolute(tolerance: F64) -> Tolerance { Tolerance { absolute: tolerance } }

pub fn own(take label: Text, take tolerances: List<Tolerance>) -> LabelTolerances {
  LabelTolerances { label, tolerances }
}

// Returns whether the true value is within the estimate's error.
pub fn covers(estimate: Estimate, exact: F64) -> Bool {
  estimate.value.is_near(exact, estimate.error)
}

pub fn first_samples(part: Part) -> List<List<F64>> {
  var points = List<List<F64>>()
  _ = integrate([part], [absolute(infinity)], (point, edit out) => {
    points.push(copy point)
    out[0] = 0.0
  })

  points
}

// A run goes to 1e-2, is stopped by a budget on its way to a relative tolerance, and then goes on.
// It has to end with the same cells as the direct one.
pub fn expect_resumable(part: Part, tolerance: F64, f: fn([F64]) -> F64) {
  var direct = Integration.new([part], 1)
  var resumed = copy direct
  _ = direct.refine([relative(tolerance)], (p, edit out) => { out[0] = f(p) })

  _ = resumed.refine([relative(1e-2)], (p, edit out) => { out[0] = f(p) })
  expect resumed.refine([relative(tolerance)], (p, edit out) => {
    out[0] = f(p)
  }, 2000) fails Problem.out_of_evaluations(2000)

  _ = resumed.refine([relative(tolerance)], (p, edit out) => { out[0] = f(p) })
  expect resumed.cells() == direct.cells()
}

// Returns whether a point is in a shape or on its boundary, give or take a billionth of its size.
pub fn touches(shape: Shape, point: [F64]) -> Bool {
  weights = match shape {
    :box(sides) => List.filled_by(sides.size, axis => {
      (point[axis] - sides[axis].low) / (sides[axis].high - sides[axis].low)
    })
    :simplex(vertices) => weights_of(vertices, point)
  }

  weights.all(weight => -1e-9 <= weight <= 1.0 + 1e-9)
}

// Solves for the weight of each vertex in a point.
fn weights_of(vertices: [List<F64>], point: [F64]) -> List<F64> {
  n = point.size
  var rows = List.filled_by(n, axis => {
    vertices[1..].map(vertex => vertex[axis] - vertices[0][axis])
      + [point[axis] - vertices[0][axis]]
  })

  for k in 0..n {
    rows.swap(k, k + (rows[k..].find_max_by(row => row[k].abs()) else panic("row k is there")))
    pivot = rows[k].map(x => x / rows[k][k])
    for edit row in rows {
      factor = row[k]
      for at, edit x in row { x -= factor * pivot[at] }
    }

    rows[k] = pivot
  }

  weights = rows.map(row => row[n])
  weights + [1.0 - weights.sum()]
}
