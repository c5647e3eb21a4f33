// Functions that a cell's symmetric samples would take for simpler ones.
import cubature { Integration, Part, Problem, integrate }
import math { pi }
import random
import ./fixtures { absolute, cube, discriminant, relative, unit_box, unit_simplex }

fn product(factors: [F64]) -> F64 {
  var total = 1.0
  for factor in factors { total *= factor }
  total
}

fn eigenvalue_density(point: [F64]) -> F64 {
  discriminant(point) * (-point.sum(x => x * x) / 2.0).exp() / (1152.0 * pi * pi)
}

test "the joint density of four eigenvalues" {
  set_time_limit(120s)
  (tolerance, floor) = each((relative(1e-2), 0.0), (absolute(1e-2), 1.0))
  report = integrate([cube(4, 8.0)], [tolerance], (p, edit out) => {
    out[0] = floor + eigenvalue_density(p)
  })

  expect report.totals[0].value.is_near(1.0 + floor * 16.0.powi(4), 1e-2)
}

test "a polynomial that's 0 wherever two coordinates are equal" {
  set_time_limit(120s)
  (part, tolerance, exact) =
    each((unit_box(4), 1e-3, 1.0 / 252_000.0), (unit_simplex(4), 1e-2, 1.0 / 6_054_048_000.0))

  report = integrate([part], [relative(tolerance)], (p, edit out) => { out[0] = discriminant(p) })
  expect report.totals[0].value.is_near(exact, tolerance * exact)
}

fn constant_and_petals(point: [F64], edit out: [F64]) {
  (x, y) = (point[0], point[1])
  out.copy_from([1.0, 1.0 + (x * y * (x * x - y * y)).powi(2)])
}

test "a second output that's level on the mirror planes, whether or not the run is stopped" {
  fine = [relative(1e-6), relative(1e-6)]
  var direct = Integration.new([cube(2, 1.0)], 2)
  var resumed = copy direct
  totals = direct.refine(fine, constant_and_petals).totals
  expect totals[0].value.is_near(4.0, 4e-6) and totals[1].value.is_near(4.0 + 32.0 / 525.0, 4e-6)

  _ = resumed.refine([relative(1e-2), relative(1e-2)], constant_and_petals)
  expect resumed.refine(fine, constant_and_petals, 2000) fails Problem.out_of_evaluations(2000)
  _ = resumed.refine(fine, constant_and_petals)
  expect resumed.cells() == direct.cells()
}

test "a cubic needs no split" {
  (part, exact) = each((unit_box(3), 1.0 / 8.0), (unit_simplex(3), 1.0 / 720.0))
  report = integrate([part], [relative(1e-10)], (p, edit out) => { out[0] = p[0] * p[1] * p[2] })
  expect report.totals[0].value.is_near(exact, 1e-10 * exact) and report.splits == 0
}

test "no polynomial up to degree 3 needs a split, or up to degree 5 in a box" (seed: u32) {
  var rng = random.new(seed)
  (n, is_box) = (rng.between(1, 6), rng.chance(0.5))
  terms = List.filled_by(rng.between(1, 4), _ => {
    List.filled_by(rng.between(0, if is_box { 5 } else { 3 }), _ => rng.below(n))
  })

  part = if is_box { cube(n, 1.0) } else { unit_simplex(n) }
  report = integrate([part], [absolute(1e-11)], (p, edit out) => {
    out[0] = terms.sum(axes => product(axes.map(axis => p[axis])))
  })

  expect report.splits == 0
}

// Rounding moves the samples by far more than the tolerance, but symmetric ones alike.
test "a slope needs no split in a box that's far from the origin" {
  (n, start) = (each(1..=4), each(1e6, 1.7e9))
  part = Part.box("minute", List.filled(n, (start, start + 60.0)))
  report = integrate([part], [relative(1e-13)], (p, edit out) => { out[0] = p[n - 1] - start })
  expect report.totals[0].value == 30.0 * 60.0.powi(n) and report.splits == 0
}

// Its degree is high, but each term beyond the constant is odd about the center on some axis.
test "a product of many coordinates needs no split" {
  n = each(6..=10)
  report = integrate([unit_box(n)], [relative(1e-10)], (p, edit out) => { out[0] = product(p) })
  expect report.totals[0].value.is_near(0.5.powi(n), 1e-10 * 0.5.powi(n)) and report.splits == 0
}

test "an integral that's hidden between the mirror planes and underflows is no success" {
  tiny = Part.box("tiny", List.filled(4, (0.0, 1e-20)))
  expect integrate([tiny], [relative(0.1)], (p, edit out) => {
    out[0] = 1e-20 * discriminant(p)
  }) fails Problem.precision_limit(0)
}

test "an odd function over a centered square comes to 0" {
  report = integrate([cube(2, 1.0)], [absolute(1e-8)], (p, edit out) => {
    out[0] = (3.0 * p[0]).sin() * p[1].exp()
  })

  expect report.totals[0].value.is_near(0.0, 1e-8)
}

test "a slab whose density rises by 1 with each layer" {
  slab = Part.box("slab", [(0.0, 2.0), (0.0, 3.0), (0.0, 6.5)])
  report = integrate([slab], [relative(1e-6)], (p, edit out) => { out[0] = 1.0 + p[2].floor() })
  expect report.totals[0].value.is_near(147.0, 147e-6) and report.evaluations <= 20_000
}

test "equal steps on a line" {
  (part, k, tolerance, exact) =
    each((unit_simplex(1), 2.9, 1e-3, 28.0 / 29.0), (unit_box(1), 4.8, 1e-8, 23.0 / 12.0))

  report =
    integrate([part], [relative(tolerance)], (p, edit out) => { out[0] = (k * p[0]).floor() })
  expect report.totals[0].value.is_near(exact, tolerance * exact)
}
