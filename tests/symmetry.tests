// Functions that a cell's symmetric samples would take for simpler ones.
import cubature { Integration, Part, Problem, integrate }
import math { pi }
import ./fixtures { absolute, cube, discriminant, relative, unit_box, unit_simplex }

fn eigenvalue_density(point: [F64]) -> F64 {
  discriminant(point) * (-point.sum(x => x * x) / 2.0).exp() / (1152.0 * pi * pi)
}

test "the joint density of four eigenvalues isn't taken for 0" {
  set_time_limit(120s)
  (tolerance, floor) = each((relative(1e-2), 0.0), (absolute(1e-2), 1.0))
  report = integrate([cube(4, 8.0)], [tolerance], (p, edit out) => {
    out[0] = floor + eigenvalue_density(p)
  })

  expect report.totals[0].value.is_near(1.0 + floor * 16.0.powi(4), 1e-2)
}

test "a polynomial that's 0 wherever two coordinates are equal isn't taken for 0" {
  set_time_limit(120s)
  (part, tolerance, exact) =
    each((unit_box(4), 1e-3, 1.0 / 252_000.0), (unit_simplex(4), 1e-2, 1.0 / 6_054_048_000.0))

  report = integrate([part], [relative(tolerance)], (p, edit out) => { out[0] = discriminant(p) })
  expect report.totals[0].value.is_near(exact, tolerance * exact)
}

fn constant_and_petals(point: [F64], edit out: [F64]) {
  (x, y) = (point[0], point[1])
  out.copy_from([1.0, 1.0 + (x * y * (x * x - y * y)).powi(2)])
}

test "a second output that's level on the mirror planes is right, even if the run is stopped" {
  fine = [relative(1e-6), relative(1e-6)]
  var direct = Integration.new([cube(2, 1.0)], 2)
  var resumed = copy direct
  totals = direct.refine(fine, constant_and_petals).totals
  expect totals[0].value.is_near(4.0, 4e-6) and totals[1].value.is_near(4.0 + 32.0 / 525.0, 4e-6)

  _ = resumed.refine([relative(1e-2), relative(1e-2)], constant_and_petals)
  expect resumed.refine(fine, constant_and_petals, 2000) fails Problem.out_of_evaluations(2000)
  _ = resumed.refine(fine, constant_and_petals)
  expect resumed.cells() == direct.cells()
}

test "an integral that's hidden between the mirror planes and underflows is no success" {
  tiny = Part.box("tiny", List.filled(4, (0.0, 1e-20)))
  expect integrate([tiny], [relative(0.1)], (p, edit out) => {
    out[0] = 1e-20 * discriminant(p)
  }) fails Problem.precision_limit(0)
}

test "an odd function over a centered square comes to 0" {
  report = integrate([cube(2, 1.0)], [absolute(1e-8)], (p, edit out) => {
    out[0] = (3.0 * p[0]).sin() * p[1].exp()
  })

  expect report.totals[0].value.is_near(0.0, 1e-8)
}
