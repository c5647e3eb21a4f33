// A peak in a wide part is counted in full.
import cubature { Integration, Part, Problem, integrate }
import math { pi }
import random
import ./fixtures { absolute, corner, covers, cube, normal_at, relative, unit_box }

fn mass_of(part: Part, center: [F64], tolerance: cubature.Tolerance) -> F64 {
  integrate([part], [tolerance], (p, edit out) => { out[0] = normal_at(center, p) }).totals[0].value
}

test "a peak in a wide square is counted in full" {
  expect mass_of(cube(2, 30.0), [5.0, 1.0], relative(1e-4)).is_near(1.0, 1e-4)
}

test "a peak in a wide triangle is counted in full" {
  expect mass_of(corner(2, 90.0), [29.0, 29.0], relative(1e-6)).is_near(1.0, 1e-6)
}

test "a peak in a wide cube is counted in full" {
  set_time_limit(120s)
  expect mass_of(cube(3, 50.0), [34.0, 26.0, 9.0], relative(1e-6)).is_near(1.0, 1e-6)
}

test "a peak in a wide tetrahedron is counted in full" {
  set_time_limit(120s)
  expect mass_of(corner(3, 90.0), [20.0, 12.0, 12.0], relative(1e-4)).is_near(1.0, 1e-4)
}

test "a peak that only the first sample sees is counted in full" {
  (tolerance, allowed) = each((relative(1e-4), 1e-4), (absolute(1e-8), 1e-8))
  expect mass_of(cube(2, 10_000.0), [0.0, 0.0], tolerance).is_near(1.0, allowed)
}

fn constant_and_peak(point: [F64], edit out: [F64]) {
  out.copy_from([10_000.0, normal_at([9.0, -40.0], point)])
}

test "a peak in the second output is counted in full, whether or not the run is stopped" {
  fine = [relative(1e-6), relative(1e-6)]
  var direct = Integration.new([cube(2, 50.0)], 2)
  var resumed = copy direct
  totals = direct.refine(fine, constant_and_peak).totals
  expect totals[0].value.is_near(1e8, 100.0) and totals[1].value.is_near(1.0, 1e-6)

  _ = resumed.refine([relative(1e-2), relative(1e-2)], constant_and_peak)
  expect resumed.refine(fine, constant_and_peak, 2000) fails Problem.out_of_evaluations(2000)
  _ = resumed.refine(fine, constant_and_peak)
  expect resumed.cells() == direct.cells()
}

test "peaks in later parts and later outputs are counted in full" {
  set_time_limit(120s)
  parts = [
    Part.box("seam", [(0.0, 0.0), (0.0, 1.0)]),
    cube(2, 30.0),
    Part.simplex("triangle", [[100.0, 0.0], [190.0, 0.0], [100.0, 90.0]]),
    Part.box("strip", [(1000.0, 21_000.0), (-500.0, 500.0)]),
  ]

  centers = [[5.0, 1.0], [129.0, 29.0], [11_000.0, 0.0]]
  report = integrate(parts, List.filled(4, relative(1e-5)), (p, edit out) => {
    out[0] = 1.0
    for at, center in centers { out[at + 1] = normal_at(center, p) }
  })

  for at in 1..=3 { expect report.parts[at].totals[at].value.is_near(1.0, 1e-5) }
}

test "a peak on a level floor is counted in full" {
  report = integrate([cube(2, 30.0)], [relative(1e-6)], (p, edit out) => {
    out[0] = 0.001 + normal_at([5.0, 1.0], p)
  })

  expect report.totals[0].value.is_near(4.6, 4.6e-6)
}

test "a peak at the first sample is followed into every cell that meets there" {
  set_time_limit(120s)
  (part, center) = each((cube(3, 1000.0), 0.0), (cube(4, 1000.0), 0.0), (corner(3, 4000.0), 1000.0))
  mass = mass_of(part, List.filled(part.shape.dimension(), center), absolute(1e-2))
  expect mass.is_near(1.0, 1e-2)
}

test "a peak is followed at any scale of values" {
  scale = each(1e-280, -1e290, 1e299)
  report = integrate([cube(2, 10_000.0)], [relative(1e-4)], (p, edit out) => {
    out[0] = scale * (1e-8 + normal_at([0.0, 0.0], p))
  })

  expect (report.totals[0].value / scale).is_near(5.0, 5e-4)
}

test "a peak that's narrower than floats can follow is no success" {
  expect integrate([unit_box(1)], [relative(1e-4)], (p, edit out) => {
    out[0] = 1.0 + 1e15 * normal_at([0.0], [(p[0] - 0.5) * 1e15])
  }) fails Problem.precision_limit(0)
}

// The generated test in bench/bells.tests found this one.
test "a low peak on a steep polynomial in a segment is counted in full" {
  report = integrate([corner(1, 420.0)], [absolute(1e-5)], (p, edit out) => {
    out[0] = 40.0 / 420.0 * (p[0] / 420.0).powi(7) + 0.01 * normal_at([378.4], p)
  })

  expect report.totals[0].value.is_near(5.01, 1e-5)
}

// README.md recommends this for a peak that could be anywhere.
test "parts that are 10 wide find a peak wherever it is" {
  var rng = random.new(each(0..20))
  center = List.filled_by(2, _ => 8.0 + 44.0 * rng.float())
  parts = List.filled_by(36, at => {
    (x, y) = (10.0 * F64(at % 6), 10.0 * F64(at / 6))
    Part.box("tile", [(x, x + 10.0), (y, y + 10.0)])
  })

  report = integrate(parts, [absolute(1e-4)], (p, edit out) => { out[0] = normal_at(center, p) })
  expect report.totals[0].value.is_near(1.0, 1e-4)
}

test "a peak isn't overcounted when a simplex's two rules happen to agree on it" {
  center = [79.79227709671302, 18.453417027442335]
  expect mass_of(corner(2, 115.1916903533935), center, relative(1e-2)).is_near(1.0, 1e-2)
}

test "a peak is followed out of slivers that are nearly as long as their neighbor" {
  center = [57.331604860148346, 12.029082752881989]
  expect mass_of(corner(2, 120.86383816511096), center, relative(1e-5)).is_near(1.0, 1e-5)
}

// This is the triweight kernel, which is a polynomial until it reaches 0.
test "a peak that ends just inside a simplex's cell is counted in full" {
  report = integrate([corner(1, 9.75)], [relative(1e-8)], (p, edit out) => {
    out[0] = 35.0 / 128.0 * max(1.0 - ((p[0] - 4.875) / 4.0).powi(2), 0.0).powi(3)
  })

  expect report.totals[0].value.is_near(1.0, 1e-8)
}

test "a narrow peak isn't lost when the cuts go through it" {
  report = integrate([unit_box(2)], [relative(1e-6)], (p, edit out) => {
    out[0] = (-1e5 * p.sum(x => (x - 0.5) * (x - 0.5))).exp()
  })

  expect covers(report.totals[0], pi / 1e5)
}
