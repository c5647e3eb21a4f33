// Integrals whose values are known.
import cubature { Estimate, Part, integrate }
import math { pi }
import ./fixtures { absolute, covers, relative, unit_box, unit_simplex }

test "a Gaussian over a box is within its error" {
  n = each(1..=4)
  report = integrate([unit_box(n)], [relative(1e-7)], (p, edit out) => {
    out[0] = (-p.sum(x => x * x)).exp()
  })

  total = report.totals[0]
  expect covers(total, (pi.sqrt() / 2.0 * 1.0.erf()).powi(n))
  expect total.error <= 1e-7 * total.value
}

test "a peak at the corner of a simplex is within its error" {
  n = each(1..=4)
  report = integrate([unit_simplex(n)], [relative(1e-7)], (p, edit out) => {
    out[0] = (1.0 + 3.0 * p.sum()).powi(-n - 1)
  })

  total = report.totals[0]
  expect covers(total, 1.0 / 4.0.powi(n) / [1.0, 1.0, 2.0, 6.0, 24.0][n])
  expect total.error <= 1e-7 * total.value
}

test "the mass and moments of a house are right for each part" {
  parts = [
    Part.box("wall", [(0.0, 2.0), (0.0, 1.0)]),
    Part.simplex("roof", [[0.0, 1.0], [2.0, 1.0], [1.0, 4.0]]),
  ]

  report = integrate(parts, List.filled(3, relative(1e-12)), (p, edit out) => {
    out.copy_from([1.0, p[0], p[1]])
  })

  for output, (wall, roof) in [(2.0, 3.0), (2.0, 3.0), (1.0, 6.0)] {
    expect covers(report.parts[0].totals[output], wall)
    expect covers(report.parts[1].totals[output], roof)
    expect covers(report.totals[output], wall + roof)
  }

  expect report.splits == 0
}

test "each output meets its own tolerance, whatever its scale" {
  tolerances = [relative(1e-3), relative(1e-11), absolute(1e-9)]
  report = integrate([unit_box(2)], tolerances, (p, edit out) => {
    out[0] = 1e30 * p[0].sqrt()
    out[1] = 1e-30 * (5.0 * p[1]).exp()
    out[2] = (2.0 * pi * p[0]).cos()
  })

  [huge, tiny, zero] = report.totals else panic("there are three outputs")
  expect covers(huge, 2e30 / 3.0) and huge.error <= 1e-3 * huge.value
  expect covers(tiny, 1e-30 * 5.0.expm1() / 5.0) and tiny.error <= 1e-11 * tiny.value
  expect covers(zero, 0.0) and zero.error <= 1e-9
}

test "a singularity on the boundary is never sampled" {
  report = integrate([unit_box(2)], [relative(1e-9)], (p, edit out) => { out[0] = p[0].ln() })
  expect covers(report.totals[0], -1.0)
}

test "flat parts are reported, and never sampled" {
  parts = [
    Part.box("wire", [(5.0, 6.0), (5.0, 5.0)]),
    unit_box(2),
    Part.simplex("crease", [[5.0, 0.1], [5.1, 0.2], [5.2, 0.3]]),
  ]

  report = integrate(parts, [relative(1e-9)], (p, edit out) => {
    expect p[0] < 1.0
    out[0] = p[0].exp()
  })

  expect report.flat_labels() == ["wire", "crease"]
  expect report.parts.map(part => part.cell_count) == [0, report.splits + 1, 0]
  expect report.totals == report.parts[1].totals
}

test "a domain with no volume integrates to exactly 0" {
  parts = List.filled(each(0, 1), Part.box("dot", [(1.0, 1.0)]))
  report = integrate(parts, [relative(0.0)], (_, edit _) => {}, 0)
  expect report.totals == [Estimate { value: 0.0, error: 0.0 }] and report.evaluations == 0
}

test "a strong singularity at the end of a segment is followed as far as floats go" {
  part = each(unit_box(1), unit_simplex(1))
  report = integrate([part], [relative(1e-10)], (p, edit out) => { out[0] = p[0].pow(-0.95) })
  expect covers(report.totals[0], 20.0)
}

test "a triangle far from the origin loses no more digits than its coordinates do" {
  far = Part.simplex("far", [[1e6, 1e6], [1e6 + 1.0, 1e6], [1e6, 1e6 + 1.0]])
  report = integrate([far], [absolute(3e-10)], (p, edit out) => { out[0] = p[0] - 1e6 }, 10_000)
  expect covers(report.totals[0], 1.0 / 6.0)
}

test "a needle isn't dropped as flat, whichever vertex is first and whatever the units" {
  (vertices, area) = each(
    ([[0.0, 0.0], [1.0, 0.0], [1e16, 1e16]], 5e15),
    ([[1e16, 1e16], [0.0, 0.0], [1.0, 0.0]], 5e15),
    ([[0.0, 0.0], [1e300, 0.0], [0.0, 1e-310]], 5e-11),
  )

  needle = Part.simplex("needle", vertices.map(vertex => copy vertex[..]))
  report = integrate([needle], [relative(1e-9)], (_, edit out) => out.fill(1.0))
  expect report.totals[0].value.is_near(area, 1e-9 * area) and report.flat_labels().is_empty()
}
