// Boxes with infinite sides.
import cubature { Estimate, Flaw, Guide, Integration, Part, Problem, Tolerance, integrate }
import math { pi }
import ./fixtures { absolute, half_line, infinity, normal, phi, relative, whole_line }

fn expect_integral(sides: [(F64, F64)], tolerance: Tolerance, exact: F64, f: fn([F64]) -> F64) {
  report = integrate([Part.box("box", sides)], [tolerance], (p, edit out) => { out[0] = f(p) })
  expect report.totals[0].value.is_near(exact, max(tolerance.absolute, tolerance.relative * exact))
}

test "normal probabilities over half lines meet their tolerances" {
  below = (-infinity, 1.0)
  expect_integral([below, below], relative(1e-8), 0.707860981737, normal)
  expect_integral([below, (-infinity, 1e6)], absolute(1e-8), 0.841344746069, normal)
  expect_integral([(10.0, infinity)], relative(1e-8), 7.61985302416e-24, p => phi(p[0]))
}

test "a probability in four dimensions takes under half a million calls" {
  part = Part.box("below", List.filled(4, (-infinity, 1.0)))
  report = integrate([part], [relative(1e-4)], (p, edit out) => { out[0] = normal(p) }, 500_000)

  expect report.totals[0].value.is_near(0.50106717, 5e-5)
}

test "an orthant of correlated normals has its known probability" {
  expect_integral(List.filled(3, half_line), relative(1e-6), 0.25, p => {
    (x, y, z) = (p[0], p[1], p[2])
    form = 3.0 * (x * x + y * y + z * z) - 2.0 * (x * y + x * z + y * z)
    (-form / 4.0).exp() / (4.0 * pi.powi(3)).sqrt()
  })
}

test "a moment isn't sampled so far out that its formula is NaN" {
  expect_integral([half_line], relative(1e-10), 24.0, p => p[0].powi(4) * (-p[0]).exp())
  expect_integral([half_line], relative(1e-10), 31.0.gamma(), p => p[0].powi(30) * (-p[0]).exp())
}

test "slow tails meet a tight tolerance, in either direction" {
  for side in [(1.0, infinity), (-infinity, -1.0)] {
    expect_integral([side], relative(1e-9), 2.0, p => p[0].abs().pow(-1.5))
  }

  expect_integral([whole_line], relative(1e-9), 5.24411510858, p => (1.0 + p[0] * p[0]).pow(-0.75))
  expect_integral([whole_line, whole_line], relative(1e-6), 1.0, p => {
    (1.0 + p[0] * p[0] + p[1] * p[1]).pow(-1.5) / (2.0 * pi)
  })
}

test "a singularity at the finite end is followed as in a finite box" {
  expect_integral([half_line], relative(1e-10), pi.sqrt(), p => (-p[0]).exp() / p[0].sqrt())
}

fn quadrant() -> List<Part> {
  [
    Part.simplex("near", [[0.0, 0.0], [1.0, 0.0], [0.0, 1.0]]),
    Part.simplex("far", [[1.0, 0.0], [0.0, 1.0], [1.0, 1.0]]),
    Part.box("far", [(1.0, infinity), half_line]),
    Part.box("far", [(0.0, 1.0), (1.0, infinity)]),
    Part.box("edge", [half_line, (2.0, 2.0)]),
  ]
}

fn decay(point: [F64], edit out: [F64]) { out[0] = (-point[0] - point[1]).exp() }

test "infinite boxes mix with simplices and flat parts, and can be resumed" {
  var direct = Integration.new(quadrant(), 1), resumed = Integration.new(quadrant(), 1)
  report = direct.refine([relative(1e-9)], decay)
  expect report.totals[0].value.is_near(1.0, 1e-9)
  for (label, exact) in [("near", 1.0 - 2.0 / 1.0.exp()), ("far", 2.0 / 1.0.exp())] {
    expect report.labeled(label) is some(totals) and totals[0].value.is_near(exact, 1e-9)
  }

  expect report.flat_labels() == ["edge"]
  expect report.parts[4].totals == [Estimate { value: 0.0, error: 0.0 }]
  for part in [2, 3] {
    expect direct.cells().any(cell => cell.part == part and cell.volume == infinity)
  }

  _ = resumed.refine([relative(1e-2)], decay)
  expect resumed.refine([relative(1e-9)], decay, 5000) fails Problem.out_of_evaluations(5000)
  expect resumed.refine([relative(1e-9)], decay) == report and resumed.cells() == direct.cells()
}

test "a side whose ends are equal makes a box flat, even at infinity" {
  side = each((infinity, infinity), (-infinity, -infinity), (2.0, 2.0))
  part = each(Part.box("edge", [side]), Part.box("edge", [whole_line, side]))
  report = integrate([part], [relative(0.0)], decay)
  expect report.flat_labels() == ["edge"] and report.evaluations == 0
  expect report.totals == [Estimate { value: 0.0, error: 0.0 }]
}

fn flaw_of(part: Part) -> Flaw? {
  _ = Integration.new([part], 1) catch bad { return bad.flaw }
  none
}

test "a reversed side, a NaN and an infinite vertex are refused" {
  expect flaw_of(Part.box("bad", [(infinity, 0.0)])) == :reversed
  expect flaw_of(Part.box("bad", [(F64.nan(), infinity)])) == :not_finite
  expect flaw_of(Part.simplex("bad", [[0.0], [infinity]])) == :not_finite
}

test "a side that leaves no floats to sample is refused" {
  expect flaw_of(Part.box("bad", [(F64.max_value(), infinity)])) == :size_out_of_range
  expect flaw_of(Part.box("far", [(1e308, infinity)])) is none
}

test "a bad center or scale is refused, on any side" {
  sides = [whole_line, each(half_line, (0.0, 1.0), (1.0, 1.0))]
  for center in [infinity, -infinity, F64.nan()] {
    expect flaw_of(Part.box("bad", sides, [Guide {}, Guide { center }])) == :bad_center
  }

  for scale in [0.0, -1.0, infinity, F64.nan()] {
    expect flaw_of(Part.box("bad", sides, [Guide {}, Guide { scale }])) == :bad_scale
  }

  for count in [1, 3] {
    expect flaw_of(Part.box("bad", sides, List.filled(count, Guide {}))) == :wrong_guide_count
  }
}

test "a simplex can't have guides" {
  expect flaw_of(Part { ..Part.simplex("bad", [[0.0], [1.0]]), guides: [Guide {}] })
    == :wrong_guide_count
}

test "a refusal says what's wrong with the guides" {
  expect "{Flaw.bad_center}" == "a center isn't finite"
  expect "{Flaw.bad_scale}" == "a scale isn't finite and above 0"
  expect "{Flaw.wrong_guide_count}"
    == "centers and scales have to be given for every axis of a box, or for none"
}

test "guides find a function that's far away on one axis and narrow on the other" {
  along_x = each(Guide { center: 50_000.0, scale: 20.0 }, Guide { center: 49_950.0, scale: 50.0 })
  part = Part.box("quadrant", [half_line, half_line], [along_x, Guide { scale: 1e-9 }])
  report = integrate([part], List.filled(3, relative(1e-6)), (p, edit out) => {
    g = phi((p[0] - 50_000.0) / 20.0) / 20.0 * 1e9 * (-1e9 * p[1]).exp()
    out.copy_from([g, p[0] * g, p[1] * g])
  })

  for output, exact in [1.0, 50_000.0, 1e-9] {
    expect report.totals[output].value.is_near(exact, 1e-6 * exact)
  }
}

test "each part goes by its own guides" {
  parts = [
    Part.box("left", [(-infinity, 0.0)]),
    Part.box("right", [(100.0, infinity)], [Guide { center: 50_000.0, scale: 20.0 }]),
  ]

  report = integrate(parts, [relative(1e-8)], (p, edit out) => {
    out[0] = phi(p[0]) + phi((p[0] - 50_000.0) / 20.0) / 20.0
  })

  expect report.totals[0].value.is_near(1.5, 1.5e-8)
  for (label, exact) in [("left", 0.5), ("right", 1.0)] {
    expect report.labeled(label) is some(totals) and totals[0].value.is_near(exact, 1.5e-8)
  }
}

test "on a finite side, a guide changes nothing" {
  guide = Guide { center: 0.3, scale: 0.01 }
  (second, its_guide, damping) = each(((0.0, 1.0), guide, 0.0), (half_line, Guide {}, 2.0))
  choices: List<List<Guide>> = [[], [guide, its_guide]]
  endings = choices.map(guides => {
    var run = Integration.new([Part.box("box", [(0.0, 1.0), second], guides)], 1)
    var points = List<F64>()
    report = run.refine([relative(1e-10)], (p, edit out) => {
      points.extend(p)
      out[0] = (p[0] * p[1] - damping * p[1]).exp()
    })

    (report, run.cells(), points)
  })

  expect endings[0] == endings[1]
}

test "a narrow peak three scales off center is found, even with an absolute tolerance" {
  means = each([3.0, -3.0, 3.0], [-3.0, 0.0, 1.3])
  expect_integral(List.filled(3, whole_line), absolute(1e-4), 1.0, p => {
    64.0 * phi(4.0 * (p[0] - means[0])) * phi(4.0 * (p[1] - means[1]))
      * phi(4.0 * (p[2] - means[2]))
  })
}
