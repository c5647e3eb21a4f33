// A thin ridge that's been found is followed along its whole length.
import cubature { Part, integrate }
import math { pi }
import ./fixtures { absolute, cube, phi, relative }

test "the joint density of a quantity and a precise measurement of it is counted whole" {
  set_time_limit(120s)
  report = integrate([cube(2, 8.0)], [absolute(1e-2)], (p, edit out) => {
    out[0] = phi(p[0]) * phi((p[1] - 0.67 * p[0]) / 0.003) / 0.003
  })

  expect report.totals[0].value.is_near(1.0, 1e-2)
}

fn ridge_on_floor(point: [F64]) -> F64 { 1.0 + phi((point[1] - 0.6 * point[0]) / 0.0003) / 0.0003 }

test "a tilted ridge on a floor is counted whole" {
  set_time_limit(120s)
  report =
    integrate([cube(2, 1.0)], [relative(1e-3)], (p, edit out) => { out[0] = ridge_on_floor(p) })
  expect report.totals[0].value.is_near(6.0, 6e-3)
}

test "a run that's following a ridge can be stopped and resumed" {
  set_time_limit(120s)
  fixtures.expect_resumable(cube(2, 1.0), 1e-3, ridge_on_floor)
}

test "two ridges along the axes of a very wide square are counted whole" {
  set_time_limit(120s)
  report = integrate([cube(2, 1e12)], [relative(1e-4)], (p, edit out) => {
    out[0] = p.sum(x => (-x * x).exp())
  })

  expect (report.totals[0].value / (4e12 * pi.sqrt())).is_near(1.0, 1e-4)
}

test "a ridge that's 30 times the tolerance is counted whole, at several slopes" {
  set_time_limit(120s)
  slope = each(-0.81, -0.47, 0.13, 0.29, 0.71)
  report = integrate([cube(2, 1.0)], [relative(1e-2)], (p, edit out) => {
    out[0] = 1.0 + phi((p[1] - slope * p[0]) / 0.001) / 0.001
  })

  expect report.totals[0].value.is_near(6.0, 6e-2)
}

test "a ridge is followed in a later part and a later output" {
  set_time_limit(120s)
  parts = [Part.box("aside", [(5.0, 6.0), (0.0, 1.0)]), cube(2, 1.0)]
  report = integrate(parts, List.filled(2, relative(1e-2)), (p, edit out) => {
    out.copy_from([1.0, 1.0 + phi((p[1] - 0.29 * p[0]) / 0.001) / 0.001])
  })

  expect report.totals[0].value.is_near(5.0, 5e-2) and report.totals[1].value.is_near(7.0, 7e-2)
}
