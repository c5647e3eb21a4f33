// A step up in one place doesn't cancel an equal step down in another.
import cubature { integrate }
import ./fixtures { relative, unit_box }

fn corners(point: [F64]) -> F64 {
  if point.all(x => x > 0.55) { 2.0 } else if point.all(x => x < 0.2) { 0.0 } else { 1.0 }
}

test "equal steps in opposite corners, alone or after a constant" {
  set_time_limit(120s)
  (n, tolerance, exact) = each((2, 1e-2, 1.1625), (2, 1e-8, 1.1625), (3, 1e-4, 1.083125))
  output = each(0, 1)
  report = integrate([unit_box(n)], List.filled(output + 1, relative(tolerance)), (p, edit out) => {
    out.fill(1.0)
    out[output] = corners(p)
  })

  expect report.totals[output].value.is_near(exact, tolerance * exact)
}

test "a slanted staircase" {
  report = integrate([unit_box(2)], [relative(1e-3)], (p, edit out) => {
    out[0] = F64(Int(p.sum() > 0.3) + Int(p.sum() > 1.9))
  })

  expect report.totals[0].value.is_near(0.96, 0.96e-3)
}

fn rise(t: F64) -> F64 { 1.0 / (1.0 + (-200.0 * t).exp()) }

test "smooth steps in opposite corners" {
  report = integrate([unit_box(2)], [relative(1e-6)], (p, edit out) => {
    out[0] = 1.0 + rise(p[0] - 0.6) * rise(p[1] - 0.6) - rise(0.25 - p[0]) * rise(0.25 - p[1])
  })

  expect report.totals[0].value.is_near(1.0975, 1.0975e-6)
}

test "a run that's following opposite corners can be stopped and resumed" {
  fixtures.expect_resumable(unit_box(2), 1e-8, corners)
}
