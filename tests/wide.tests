// A peak that's been found is counted whole however wide its part is, or the run fails.
import cubature { Guide, Part, integrate }
import ./fixtures { phi, relative, whole_line }

fn normal(point: [F64]) -> F64 {
  var density = 1.0
  for x in point { density *= phi(x) }
  density
}

fn cube(n: Int, reach: F64) -> Part { Part.box("cube", List.filled(n, (-reach, reach))) }

fn expect_whole(part: Part, tolerance: F64) {
  report = integrate([part], [relative(tolerance)], (p, edit out) => { out[0] = normal(p) })
  expect report.totals[0].value.is_near(1.0, tolerance)
}

test "a normal at the center of a very wide square, or of a plane with a very large scale" {
  set_time_limit(120s)
  plane = Part.box("plane", List.filled(2, whole_line), List.filled(2, Guide { scale: 1e20 }))
  expect_whole(each(cube(2, 1e20), cube(2, 1e100), plane), 1e-6)
}

test "a normal at the center of a very wide box in three or four dimensions" {
  set_time_limit(120s)
  (n, tolerance) = each((3, 1e-4), (4, 1e-2))
  expect_whole(cube(n, 1e20), tolerance)
}

test "a run in a very wide square can be stopped and resumed" {
  fixtures.expect_resumable(cube(2, 1e20), 1e-6, normal)
}
