import ../tests/fixtures { unit_box, unit_simplex }
import ./monomials

// Returns the fitter for a shape, and the values that a cell of that shape would have sampled.
fn sampled(shape: Shape, f: fn([F64]) -> List<F64>) -> (Fitter, List<F64>) {
  var values = List<F64>()
  _ = readings.sample(shape, 0, (point, edit _) => values.append(f(point)))
  (Fitter.new(shape), values)
}

fn expected_at(fitter: Fitter, trend: Trend, place: [F64]) -> F64 {
  var powers = fitter.blank()
  fitter.expand(place, edit powers)
  trend.at(powers)
}

test "the fitter's places are those of the rule's samples" {
  shape = each(places.uneven_box, places.uneven_triangle)
  (fitter, points) = sampled(shape, point => copy point)
  expect points.size == 2 * fitter.sample_count
  for sample in 0..fitter.sample_count {
    for axis, x in places.point_at(shape, fitter.place_of(sample)) {
      expect x.is_near(points[2 * sample + axis], 1e-13)
    }
  }
}

test "a polynomial of the fit's degree is forecast at every face, with no scatter" {
  n = each(1, 2, 3, 4, 5, 8)
  shape = places.standard(each(unit_box(n), unit_simplex(n)).shape)
  degree = degree_for(shape is :box(_), n)
  all = monomials.all_up_to(n, degree)
  (fitter, values) = sampled(shape, point => all.map(powers => monomials.value(powers, point)))
  expect fitter.blank().size == all.size

  // The normal equations lose more digits at a higher degree.
  rounding = if degree == 7 { 1e-10 } else { 1e-12 }
  for output, powers in all {
    trend = fitter.fit(values, output)
    expect trend.scatter < rounding
    for place in places.face_places(shape) {
      expect expected_at(fitter, trend, place).is_near(monomials.value(powers, place), rounding)
    }
  }
}

test "a smooth function strays from its trend by about the scatter, whatever its offset" {
  shape = each(places.uneven_box, places.uneven_triangle)
  offset = each(0.0, 1e9)
  (fitter, values) = sampled(shape, p => [offset + (p.sum() / 4.0).sin()])
  trend = fitter.fit(values, 0)
  expect 1e-4 < trend.scatter < 0.2
  for place in places.face_places(shape) {
    exact = offset + (places.point_at(shape, place).sum() / 4.0).sin()
    expect expected_at(fitter, trend, place).is_near(exact, 4.0 * trend.scatter)
  }
}
