import random

pub fn box(sides: [(F64, F64)]) -> Shape {
  :box(sides.map(((low, high)) => Interval { low, high }))
}

fn simplex(take vertices: List<List<F64>>) -> Shape { :simplex(vertices) }

test "shapes that make no sense have a flaw" {
  expect box([]).flaw() == :no_dimensions
  expect simplex([]).flaw() == :no_dimensions
  expect simplex([[]]).flaw() == :no_dimensions
  expect box(List.filled(61, (0.0, 1.0))).flaw() == :too_many_dimensions
  expect box([(0.0, 1.0), (2.0, 1.0)]).flaw() == :reversed
  expect box([(-1e308, 1e308)]).flaw() == :size_out_of_range
  expect simplex([[-1e308], [1e308]]).flaw() == :size_out_of_range
  expect simplex([[0.0, 0.0], [1.0, 0.0], [1.0]]).flaw() == :wrong_vertex_count
  expect simplex([[0.0, 0.0, 0.0], [1.0, 0.0, 0.0], [0.0, 1.0, 0.0]]).flaw() == :wrong_vertex_count

  expect box([(0.0, F64.nan())]).flaw() == :not_finite
  expect box([(F64.nan(), 0.0)]).flaw() == :not_finite
  expect box([(0.0, -F64.infinity())]).flaw() == :reversed
  expect box([(F64.infinity(), 0.0)]).flaw() == :reversed

  bad = each(F64.nan(), F64.infinity(), -F64.infinity())
  expect box([(F64.nan(), bad)]).flaw() == :not_finite
  expect box([(bad, F64.nan())]).flaw() == :not_finite
  expect simplex([[0.0], [bad]]).flaw() == :not_finite
}

test "a flat shape isn't flawed" {
  expect box(List.filled(60, (1.0, 1.0))).flaw() is none
  expect simplex([[1.0], [1.0]]).flaw() is none
}

test "boxes and simplices have their known volumes" {
  expect box([(1.0, 3.0), (-1.0, 2.0)]).volume() == 6.0
  expect simplex([[5.0], [2.0]]).volume() == 3.0
  expect simplex([[0.0, 0.0], [0.0, 3.0], [4.0, 0.0]]).volume() == 6.0
  expect simplex([[1.0, 1.0, 1.0], [1.0, -1.0, -1.0], [-1.0, 1.0, -1.0], [-1.0, -1.0, 1.0]])
      .volume()
    == 8.0 / 3.0
}

test "only the final volume has to fit in an F64" {
  (tiny, huge) = (1.0.ldexp(-700), 1.0.ldexp(700))
  expect box([(0.0, tiny), (0.0, tiny), (0.0, huge)]).volume() == tiny
  expect box([(0.0, tiny), (0.0, tiny)]).volume() is none
  expect box([(0.0, huge), (0.0, huge)]).volume() is none
  expect simplex([[0.0, 0.0], [huge, 0.0], [0.0, tiny]]).volume() == 0.5
  expect simplex([[0.0, 0.0], [huge, 0.0], [0.0, huge]]).volume() is none
}

test "a sliver's volume is exact" {
  // These are consecutive Fibonacci numbers, so the determinant is 1.
  sliver = simplex([[0.0, 0.0], [1346269.0, 832040.0], [2178309.0, 1346269.0]])
  expect not sliver.is_flat()
  expect sliver.volume() == 0.5
}

test "a box is flat only if a side has no width" {
  expect box([(0.0, 1.0), (2.0, 2.0)]).is_flat()
  expect box([(-0.0, 0.0)]).is_flat()
  expect not box([(0.0, 1.0), (0.0, 1e-300)]).is_flat()
}

test "a simplex that's thin, small or far away isn't flat" {
  expect not simplex([[0.0, 0.0], [1.0, 0.0], [0.0, 1e-200]]).is_flat()
  expect not simplex([[0.0, 0.0], [1.0, 1.0], [0.5, 0.5 + 1e-13]]).is_flat()
  expect not simplex([[0.0, 0.0], [1e-100, 0.0], [0.0, 1e-100]]).is_flat()
  expect not simplex([[1e12, 1e12], [1e12 + 1.0, 1e12], [1e12, 1e12 + 1.0]]).is_flat()
}

test "a simplex that only has volume through rounding is flat" {
  expect simplex([[0.0, 0.1], [0.1, 0.2], [0.2, 0.3]]).is_flat()
  expect simplex([[1000.0, 0.1], [1000.1, 0.2], [1000.2, 0.3]]).is_flat()
  expect simplex([[1.0, 2.0], [3.0, 4.0], [1.0, 2.0]]).is_flat()
}

test "vertices in a plane are flat, and aren't once one is lifted off it" (seed: u32) {
  var rng = random.new(seed)
  n = rng.between(2, 8)
  slopes = List.filled_by(n - 1, _ => rng.between(-9, 9))

  // The coordinates are in tenths, so most are rounded.
  var vertices = List.filled_by(n + 1, _ => {
    tenths = List.filled_by(n - 1, _ => rng.between(-1_000_000, 1_000_000))
    var height = 7
    for axis, slope in slopes { height += slope * tenths[axis] }
    (tenths + [height]).map(x => F64(x) / 10.0)
  })

  expect simplex(vertices).is_flat()
  vertices[rng.below(n + 1)][n - 1] += 1000.0
  expect not simplex(vertices).is_flat()
}

test "a simplex in many dimensions isn't mistaken for a flat one" {
  var rng = random.new(1)
  expect not simplex(List.filled_by(81, _ => List.filled_by(80, _ => 1e6 + rng.float()))).is_flat()
}

// Small coordinates give many zeros, repeated vertices, and shapes that are flat in several ways.
test "with small whole coordinates, flat means no volume" (seed: u32) {
  var rng = random.new(seed)
  for _ in 0..20 {
    n = rng.between(1, 6)
    shape = simplex(List.filled_by(n + 1, _ => {
      List.filled_by(n, _ => [0.0, 0.0, 0.0, 0.0, 3.0, -7.0, 11.0][rng.below(7)])
    }))

    expect shape.is_flat() == (shape.volume() is none)
  }
}

test "flatness doesn't depend on the order of the vertices, or on the units" (seed: u32) {
  var rng = random.new(seed)
  n = rng.between(1, 4)

  // The vertices have very different sizes, and two of them may be within a few floats.
  var vertices = List.filled_by(n + 1, _ => {
    exponent = rng.between(-60, 0)
    List.filled_by(n, _ => (1.0 + rng.float()).ldexp(exponent))
  })

  if rng.chance(0.5) {
    vertices[1] = vertices[0].map(x => x + 1e-14 * rng.float() * x)
  }

  is_flat = simplex(vertices).is_flat()

  rng.shuffle(edit vertices)
  exponents = List.filled_by(n, _ => [-960, 0, 1020][rng.below(3)])
  scaled = vertices.map(vertex => List.filled_by(n, axis => vertex[axis].ldexp(exponents[axis])))
  expect simplex(vertices).is_flat() == is_flat and simplex(scaled).is_flat() == is_flat
}
