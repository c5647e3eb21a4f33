import math

pub const uneven_box =
  Shape.box([Interval { low: -1.0, high: 3.0 }, Interval { low: 2.0, high: 3.0 }])

pub const uneven_triangle = Shape.simplex([[3.0, -1.0], [10.0, 2.0], [5.0, 8.0]])

// Returns a place's point in the user's coordinates.
pub fn point_at(shape: Shape, place: [F64]) -> List<F64> {
  List.filled_by(shape.dimension(), axis => match shape {
    :box(sides) => sides[axis].low + place[axis] * (sides[axis].high - sides[axis].low)
    :simplex(vertices) => math.dot(place, vertices.map(vertex => vertex[axis]))
  })
}

// Returns the place of each face's center. This is a model for the marks, so it doesn't use them.
pub fn face_places(shape: Shape) -> List<List<F64>> {
  n = shape.dimension()
  match shape {
    :box(_) => List.filled_by(2 * n, face => {
      List.filled_by(n, axis => if axis == face / 2 { F64(face % 2) } else { 0.5 })
    })
    :simplex(_) => List.filled_by(n + 1, face => {
      List.filled_by(n + 1, vertex => if vertex == face { 0.0 } else { 1.0 / F64(n) })
    })
  }
}

test "a place is the same point in a cell and in the half that has it" {
  (shape, start) = each(
    (uneven_box, List.filled_by(2, axis => [0.125, 0.75][axis])),
    (uneven_triangle, List.filled_by(3, vertex => [0.25, 0.625, 0.125][vertex])),
  )
  for direction in cuts.directions(shape) {
    (lower, upper) = cuts.halves(shape, direction)
    cut = Cut.new(direction, lower.shape)
    side = side_of(start, cut)
    half = if side is :lower { lower.shape } else { upper.shape }

    var place = copy start
    enter_half(edit place, cut, side)
    expect place.all(x => 0.0 <= x <= 1.0) and point_at(half, place) == point_at(shape, start)
  }
}
