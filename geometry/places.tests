import math

pub const uneven_box =
  Shape.box([Interval { low: -1.0, high: 3.0 }, Interval { low: 2.0, high: 3.0 }])

pub const uneven_triangle = Shape.simplex([[3.0, -1.0], [10.0, 2.0], [5.0, 8.0]])

// Returns a place's point in the user's coordinates.
pub fn point_at(shape: Shape, place: [F64]) -> List<F64> {
  List.filled_by(shape.dimension(), axis => match shape {
    :box(sides) => sides[axis].low + place[axis] * (sides[axis].high - sides[axis].low)
    :simplex(vertices) => math.dot(place, vertices.map(vertex => vertex[axis]))
  })
}

test "a place is the same point in a cell and in the half that has it" {
  (shape, start) = each(
    (uneven_box, List.filled_by(2, axis => [0.125, 0.75][axis])),
    (uneven_triangle, List.filled_by(3, vertex => [0.25, 0.625, 0.125][vertex])),
  )
  for direction in cuts.directions(shape) {
    side = side_of(start, direction)
    (lower, upper) = cuts.halves(shape, direction)
    half = if side is :lower { lower.shape } else { upper.shape }

    var place = copy start
    enter_half(edit place, direction, side)
    expect place.all(x => 0.0 <= x <= 1.0) and point_at(half, place) == point_at(shape, start)
    leave_half(edit place, direction, side)
    expect place == start
  }
}

test "exactly one face of a half is on the cut" {
  shape = each(uneven_box, uneven_triangle)
  side = each(Side.all)
  for direction in cuts.directions(shape) {
    var centers = face_centers(shape)
    for edit center in centers { leave_half(edit center, direction, side) }
    expect centers.count(center => past_cut(center, direction) == 0.0) == 1
  }
}
