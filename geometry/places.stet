// A place is where a sample is, in its cell's own coordinates. In a box, it's a fraction of the way
// along each axis, and in a simplex, it's a weight for each vertex.
//
// Every cell of one kind has its samples at the same places, so they needn't be stored, and one
// fit serves all their trends. But a place's rounding doubles with each cut.
import ./cuts { Cut, Side }
import ./shapes { Interval, Shape }

// Returns the shape of the same kind and dimension in which a point's coordinates are its place. A
// simplex's last weight is what the others leave.
pub fn standard(shape: Shape) -> Shape {
  n = shape.dimension()
  match shape {
    :box(_) => :box(List.filled(n, Interval { low: 0.0, high: 1.0 }))
    :simplex(_) => :simplex(List.filled_by(n + 1, vertex => {
      List.filled_by(n, axis => F64(Int(axis == vertex)))
    }))
  }
}

// Returns a number that's negative in the lower half, positive in the upper one, and 0 on the cut.
pub fn past_cut(place: [F64], cut: Cut) -> F64 {
  match cut {
    :axis(axis, _) => place[axis] - 0.5
    :edge(from, to) => place[to] - place[from]
  }
}

pub fn side_of(place: [F64], cut: Cut) -> Side {
  if past_cut(place, cut) > 0.0 { :upper } else { :lower }
}

// Turns a place in a cell into the same point's place in one of its halves.
pub fn enter_half(edit place: [F64], cut: Cut, side: Side) {
  match cut {
    :axis(axis, _) => place[axis] = 2.0 * place[axis] - F64(Int(side))
    :edge(from, to) => {
      (kept, moved) = side.kept_and_moved(from, to)
      place[kept] -= place[moved]
      place[moved] *= 2.0
    }
  }
}
