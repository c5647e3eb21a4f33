// A place is a point in a cell's own coordinates. In a box, it's a fraction of the way along each
// axis, and in a simplex, it's a weight for each vertex.
//
// A place on a face has a coordinate that's exactly 0 or 1, and keeps it from one cell to another.
// So whether it's on a simplex's cut can be told exactly, which the user's coordinates wouldn't
// allow.
import ./cuts { Direction }
import ./shapes { Interval, Shape }

// These are the halves of a cut, in the order that `cuts.halves` returns them.
pub type Side = lower | upper

pub fn Side.other(self) -> Side {
  if self is :lower { :upper } else { :lower }
}

// Returns the shape of the same kind and dimension in which a point's coordinates are its place. A
// simplex's last weight is what the others leave.
pub fn standard(shape: Shape) -> Shape {
  n = shape.dimension()
  match shape {
    :box(_) => :box(List.filled(n, Interval { low: 0.0, high: 1.0 }))
    :simplex(_) => :simplex(List.filled_by(n + 1, vertex => {
      List.filled_by(n, axis => F64(Int(axis == vertex)))
    }))
  }
}

// Returns the axis that's across one of a box's faces, in the order of `face_centers`.
pub fn axis_of(face: Size) -> Size { face / 2 }

pub fn face_centers(shape: Shape) -> List<List<F64>> {
  n = shape.dimension()
  match shape {
    :box(_) => List.filled_by(2 * n, face => {
      List.filled_by(n, axis => if axis == axis_of(face) { F64(face % 2) } else { 0.5 })
    })
    :simplex(_) => List.filled_by(n + 1, face => {
      List.filled_by(n + 1, vertex => if vertex == face { 0.0 } else { 1.0 / F64(n) })
    })
  }
}

// Returns a number that's negative in the lower half, positive in the upper one, and 0 on the cut.
pub fn past_cut(place: [F64], direction: Direction) -> F64 {
  match direction {
    :axis(axis) => place[axis] - 0.5
    :edge(from, to) => place[to] - place[from]
  }
}

pub fn side_of(place: [F64], direction: Direction) -> Side {
  if past_cut(place, direction) > 0.0 { :upper } else { :lower }
}

// Turns a place in a cell into the same point's place in one of its halves.
pub fn enter_half(edit place: [F64], direction: Direction, side: Side) {
  match direction {
    :axis(axis) => place[axis] = 2.0 * place[axis] - F64(Int(side))
    :edge(from, to) => {
      (kept, moved) = if side is :lower { (from, to) } else { (to, from) }
      place[kept] -= place[moved]
      place[moved] *= 2.0
    }
  }
}

// This undoes `enter_half`.
pub fn leave_half(edit place: [F64], direction: Direction, side: Side) {
  match direction {
    :axis(axis) => place[axis] = (place[axis] + F64(Int(side))) / 2.0
    :edge(from, to) => {
      (kept, moved) = if side is :lower { (from, to) } else { (to, from) }
      place[moved] /= 2.0
      place[kept] += place[moved]
    }
  }
}
