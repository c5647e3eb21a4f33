// A mark is a point on a face between a part's cells, in a form that tells exactly which cuts it's
// on.
//
// In a box it has the user's own coordinates, as the cuts do. A place wouldn't do, since near 0 a
// cell can be a far smaller fraction of its part than a float has digits for. A simplex's cuts are
// slanted, so there a mark is a place, and has to be turned from one cell's into another's.
import ./charts { Chart }
import ./cuts { Direction }
import ./places { Side }
import ./shapes { Shape }

// Where a cell was cut: at a coordinate on an axis, or through the middle of an edge.
pub type Cut = axis(Size, F64) | edge(Size, Size)

// Returns the cut that left this lower half.
pub fn Cut.new(direction: Direction, lower: Shape) -> Cut {
  match (lower, direction) {
    (:box(sides), :axis(axis)) => :axis(axis, sides[axis].high)
    (:simplex(_), :edge(from, to)) => :edge(from, to)
    else => panic("the direction is one of the shape's")
  }
}

pub fn Cut.direction(self) -> Direction {
  match self {
    :axis(axis, _) => :axis(axis)
    :edge(from, to) => :edge(from, to)
  }
}

pub fn face_centers(shape: Shape, chart: Chart) -> List<List<F64>> {
  :box(sides) = shape else return places.face_centers(shape)
  center = List.filled_by(sides.size, axis => cuts.middle_of(sides[axis], chart.along(axis)))
  List.filled_by(2 * sides.size, face => {
    var mark = copy center
    axis = places.axis_of(face)
    mark[axis] = if face % 2 == 0 { sides[axis].low } else { sides[axis].high }
    mark
  })
}

// Returns a number that's negative in the lower half, positive in the upper one, and 0 on the cut.
pub fn past_cut(mark: [F64], cut: Cut) -> F64 {
  if cut is :axis(axis, at) { mark[axis] - at } else { places.past_cut(mark, cut.direction()) }
}

pub fn side_of(mark: [F64], cut: Cut) -> Side {
  if past_cut(mark, cut) > 0.0 { :upper } else { :lower }
}

pub fn enter_half(edit mark: [F64], cut: Cut, side: Side) {
  if cut is :edge(_, _) { places.enter_half(edit mark, cut.direction(), side) }
}

pub fn leave_half(edit mark: [F64], cut: Cut, side: Side) {
  if cut is :edge(_, _) { places.leave_half(edit mark, cut.direction(), side) }
}
