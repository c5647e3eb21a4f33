// A mark is a point on a cell's face. It's carried up and down a part's cuts to find the cell on
// the other side, so it has to tell exactly which cuts it's on.
import ./charts { Chart }
import ./cuts { Cut, Side }
import ./places
import ./shapes { Shape }

// In a box, these are the user's coordinates, which are the same in every cell. A place wouldn't
// do, since near 0 a cell can be a far smaller fraction of its part than a float has digits for.
//
// A simplex's cuts are slanted, so there they're a place. On a face, one of its weights is exactly
// 0, and stays so from one cell to another.
pub type Mark { pub readonly coordinates: List<F64> }

// Returns a mark at the center of each face.
pub fn face_centers(shape: Shape, chart: Chart) -> List<Mark> {
  n = shape.dimension()
  match shape {
    :box(sides) => {
      center = List.filled_by(n, axis => cuts.middle_of(sides[axis], chart.along(axis)))
      List.filled_by(2 * n, face => {
        var coordinates = copy center
        axis = axis_of(face)
        coordinates[axis] = if face % 2 == 0 { sides[axis].low } else { sides[axis].high }
        Mark { coordinates }
      })
    }
    :simplex(_) => List.filled_by(n + 1, face => Mark {
      coordinates: List.filled_by(n + 1, vertex => if vertex == face { 0.0 } else { 1.0 / F64(n) }),
    })
  }
}

// Returns the axis that's across one of a box's faces, in the order of `face_centers`.
pub fn axis_of(face: Size) -> Size { face / 2 }

pub fn Mark.is_on(self, cut: Cut) -> Bool { @offset_from(cut) == 0.0 }

fn Mark.offset_from(self, cut: Cut) -> F64 {
  if cut is :axis(axis, at) { @coordinates[axis] - at } else { places.past_cut(@coordinates, cut) }
}

// Moves the mark from one half up to the cell that was cut.
pub fn Mark.climb_from(edit self, cut: Cut, side: Side) {
  :edge(from, to) = cut else return
  (kept, moved) = side.kept_and_moved(from, to)
  @coordinates[moved] /= 2.0
  @coordinates[kept] += @coordinates[moved]
}

// Moves the mark down to the half that has it, and returns which that is.
pub fn Mark.descend(edit self, cut: Cut) -> Side {
  side: Side = if @offset_from(cut) > 0.0 { :upper } else { :lower }
  @descend_to(cut, side)
  side
}

// A mark that's on the cut can go down to either half.
pub fn Mark.descend_to(edit self, cut: Cut, side: Side) {
  if cut is :edge(_, _) { places.enter_half(edit @coordinates, cut, side) }
}
