// How a part is drawn for the rules: its infinite sides are stretched, and the rest is as it is.
//
// Cells keep their real shapes. Their widths, volumes and places are as they're drawn, so a cut
// still halves them.
import ./shapes { Interval, Shape }
import ./stretches { Stretch }

// This has an entry for each axis, unless the part is finite.
pub type Chart { stretches: List<Stretch?> }

// This is the chart of every finite part.
pub const plain = Chart { stretches: [] }

pub fn Chart.new(shape: Shape) -> Chart {
  :box(sides) = shape else return plain
  if sides.all(side => side.is_finite()) { return plain }

  Chart {
    stretches: sides.map(side => if side.is_finite() { none } else { Stretch.new(side, 0.0, 1.0) }),
  }
}

pub fn Chart.is_plain(self) -> Bool { @stretches.is_empty() }

pub fn Chart.along(self, axis: Size) -> Stretch? {
  if @is_plain() { none } else { @stretches[axis] }
}

pub fn Chart.width(self, axis: Size, side: Interval) -> F64 {
  if @along(axis) is some(stretch) { stretch.width(side) } else { side.high - side.low }
}

// Returns a finite interval that shows how coarse floats are for a side.
pub fn Chart.core(self, axis: Size, side: Interval) -> Interval {
  if @along(axis) is some(stretch) { stretch.core(side) } else { side }
}

pub fn Chart.widths(self, shape: Shape) -> List<F64> {
  :box(sides) = shape else return shape.widths()
  List.filled_by(sides.size, axis => @width(axis, sides[axis]))
}

// Returns none if an F64 can't hold a part's volume to full precision, or can't hold its samples.
pub fn Chart.volume(self, shape: Shape) -> F64? {
  :box(sides) = shape else return shape.volume()
  for axis, side in sides {
    if @along(axis) is some(stretch) and not stretch.is_within_reach(side) { return none }
  }

  shapes.within_range(shapes.product(@widths(shape)))
}

// Returns the real volume of a cell that's drawn with this one.
pub fn Chart.real_volume(self, shape: Shape, drawn: F64) -> F64 {
  if @is_plain() { drawn } else { shapes.product(shape.widths()) }
}
