// How a part is drawn for the rules: its infinite sides are stretched, and the rest is as it is.
//
// Cells keep their real shapes. Their widths, volumes and places are as they're drawn, so a cut
// still halves them.
import ./shapes { Flaw, Interval, Shape }
import ./stretches { Stretch }

// Roughly where a function lives along an axis, and how wide it is. This guides the sampling of an
// infinite side, and never changes which integral is meant.
pub data Guide { center: F64 = 0.0, scale: F64 = 1.0 }

// A box has a guide for each axis, or none at all. A simplex has none.
pub fn flaw_in(guides: [Guide], shape: Shape) -> Flaw? {
  if guides.is_empty() { return none }
  if not (shape is :box(sides) and sides.size == guides.size) { return :wrong_guide_count }
  if guides.any(guide => not guide.center.is_finite()) { return :bad_center }
  if guides.any(guide => not (guide.scale.is_finite() and guide.scale > 0.0)) { return :bad_scale }
  none
}

// This has an entry for each axis, unless the part is finite.
pub type Chart { stretches: List<Stretch?> }

// This is the chart of every finite part.
pub const plain = Chart { stretches: [] }

pub fn Chart.new(shape: Shape, guides: [Guide]) -> Chart {
  // Whatever the guides say, exactly the infinite sides are stretched.
  claim result.is_plain() == not (shape is :box(all) and any side in all { not side.is_finite() })
  claim if shape is :box(all) and not result.is_plain() {
    result.stretches.size == all.size and every axis, side in all {
      (result.stretches[axis] is none) == (side.low.is_finite() and side.high.is_finite())
    }
  }

  :box(sides) = shape else return plain
  if sides.all(side => side.is_finite()) { return plain }

  Chart {
    stretches: List.filled_by(sides.size, axis => {
      guide = if guides.is_empty() { Guide {} } else { guides[axis] }
      if sides[axis].is_finite() {
        none
      } else {
        Stretch.new(sides[axis], guide.center, guide.scale)
      }
    }),
  }
}

pub fn Chart.is_plain(self) -> Bool { @stretches.is_empty() }

pub fn Chart.along(self, axis: Size) -> Stretch? {
  if @is_plain() { none } else { @stretches[axis] }
}

pub fn Chart.width(self, axis: Size, side: Interval) -> F64 {
  if @along(axis) is some(stretch) { stretch.width(side) } else { side.high - side.low }
}

// Returns a finite interval that shows how coarse floats are for a side.
pub fn Chart.core(self, axis: Size, side: Interval) -> Interval {
  if @along(axis) is some(stretch) { stretch.core(side) } else { side }
}

pub fn Chart.widths(self, shape: Shape) -> List<F64> {
  :box(sides) = shape else return shape.widths()
  List.filled_by(sides.size, axis => @width(axis, sides[axis]))
}

// Returns none if an F64 can't hold a part's volume to full precision, or can't hold its samples.
pub fn Chart.volume(self, shape: Shape) -> F64? {
  :box(sides) = shape else return shape.volume()
  for axis, side in sides {
    if @along(axis) is some(stretch) and not stretch.is_within_reach(side) { return none }
  }

  shapes.within_range(shapes.product(@widths(shape)))
}

// Returns the real volume of a cell that's drawn with this one.
pub fn Chart.real_volume(self, shape: Shape, drawn: F64) -> F64 {
  if @is_plain() { drawn } else { shapes.product(shape.widths()) }
}
