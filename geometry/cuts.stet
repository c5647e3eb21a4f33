// Cutting a shape in half, as its part's chart draws it.
import ./charts { Chart }
import ./shapes { Interval, Shape }
import ./simplices
import ./stretches { Stretch }

// A box is cut across an axis, and a simplex through the middle of the edge between two vertices.
pub type Direction = axis(Size) | edge(Size, Size)

// A cut that's been made. A direction only says which way to cut, and suits any cell of its kind.
// This also says where, which on a box's axis is a coordinate of the user's.
pub type Cut = axis(Size, F64) | edge(Size, Size)

// Returns the cut that left this lower half.
pub fn Cut.new(direction: Direction, lower: Shape) -> Cut {
  match (lower, direction) {
    (:box(sides), :axis(axis)) => :axis(axis, sides[axis].high)
    (:simplex(_), :edge(from, to)) => :edge(from, to)
    else => panic("the direction is one of the shape's")
  }
}

// These are the halves of a cut, in the order that `halves` returns them.
pub type Side = lower | upper

pub fn Side.other(self) -> Side {
  if self is :lower { :upper } else { :lower }
}

// Returns the end of a cut edge that this half keeps, and then the one that moves to the middle.
internal fn Side.kept_and_moved(self, from: Size, to: Size) -> (Size, Size) {
  if self is :lower { (from, to) } else { (to, from) }
}

// A shape that spans fewer floats than this isn't cut, since its halves' samples would round onto
// their boundaries, where a function may be singular.
const least_span = 4096.0

pub fn directions(shape: Shape) -> List<Direction> {
  var all = List<Direction>()
  match shape {
    :box(sides) => for axis in 0..sides.size { all.push(:axis(axis)) }
    :simplex(vertices) => for to in 0..vertices.size {
      for from in 0..to { all.push(:edge(from, to)) }
    }
  }

  all
}

// Returns the position of an edge among a simplex's directions.
pub fn edge_number(a: Size, b: Size) -> Int {
  require a != b

  to = max(a, b)
  to * (to - 1) / 2 + min(a, b)
}

// A simplex can be too thin for any cut, however long its edges are.
pub fn is_too_thin(shape: Shape) -> Bool {
  :simplex(vertices) = shape else return false

  // With more vertices, the samples come closer to each face.
  not (simplices.blur(vertices) * least_span * F64(vertices.size) / 2.0 < 1.0)
}

pub fn can_cut(shape: Shape, direction: Direction, chart: Chart = charts.plain) -> Bool {
  match (shape, direction) {
    (:box(sides), :axis(axis)) => {
      if chart.along(axis) is some(stretch) and not stretch.is_within_reach(sides[axis]) {
        return false
      }

      core = chart.core(axis, sides[axis])
      are_apart(core.low, core.high)
    }
    (:simplex(vertices), :edge(from, to)) => {
      for axis, x in vertices[from] {
        if are_apart(x, vertices[to][axis]) { return true }
      }

      false
    }
    else => panic("the direction is one of the shape's")
  }
}

fn are_apart(a: F64, b: F64) -> Bool {
  spacing = max(max(a.abs(), b.abs()) * F64.epsilon(), F64.smallest_normal())
  (a - b).abs() >= least_span * spacing
}

// Returns the shape's length in a direction, with each axis measured in its own unit.
pub fn length(
  shape: Shape,
  direction: Direction,
  units: [F64],
  chart: Chart = charts.plain,
) -> F64 {
  match (shape, direction) {
    (:box(sides), :axis(axis)) => chart.width(axis, sides[axis]) / units[axis]
    (:simplex(vertices), :edge(from, to)) => {
      // Squares would underflow in the tiny cells beside a singularity.
      var total = 0.0
      for axis, unit in units {
        total = total.hypot((vertices[to][axis] - vertices[from][axis]) / unit)
      }

      total
    }
    else => panic("the direction is one of the shape's")
  }
}

// One side of a cut, with the fraction of the whole shape's volume that it has.
pub data Half { shape: Shape, share: F64 }

pub fn halves(shape: Shape, direction: Direction, chart: Chart = charts.plain) -> (Half, Half) {
  claim is_like(result.0.shape, shape) and is_like(result.1.shape, shape)
  claim if shape is :box(sides) and direction is :axis(axis) {
    result.0.shape is :box(lower)
      and result.1.shape is :box(upper)
      and meet(sides, lower, upper, axis)
  }

  claim if shape is :simplex(vertices) and direction is :edge(from, to) {
    result.0.shape is :simplex(lower)
      and result.1.shape is :simplex(upper)
      and share_edge(vertices, lower, upper, from, to)
  }

  claim divide(shape, result)

  match (shape, direction) {
    (:box(sides), :axis(axis)) => {
      side = sides[axis]
      middle = middle_of(side, chart.along(axis))
      if not (side.low <= middle <= side.high) { panic("a midpoint is between its ends") }

      var lower = copy sides, upper = copy sides
      lower[axis].high = middle
      upper[axis].low = middle

      // The midpoint is rounded, so the shares of a narrow box can differ.
      width = chart.width(axis, side)
      shares = (chart.width(axis, lower[axis]) / width, chart.width(axis, upper[axis]) / width)
      (Half { shape: :box(lower), share: shares.0 }, Half { shape: :box(upper), share: shares.1 })
    }
    (:simplex(vertices), :edge(from, to)) => {
      middle = List.filled_by(vertices[from].size, axis => {
        midpoint(vertices[from][axis], vertices[to][axis])
      })

      var lower = copy vertices, upper = copy vertices
      lower[to] = middle
      upper[from] = middle
      (Half { shape: :simplex(lower), share: 0.5 }, Half { shape: :simplex(upper), share: 0.5 })
    }
    else => panic("the direction is one of the shape's")
  }
}

spec fn is_like(a: Shape, b: Shape) -> Bool {
  (a is :box(_)) == (b is :box(_)) and a.dimension() == b.dimension()
}

// The halves share one face, and have the whole box's other faces.
spec fn meet(whole: [Interval], lower: [Interval], upper: [Interval], cut: Int) -> Bool {
  lower.size == whole.size and upper.size == whole.size and every axis, side in whole {
    if axis == cut {
      identical(lower[axis].low, side.low)
        and identical(lower[axis].high, upper[axis].low)
        and identical(upper[axis].high, side.high)
    } else {
      identical(lower[axis], side) and identical(upper[axis], side)
    }
  }
}

// Each half has one end of the edge, and the same new vertex in place of the other end.
spec fn share_edge(
  whole: [List<F64>],
  lower: [List<F64>],
  upper: [List<F64>],
  from: Int,
  to: Int,
) -> Bool {
  0 <= from < whole.size
    and 0 <= to < whole.size
    and lower.size == whole.size
    and identical(lower, whole.with_item_at(to, lower[to]))
    and identical(upper, whole.with_item_at(from, lower[to]))
}

// No point of a box is lost, added or in both halves.
pub spec fn divide(whole: Shape, halves: (Half, Half)) -> Bool {
  every point: List<F64> {
    times_in_box(point, halves.0.shape) + times_in_box(point, halves.1.shape)
      == times_in_box(point, whole)
  }
}

// This is 1 if the shape is a box that has the point, and otherwise 0. A box has its low faces and
// not its high ones, so that a point on a cut is in just one half.
pub spec fn times_in_box(point: [F64], shape: Shape) -> Int {
  Int(
    shape is :box(sides)
      and sides.size == point.size
      and every axis, side in sides { side.low <= point[axis] < side.high }
  )
}

internal fn middle_of(side: Interval, stretch: Stretch?) -> F64 {
  if stretch is some(own) { own.at(side, 0.5).x } else { midpoint(side.low, side.high) }
}

// Unlike (a + b) / 2, this can't overflow within a shape whose widths are finite.
fn midpoint(a: F64, b: F64) -> F64 {
  tested claim if a <= b and (b - a).is_finite() { a <= result <= b }

  a + (b - a) / 2.0
}
