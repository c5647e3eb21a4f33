// Boxes and simplices: which ones make sense, which are flat, and how large they are.
import ./simplices

// A box's rule samples over 2^n points in n dimensions, and that count has to fit in an Int.
pub const max_box_dimension = 60

pub data Interval { low: F64, high: F64 }

pub fn Interval.is_finite(self) -> Bool { @low.is_finite() and @high.is_finite() }

// A box has an interval for each axis, which may be infinite. A simplex in n dimensions has n + 1
// vertices, in any order.
pub type Shape = box(List<Interval>) | simplex(List<List<F64>>)

// Why a shape can't be integrated over.
pub type Flaw =
  | no_dimensions
  | too_many_dimensions
  | other_dimension
  | wrong_vertex_count
  | not_finite
  | reversed
  | size_out_of_range
  | bad_center
  | bad_scale
  | wrong_guide_count

Flaw is Shown {
  fn text(self) -> Text {
    match self {
      :no_dimensions => "it has no dimensions"
      :too_many_dimensions => "a box can have at most {max_box_dimension} dimensions"
      :other_dimension => "its number of dimensions isn't the first part's"
      :wrong_vertex_count => "a simplex needs n + 1 vertices that each have n coordinates"
      :not_finite => "a coordinate isn't finite"
      :reversed => "an interval's low end is above its high end"
      :size_out_of_range => "its width or volume is too large or too small for an F64"
      :bad_center => "a center isn't finite"
      :bad_scale => "a scale isn't finite and above 0"
      :wrong_guide_count =>
        "centers and scales have to be given for every axis of a box, or for none"
    }
  }
}

pub fn Shape.dimension(self) -> Int {
  match self {
    :box(sides) => sides.size
    :simplex(vertices) => vertices.size - 1
  }
}

// The other methods are for shapes that have no flaw.
pub fn Shape.flaw(self) -> Flaw? {
  match self {
    :box(sides) => {
      if sides.size > max_box_dimension { return :too_many_dimensions }
      if sides.any(side => side.low.is_nan() or side.high.is_nan()) { return :not_finite }

      // Other libraries negate the result, or swap the ends, so either guess could be wrong.
      if sides.any(side => side.low > side.high) { return :reversed }
      if sides.any(side => side.is_finite() and not (side.high - side.low).is_finite()) {
        return :size_out_of_range
      }
    }
    :simplex(vertices) => {
      if vertices.any(vertex => vertex.size != vertices.size - 1) { return :wrong_vertex_count }
      if vertices.any(vertex => vertex.any(x => not x.is_finite())) { return :not_finite }
      if @dimension() >= 1 and @widths().any(width => not width.is_finite()) {
        return :size_out_of_range
      }
    }
  }

  if @dimension() < 1 { return :no_dimensions }
  none
}

// Returns how far the shape extends along each axis.
pub fn Shape.widths(self) -> List<F64> {
  match self {
    :box(sides) => sides.map(side => side.high - side.low)
    :simplex(vertices) => List.filled_by(@dimension(), axis => width_along(vertices, axis))
  }
}

fn width_along(vertices: [List<F64>], axis: Int) -> F64 {
  var low = vertices[0][axis], high = vertices[0][axis]
  for vertex in vertices {
    low = min(low, vertex[axis])
    high = max(high, vertex[axis])
  }

  high - low
}

pub fn Shape.is_flat(self) -> Bool {
  // A box has volume exactly when it has some width on every axis, however little.
  claim if self is :box(sides) and every side in sides { side.low <= side.high } {
    result == not every side in sides { side.low < side.high }
  }

  match self {
    :box(sides) => sides.any(side => side.low == side.high)
    :simplex(vertices) => simplices.is_flat(vertices)
  }
}

// Returns none if an F64 can't hold the volume to full precision, which includes a volume of 0.
pub fn Shape.volume(self) -> F64? {
  within_range(match self {
    :box(_) => product(@widths())
    :simplex(vertices) => try simplices.volume(vertices)
  })
}

internal fn within_range(volume: F64) -> F64? {
  if volume.is_finite() and volume >= F64.smallest_normal() { volume } else { none }
}

// The exponents are kept apart, so that only the final result can overflow or underflow.
internal fn product(factors: [F64]) -> F64 {
  var fraction = 1.0, exponent = 0
  for factor in factors {
    (its_fraction, its_exponent) = factor.frexp()
    fraction *= its_fraction
    exponent += its_exponent
  }

  fraction.ldexp(exponent)
}
