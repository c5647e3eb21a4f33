// Gives an infinite side a finite width, by counting distance for less the further out it is.
//
// On each side of a center, the point at a distance d is drawn at d / (1 + d / unit). So near the
// center nothing changes, and infinity is one unit away. An arm that ends sooner is bent less, so
// that it's drawn one unit long too.
//
// Those drawn positions are never worked out, since floats are too coarse near an arm's far end. A
// piece of the side keeps its real ends, and everything is measured from the nearer one.
import ./shapes { Interval }

// This was chosen with bench/guesses.stet. More loses narrow peaks, and less takes more calls.
// It isn't a power of two, since formulas overflow at those, and a drop right on a cut isn't seen.
const scales_per_unit = 2.1

// A unit is at least this fraction of its center, so that floats leave room for the first cuts.
const least_unit = 1e-11

// No sample of a piece, or of one of its halves, is this close to an end.
const unsampled = 1.0 / 8192.0

// A tail is only cut while it starts within this many strides. That's far enough for |x|^-1.5 to
// lose twelve digits, and near enough that x^10 doesn't overflow at a scale of 1.
const reach = 1e26

// A `stride` is a unit, plus how far outside the side the function was said to live.
pub type Stretch { side: Interval, center: F64, unit: F64, stride: F64 }

pub fn Stretch.new(side: Interval, center: F64, scale: F64) -> Stretch {
  inside = center.clamp(side.low, side.high)
  unit = max(scales_per_unit * scale, least_unit * inside.abs())

  // An arm this short would double the cells for nothing.
  end = if side.low.is_finite() { side.low } else { side.high }
  is_beside_end = (end - inside).abs() <= unit / scales_per_unit
  Stretch {
    side,
    center: if is_beside_end { end } else { inside },
    unit,
    stride: unit + (center - inside).abs(),
  }
}

// `x` is a real coordinate. Its `remoteness` is 1 at the center, and about its distance in units
// further out. Lengths there are drawn shorter by the square of that.
pub data Spot { x: F64, remoteness: F64 }

// Returns what a value there counts for. The square alone could overflow where the value is 0.
pub fn Spot.weigh(self, value: F64) -> F64 { value * @remoteness * @remoteness }

// Does the same for a point, which has a spot on each axis.
pub fn weigh_at(spots: [Spot], value: F64) -> F64 {
  var weighed = value
  for spot in spots { weighed = spot.weigh(weighed) }
  weighed
}

// Returns the spot that's drawn a fraction of the way from a piece's low end to its high one.
pub fn Stretch.at(self, piece: Interval, fraction: F64) -> Spot {
  if not @straddles(piece) { return @leg(piece).at(fraction) }
  if fraction < 0.5 {
    @leg(Interval { ..piece, high: @center }).at(2.0 * fraction)
  } else {
    @leg(Interval { ..piece, low: @center }).at(2.0 * fraction - 1.0)
  }
}

// Returns how wide a piece is drawn.
pub fn Stretch.width(self, piece: Interval) -> F64 {
  if @straddles(piece) { return 2.0 * @unit }

  leg = @leg(piece)
  leg.pace / leg.start.remoteness / leg.start.remoteness
}

// Only the whole side can have the center inside it, since that's where it's first cut.
fn Stretch.straddles(self, piece: Interval) -> Bool { piece.low < @center < piece.high }

// Returns whether a piece runs all the way from the center to an end of the side.
pub fn Stretch.has_whole_arm(self, piece: Interval) -> Bool {
  (piece.low == @side.low and piece.low < @center <= piece.high)
    or (piece.high == @side.high and piece.low <= @center < piece.high)
}

// Returns whether a piece of one arm is infinite, or so long that most of it is drawn within a
// fraction `margin` of its far end.
pub fn Stretch.trails_off(self, piece: Interval, margin: F64) -> Bool {
  not @straddles(piece) and @leg(piece).taper < margin
}

pub fn Stretch.is_upward(self, piece: Interval) -> Bool { piece.low >= @center }

// Returns what's drawn as the middle half of a piece.
pub fn Stretch.core(self, piece: Interval) -> Interval {
  Interval { low: @at(piece, 0.25).x, high: @at(piece, 0.75).x }
}

// Returns whether a piece and its halves can be sampled without going too far out.
pub fn Stretch.is_within_reach(self, piece: Interval) -> Bool {
  (piece.is_finite() or not @is_beyond(piece, reach))
    and @at(piece, unsampled).x.is_finite()
    and @at(piece, 1.0 - unsampled).x.is_finite()
}

// Returns whether a piece starts more than this many strides along an infinite arm.
pub fn Stretch.is_beyond(self, piece: Interval, strides: F64) -> Bool {
  if @straddles(piece) { return false }

  (start, arm_end) = @outward_from(piece)
  not arm_end.is_finite() and (start - @center).abs() > strides * @stride
}

// Returns a piece's end that's nearer the center, and the far end of its arm.
fn Stretch.outward_from(self, piece: Interval) -> (F64, F64) {
  if @is_upward(piece) { (piece.low, @side.high) } else { (piece.high, @side.low) }
}

// A piece of one arm, seen from its end that's nearer the center. `pace` is the length that it
// would have if it were all drawn as its start is, and `taper` is that over its real length.
type Leg { start: Spot, is_upward: Bool, pace: F64, taper: F64 }

fn Stretch.leg(self, piece: Interval) -> Leg {
  is_upward = @is_upward(piece)
  (x, arm_end) = @outward_from(piece)
  bend = 1.0 - @unit / (arm_end - @center).abs()
  radius = @unit + bend * (x - @center).abs()

  // These two are equal, but each would overflow where the other is used.
  length = piece.high - piece.low
  pace = if length < radius {
    length / (1.0 + bend * (length / radius))
  } else {
    radius / (radius / length + bend)
  }

  Leg { start: Spot { x, remoteness: radius / @unit }, is_upward, pace, taper: pace / length }
}

fn Leg.at(self, fraction: F64) -> Spot {
  (done, left) = if @is_upward { (fraction, 1.0 - fraction) } else { (1.0 - fraction, fraction) }
  nearness = left + done * @taper
  distance = @pace * (done / nearness)
  Spot {
    x: if @is_upward { @start.x + distance } else { @start.x - distance },
    remoteness: @start.remoteness / nearness,
  }
}
