// Checks the parts of a function that a box's symmetric sums can't see.
//
// Those sums only keep the part that's even about the center on every axis. The rest should add
// nothing to the integral, but a step up in one corner and a step down in another can look as if
// they mirrored each other when they don't. So the rest has to be smooth too.
//
// It's sorted by the set of axes on which it's odd. Along a diagonal, the part that's odd on k axes
// is t^k times a polynomial in t^2. That lets each of its samples be forecast from the others, and
// the forecasts are exact up to degree 5, as the coarser rule is.
import math
import ../geometry/shapes { max_box_dimension }
import ./box_stops { AxisStop, DiagonalStop, corner, inner, outer, probe }
import ./tally { Tally }

// A part's bend is how far it is from a forecast with one term fewer. A step misses the full
// forecast by about as much, and a smooth part by less than this fraction of it.
const smooth_miss = 0.1

// Such a miss counts for only this much, or a moment such as y * f(x) would take several times the
// calls. A tight tolerance still finds a faint step behind it.
const smooth_share = 0.003

// Some terms of degrees 4 and 5 are 0 at a plane's points, but not on the diagonals. They put those
// points off their forecast by less than this many times the diagonals' bend, for each other axis.
const most_plane_bend = 10.0

// A plane's points count for less in the rule than the diagonals' middle stops do.
const plane_share = 0.2

// These rows of a box's tally start at `first`. Each axis has its slope at the center, and its odd
// part at the planes' points. Each plane has the part that's odd on both of its axes, and each
// sample on a diagonal has a row to itself.
pub data Rows { n: Size, first: Size }

fn Rows.slope(self, axis: Size) -> Size { @first + axis }
fn Rows.odd(self, axis: Size) -> Size { @slope(@n) + axis }
fn Rows.twist(self, low: Size, high: Size) -> Size { @odd(@n) + high * (high - 1) / 2 + low }
fn Rows.first_ray(self) -> Size { @twist(0, @n) }

fn Rows.ray(self, stop: DiagonalStop, signs: Size) -> Size {
  @first_ray() + (Int(stop) << @n) + signs
}

pub fn Rows.end(self) -> Size { @first_ray() + (DiagonalStop.all.size << @n) }

// How much each of an axis's stops counts in its slope.
const slope_shares: List<F64> = AxisStop.all.map(stop => {
  share_in_forecast(0, 0.0, stop.distance, [inner, outer, probe]) / stop.distance / 2.0
})

// Takes in the latest sample, which is on this side of the center along one axis.
pub fn Rows.add_on_axis(self, edit tally: Tally, axis: Size, sign: F64, stop: AxisStop) {
  tally.add_to_row(@slope(axis), sign * slope_shares[Int(stop)])

  // Every plane has the axis's own odd part, and it's only wanted once.
  if stop is :outer { tally.add_to_row(@odd(axis), sign * F64(2 - @n) / 2.0) }
  if stop.on_diagonal(@n) is some(same) { @add_on_diagonal(edit tally, same, Int(sign > 0.0)) }
}

// Takes in the latest sample, which is on these sides of the center along two axes.
pub fn Rows.add_on_plane(self, edit tally: Tally, low: Size, high: Size, signs: (F64, F64)) {
  tally.add_to_row(@odd(low), signs.0 / 4.0)
  tally.add_to_row(@odd(high), signs.1 / 4.0)
  tally.add_to_row(@twist(low, high), signs.0 * signs.1 / 4.0)
}

// Takes in the latest sample. `signs` has a bit for each axis, which is set for its high end.
pub fn Rows.add_on_diagonal(self, edit tally: Tally, stop: DiagonalStop, signs: Size) {
  tally.add_to_row(@ray(stop, signs), 1.0)
}

// A part's value at each of a diagonal's stops, or what each counts for in a forecast.
type Stops { near: F64, middle: F64, far: F64 }

fn Stops.of_each(f: fn(DiagonalStop) -> F64) -> Stops {
  Stops { near: f(:near), middle: f(:middle), far: f(:far) }
}

fn Stops.at(self, stop: DiagonalStop) -> F64 {
  match stop {
    :near => @near
    :middle => @middle
    :far => @far
  }
}

fn Stops.forecast(self, weights: Stops) -> F64 {
  math.dot([weights.near, weights.middle, weights.far], [@near, @middle, @far])
}

// For a part that's odd on k axes, these forecast its middle stop, the same with one term fewer,
// and its value at the planes' points. If k is 1, the first also needs the slope at the center.
type Forecasts { middle: Stops, from_slope: F64, rougher: Stops, plane: Stops }

const forecasts: List<Forecasts> = List.filled_by(max_box_dimension + 1, k => {
  known: List<F64> = if k == 1 {
    [0.0, inner, probe]
  } else if k <= 3 {
    [inner, probe]
  } else {
    [probe]
  }

  Forecasts {
    middle: shares(k, corner, known),
    from_slope: if k == 1 { corner * share_in_forecast(0, corner, 0.0, known) } else { 0.0 },
    rougher: shares(k, corner, known[1..]),
    plane: shares(k, outer, [inner, corner, probe]),
  }
})

fn shares(k: Int, target: F64, known: [F64]) -> Stops {
  Stops.of_each(stop => {
    if known.has(stop.distance) { share_in_forecast(k, target, stop.distance, known) } else { 0.0 }
  })
}

// This is Lagrange's formula, for t^k times a polynomial in t^2.
fn share_in_forecast(k: Int, target: F64, point: F64, known: [F64]) -> F64 {
  var share = if k == 0 { 1.0 } else { (target / point).powi(k) }
  for other in known {
    if other != point {
      share *= (target * target - other * other) / (point * point - other * other)
    }
  }

  share
}

// `whole` is the furthest that any odd part of an output is from its forecast. `rough` leaves out
// most of what the part's own curve would explain.
pub data Surprise { whole: F64 = 0.0, rough: F64 = 0.0 }

pub fn Rows.surprise(self, tally: Tally, output: Size) -> Surprise {
  parts = @parts(tally, output)
  var surprise = Surprise {}, most_bend = 0.0, on_planes = 0.0
  for axes in 1..parts.size {
    (part, set) = (parts[axes], u64(axes))
    (k, low, high) =
      (Int(set.count_ones()), Int(set.trailing_zeros()), 63 - Int(set.leading_zeros()))
    from_slope = forecasts[k].from_slope * tally.row_total(output, @slope(low))
    miss = (part.middle - part.forecast(forecasts[k].middle) - from_slope).abs()
    bend = (part.middle - part.forecast(forecasts[k].rougher)).abs()
    surprise.whole = max(surprise.whole, miss)
    surprise.rough =
      max(surprise.rough, if miss > smooth_miss * bend { miss } else { smooth_share * miss })
    if k > 2 { continue }

    seen = tally.row_total(output, if k == 1 { @odd(low) } else { @twist(low, high) })
    on_planes = max(on_planes, (seen - part.forecast(forecasts[k].plane)).abs())
    most_bend = max(most_bend, bend)
  }

  expected = max(most_plane_bend * F64(@n - 2), smooth_miss) * most_bend
  off_planes = plane_share * (on_planes - expected)
  Surprise { whole: max(surprise.whole, off_planes), rough: max(surprise.rough, off_planes) }
}

// Returns the part for each set of axes, which has a bit for each. This is the Walsh transform.
fn Rows.parts(self, tally: Tally, output: Size) -> List<Stops> {
  var parts = List.filled_by(1 << @n, signs => {
    Stops.of_each(stop => tally.row_total(output, @ray(stop, signs)))
  })

  for axis in 0..@n {
    for low in 0..parts.size {
      if ((low >> axis) & 1) == 1 { continue }
      high = low + (1 << axis)
      (below, above) = (parts[low], parts[high])
      parts[low] = Stops.of_each(stop => above.at(stop) / 2.0 + below.at(stop) / 2.0)
      parts[high] = Stops.of_each(stop => above.at(stop) / 2.0 - below.at(stop) / 2.0)
    }
  }

  parts
}
