// Genz and Malik's pair of rules for a box, which are exact for polynomials of degrees 7 and 5.
// See "An adaptive algorithm for numerical integration over an N-dimensional rectangular region"
// (1980).
import ../geometry/shapes { Interval }
import ./tally { Tally, Weights }

// These are distances from the center, where a face is at 1.
const inner = F64(9.0 / 70.0).sqrt()
const outer = F64(9.0 / 10.0).sqrt()
const corner = F64(9.0 / 19.0).sqrt()

pub fn point_count(n: Size) -> Int { 1 + 4 * n + 2 * n * (n - 1) + (1 << n) }

pub fn apply<E>(sides: [Interval], outputs: Size, f: fn([F64], edit [F64]) fails E) -> Tally
    fails E {
  n = F64(sides.size)
  center = Weights {
    fine: (12824.0 - 9120.0 * n + 400.0 * n * n) / 19683.0,
    coarse: (729.0 - 950.0 * n + 50.0 * n * n) / 729.0,
  }

  var point = sides.map(side => at(side, 0.0))
  var tally = Tally.new(outputs, sides.size, point, center, f)
  sample_axes(edit tally, edit point, sides, f)
  sample_planes(edit tally, edit point, sides, f)
  sample_corners(edit tally, edit point, sides, f)
  tally
}

// Maps -1..=1 onto a side. It measures from the nearer end, so that rounding can't take it outside.
fn at(side: Interval, offset: F64) -> F64 {
  half = (side.high - side.low) / 2.0
  if offset <= 0.0 { side.low + half * (1.0 + offset) } else { side.high - half * (1.0 - offset) }
}

// Samples the points that are off center along one axis, and leaves `point` at the center.
fn sample_axes<E>(
  edit tally: Tally,
  edit point: [F64],
  sides: [Interval],
  f: fn([F64], edit [F64]) fails E,
) fails E {
  n = F64(sides.size)
  inner_weights = Weights { fine: 980.0 / 6561.0, coarse: 245.0 / 486.0 }
  outer_weights = Weights {
    fine: (1820.0 - 400.0 * n) / 19683.0,
    coarse: (265.0 - 100.0 * n) / 1458.0,
  }

  for axis, side in sides {
    for sign in [-1.0, 1.0] {
      point[axis] = at(side, sign * inner)
      tally.sample(point, inner_weights, f)
      tally.add_to_difference(axis, 1.0)

      // This coefficient cancels the inner points' second derivative.
      point[axis] = at(side, sign * outer)
      tally.sample(point, outer_weights, f)
      tally.add_to_difference(axis, -1.0 / 7.0)
    }

    point[axis] = at(side, 0.0)
  }
}

// Samples the points that are off center along two axes, and leaves `point` at the center.
fn sample_planes<E>(
  edit tally: Tally,
  edit point: [F64],
  sides: [Interval],
  f: fn([F64], edit [F64]) fails E,
) fails E {
  weights = Weights { fine: 200.0 / 19683.0, coarse: 25.0 / 729.0 }
  for second in 0..sides.size {
    for first in 0..second {
      for (a, b) in [(-outer, -outer), (-outer, outer), (outer, -outer), (outer, outer)] {
        point[first] = at(sides[first], a)
        point[second] = at(sides[second], b)
        tally.sample(point, weights, f)
      }

      point[first] = at(sides[first], 0.0)
    }

    point[second] = at(sides[second], 0.0)
  }
}

// Samples the points that are off center along every axis. Only the finer rule uses them.
fn sample_corners<E>(
  edit tally: Tally,
  edit point: [F64],
  sides: [Interval],
  f: fn([F64], edit [F64]) fails E,
) fails E {
  count = 1 << sides.size
  weights = Weights { fine: 6859.0 / 19683.0 / F64(count), coarse: 0.0 }
  for signs in 0..count {
    for axis, side in sides {
      point[axis] = at(side, if ((signs >> axis) & 1) == 0 { -corner } else { corner })
    }

    tally.sample(point, weights, f)
  }
}
