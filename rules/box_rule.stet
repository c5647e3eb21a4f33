// Genz and Malik's pair of rules for a box, which are exact for polynomials of degrees 7 and 5.
// See "An adaptive algorithm for numerical integration over an N-dimensional rectangular region"
// (1980).
//
// There are also probes beside each face and each corner. A probe's surprise is how far it is from
// the polynomial of degree 5 that the rules' points predict.
//
// Those points all come in opposite pairs, so a step down on one side of the center can cancel a
// step up on the other. Each axis has one probe with no partner, which gives a seventh difference
// in which they don't. Off the axes, it's parities.stet that keeps them from canceling.
//
// In two dimensions or more, each of those points is level with the center on some axis, or as far
// from it on two, so it's on a mirror plane. The chords aren't.
import math { pi }
import ../geometry/shapes { Interval, max_box_dimension }
import ./box_stops { DiagonalStop, corner, inner, outer, probe, sampled_on_diagonal }
import ./chords
import ./parities
import ./tally { Tally, Verdict, Weights, probe_weights }

// Of the distances tried, this one best shows the staircases that look symmetric to the pairs.
const unpaired = 0.27

// How much each point on an axis counts in its seventh difference, in the order they're sampled.
const seventh_shares: List<F64> =
  chords.shares_in_difference([-inner, -outer, -probe, inner, outer, probe, unpaired])

// How much the inner and outer points on an axis count in predicting the probes on it.
const inner_forecast = forecast(inner, outer)
const outer_forecast = forecast(outer, inner)

// How a term in x^2 * y^2 grows from the outer points to the probes.
const plane_forecast = (probe / outer).powi(4)

// This is Lagrange's formula, in the squares of the distances, through the center and two points.
fn forecast(point: F64, other: F64) -> F64 {
  (probe / point).powi(2) * (probe * probe - other * other) / (point * point - other * other)
}

// How much the surprises count as error. These were chosen with bench/accuracy.stet.
const face_factor = 0.25
const corner_factor = 0.02

// When equal steps cancel, the mean is off by up to about this many times the seventh difference.
// Much less, and their axis wouldn't account for the error, so the other axes would be cut too.
const seventh_factor = 16.0

// A term that's odd on some axis adds nothing to the integral, but it does to a chord's difference,
// by less than this fraction of how far apart it puts the diagonals' fourth differences.
const odd_share = 0.01

// A smooth function's odd parts are seldom further from their forecasts than this many times its
// error, times the square of the dimensions. Much more, and steps that nearly cancel get through.
const most_odd_surprise = 2.5

// A lone slanted step's odd parts are often that far off, so the square counts as at least this.
const least_square = 8

// This is what the diagonals' middle stops count for in the finer rule, all told.
const corners_weight = 6859.0 / 19683.0

// Rounding a coordinate moves a cubic's difference by less than this, times its variation.
const blur_leverage = 32.0

// No two are as far from the center, so that they sample a ring or a shell at six distances.
const chord_stops = [-0.907, -0.553, -0.197, 0.347, 0.751, 0.991]

fn chord_count(n: Size) -> Size { max(n - 1, 0) }
fn diagonal_count(n: Size) -> Size { (1 << n) / 2 }

// The tally's first n rows are the axes' fourth differences. The faces' surprises and the axes'
// seventh differences follow, and then the corners' surprise, the chords' differences and the
// diagonals' fourth differences. The parities' rows are last.
fn face_row(n: Size, axis: Size) -> Size { n + axis }
fn seventh_row(n: Size, axis: Size) -> Size { 2 * n + axis }
fn corner_row(n: Size) -> Size { 3 * n }
fn chord_row(n: Size, chord: Size) -> Size { corner_row(n) + 1 + chord }
fn diagonal_row(n: Size, diagonal: Size) -> Size { chord_row(n, chord_count(n)) + diagonal }

fn parity_rows(n: Size) -> parities.Rows {
  parities.Rows { n, first: diagonal_row(n, diagonal_count(n)) }
}

pub fn point_count(n: Size) -> Int {
  1
    + 7 * n
    + 2 * n * (n - 1)
    + sampled_on_diagonal(n) * (1 << n)
    + chord_stops.size * chord_count(n)
}

pub fn odd_surprise(tally: Tally, n: Size, output: Size) -> parities.Surprise {
  parity_rows(n).surprise(tally, output)
}

pub fn verdict(tally: Tally, sides: [Interval], output: Size) -> Verdict {
  n = sides.size
  var verdict = Verdict { error: tally.disagreement(output) }, at_faces = 0.0, on_axes = 0.0
  rounding = lopsided_rounding(tally, output, sides.sum(side => blur(side)))
  for axis in 0..n {
    surprise = tally.row_total(output, face_row(n, axis)).abs()

    // A lone step's seventh difference is under half of its surprise, and needn't count as well.
    seventh = tally.row_total(output, seventh_row(n, axis)).abs()
    canceled = if seventh > surprise / 2.0 + rounding { seventh_factor * seventh } else { 0.0 }
    verdict.consider(axis, tally.row_total(output, axis).abs() + surprise + canceled)
    on_axes = max(on_axes, canceled)
    at_faces += surprise
  }

  at_corners = tally.row_total(output, corner_row(n)).abs()
  at_boundary = max(face_factor * at_faces, corner_factor * at_corners)
  verdict.error = max(verdict.error, max(at_boundary, on_axes))

  on_chords = tally.largest_total(output, chord_row(n, 0), chord_row(n, chord_count(n)))
  on_diagonals = tally.spread(output, diagonal_row(n, 0), diagonal_row(n, diagonal_count(n)))
  verdict = chords.revise(verdict, on_chords, rounding + odd_share * on_diagonals)

  // Any cut breaks the symmetry, so this blames no axis.
  odd = odd_surprise(tally, n, output).rough
  if odd > most_odd_surprise * F64(max(n * n, least_square)) * verdict.error + rounding {
    verdict.error = corners_weight * odd
  }

  verdict
}

// Returns the spacing of floats along a side, as a fraction of its width.
fn blur(side: Interval) -> F64 {
  F64.epsilon() * (max(side.low.abs(), side.high.abs()) / (side.high - side.low))
}

// Returns how much of a difference rounding would explain. That of the coordinates cancels between
// symmetric samples, but not between lopsided ones.
fn lopsided_rounding(tally: Tally, output: Size, total_blur: F64) -> F64 {
  tally.forecast_rounding(output) + blur_leverage * total_blur * tally.variation(output)
}

pub fn apply<E>(sides: [Interval], outputs: Size, f: fn([F64], edit [F64]) fails E) -> Tally
    fails E {
  // It takes as many samples as the budget was charged for. A tally takes one as it's made.
  claim if succeeds and sides.size <= max_box_dimension {
    Tally.new.calls.size == 1 and Tally.sample.calls.size == point_count(sides.size) - 1
  } except [f]

  n = F64(sides.size)
  center = Weights {
    fine: (12824.0 - 9120.0 * n + 400.0 * n * n) / 19683.0,
    coarse: (729.0 - 950.0 * n + 50.0 * n * n) / 729.0,
  }

  var point = sides.map(side => at(side, 0.0))
  var tally = Tally.new(outputs, parity_rows(sides.size).end(), point, center, f)
  sample_axes(edit tally, edit point, sides, f)
  sample_planes(edit tally, edit point, sides, f)
  sample_corners(edit tally, edit point, sides, f)
  sample_chords(edit tally, sides, f)
  tally
}

// Maps -1..=1 onto a side. It measures from the nearer end, so that rounding can't take it outside.
fn at(side: Interval, offset: F64) -> F64 {
  half = (side.high - side.low) / 2.0
  if offset <= 0.0 { side.low + half * (1.0 + offset) } else { side.high - half * (1.0 - offset) }
}

// Samples the points that are off center along one axis, and leaves `point` at the center.
fn sample_axes<E>(
  edit tally: Tally,
  edit point: [F64],
  sides: [Interval],
  f: fn([F64], edit [F64]) fails E,
) fails E {
  claim if succeeds { Tally.sample.calls.size == 7 * sides.size } except [f]

  n = F64(sides.size)
  inner_weights = Weights { fine: 980.0 / 6561.0, coarse: 245.0 / 486.0 }
  outer_weights = Weights {
    fine: (1820.0 - 400.0 * n) / 19683.0,
    coarse: (265.0 - 100.0 * n) / 1458.0,
  }

  // The forecast for the corners adds up those for the axes and for the planes. Each plane's is
  // net of its two axes.
  corners = corner_row(sides.size)
  outer_at_corners = (outer_forecast - (n - 1.0) * plane_forecast) / 2.0

  odd = parity_rows(sides.size)
  for axis, side in sides {
    (faces, seventh) = (face_row(sides.size, axis), seventh_row(sides.size, axis))
    for done, sign in [-1.0, 1.0] {
      invariant Tally.sample.calls.size == 7 * axis + 3 * done

      point[axis] = at(side, sign * inner)
      tally.sample(point, inner_weights, f)
      tally.add_to_row(axis, 1.0)
      tally.add_to_row(faces, -inner_forecast)
      tally.add_to_row(corners, -inner_forecast / 2.0)
      tally.add_to_row(seventh, seventh_shares[3 * done])
      odd.add_on_axis(edit tally, axis, sign, :inner)

      point[axis] = at(side, sign * outer)
      tally.sample(point, outer_weights, f)
      tally.add_to_row(axis, -1.0 / 7.0)  // This cancels the second derivative.
      tally.add_to_row(faces, -outer_forecast)
      tally.add_to_row(corners, -outer_at_corners)
      tally.add_to_row(seventh, seventh_shares[3 * done + 1])
      odd.add_on_axis(edit tally, axis, sign, :outer)

      point[axis] = at(side, sign * probe)
      tally.sample(point, probe_weights, f)
      tally.add_to_row(faces, 1.0)
      tally.add_to_row(seventh, seventh_shares[3 * done + 2])
      odd.add_on_axis(edit tally, axis, sign, :probe)
    }

    point[axis] = at(side, unpaired)
    tally.sample(point, probe_weights, f)
    tally.add_to_row(seventh, seventh_shares[6])
    point[axis] = at(side, 0.0)
  }
}

// Samples the points that are off center along two axes, and leaves `point` at the center.
fn sample_planes<E>(
  edit tally: Tally,
  edit point: [F64],
  sides: [Interval],
  f: fn([F64], edit [F64]) fails E,
) fails E {
  claim if succeeds { Tally.sample.calls.size == 2 * sides.size * (sides.size - 1) } except [f]

  weights = Weights { fine: 200.0 / 19683.0, coarse: 25.0 / 729.0 }
  odd = parity_rows(sides.size)
  for second in 0..sides.size {
    invariant Tally.sample.calls.size == 2 * second * (second - 1)

    for first in 0..second {
      invariant Tally.sample.calls.size == 2 * second * (second - 1) + 4 * first

      for signs in [(-1.0, -1.0), (-1.0, 1.0), (1.0, -1.0), (1.0, 1.0)] {
        point[first] = at(sides[first], signs.0 * outer)
        point[second] = at(sides[second], signs.1 * outer)
        tally.sample(point, weights, f)
        tally.add_to_row(corner_row(sides.size), -plane_forecast / 4.0)
        odd.add_on_plane(edit tally, first, second, signs)
      }

      point[first] = at(sides[first], 0.0)
    }

    point[second] = at(sides[second], 0.0)
  }
}

// Samples the points that are off center along every axis. The coarser rule has none of these.
fn sample_corners<E>(
  edit tally: Tally,
  edit point: [F64],
  sides: [Interval],
  f: fn([F64], edit [F64]) fails E,
) fails E {
  claim if succeeds {
    Tally.sample.calls.size == sampled_on_diagonal(sides.size) * (1 << sides.size)
  } except [f]

  count = 1 << sides.size
  weights = Weights { fine: corners_weight / F64(count), coarse: 0.0 }
  odd = parity_rows(sides.size)
  for signs in 0..count {
    invariant Tally.sample.calls.size == sampled_on_diagonal(sides.size) * signs

    // Opposite corners are on the same diagonal.
    diagonal = diagonal_row(sides.size, min(signs, count - 1 - signs))
    for done, stop in DiagonalStop.all[..sampled_on_diagonal(sides.size)] {
      invariant Tally.sample.calls.size == sampled_on_diagonal(sides.size) * signs + done

      move_toward_corner(edit point, sides, signs, stop.distance)
      tally.sample(point, if stop is :middle { weights } else { probe_weights }, f)
      odd.add_on_diagonal(edit tally, stop, signs)
      match stop {
        // This cancels the curvature.
        :middle => tally.add_to_row(diagonal, -(probe / corner).powi(2))
        :far => {
          tally.add_to_row(corner_row(sides.size), 1.0 / F64(count))
          tally.add_to_row(diagonal, 1.0)
        }
        :near => {}
      }
    }
  }
}

// A chord's slopes along the axes are Chebyshev's nodes, with alternating signs, which keeps it
// about as far as a line can be from all of the mirror planes. Each chord starts at another axis.
fn sample_chords<E>(edit tally: Tally, sides: [Interval], f: fn([F64], edit [F64]) fails E)
    fails E {
  claim if succeeds {
    Tally.sample.calls.size == chord_stops.size * chord_count(sides.size)
  } except [f]

  n = sides.size
  slopes = List.filled_by(n, k => (-1.0).powi(k) * (pi * F64(k + 1) / F64(2 * n + 1)).sin())
  for chord in 0..chord_count(n) {
    invariant Tally.sample.calls.size == chord_stops.size * chord

    chords.sample(edit tally, chord_row(n, chord), n, chord_stops, (stop, axis) => {
      at(sides[axis], stop * slopes[(axis + chord) % n])
    }, f)
  }
}

// `signs` has a bit for each axis, which is set for its high end.
fn move_toward_corner(edit point: [F64], sides: [Interval], signs: Int, distance: F64) {
  for axis, side in sides {
    point[axis] = at(side, if ((signs >> axis) & 1) == 0 { -distance } else { distance })
  }
}
