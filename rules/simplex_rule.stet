// Grundmann and Möller's pair of rules for a simplex, which are exact for polynomials of degrees 9
// and 7. See "Invariant integration formulas for the n-simplex by combinatorial methods" (1978).
//
// The points come in levels 0 to 4. For a point of level t, pick t vertices, with repeats allowed.
// The point is a weighted mean of the vertices, where each counts once, and twice more for each
// time that it was picked. Level 4 has five evenly spaced points alongside each edge, which give
// that edge's fourth difference at no extra cost.
//
// There's also a probe beside each vertex. Each level has a point on the line from the center to
// that vertex, and the probe's surprise is how far it is from the quartic through those five.
// Three more probes lie between it and them, and its residue is how far it is from the polynomial
// through all eight, whose degree is the coarser rule's.
//
// The rules are symmetric, so a step down on one side of a mirror plane can cancel a step up on the
// other, in both alike. They don't cancel in the function's moment about that plane, so the rules
// are compared on its moments too.
//
// In three dimensions or more, each of those points has two vertices' weights equal, so it's on a
// mirror plane. The chords aren't.
import ../geometry/cuts { edge_number }
import ./chords
import ./tally { Tally, Verdict, Weights, probe_margin, probe_weights }

const top_level = 4

// The points on the line to a vertex are its stops. The levels come first, and then the probes.
const probes_per_vertex = 4
const last_stop = top_level + probes_per_vertex

// This is about the share of a simplex that a step can cut off unseen by the rules.
const blind_share = 0.2

// Noise in a function's values can make a residue about this many times the pair's error.
const noise_leverage = 50.0

// For a smooth function, the rules' gap on a moment is seldom more than this many times the error.
const most_moment_gap = 200.0

// When equal steps cancel, the mean is off by up to about this many times that gap.
const moment_factor = 4.0

// Steps leave residues of well over this fraction of that gap, even when they're near the center.
const least_step_residue = 1e-8

// A chord's reach ends on a face, and there's room for half as much on the center's other side.
const chord_stops = [-0.497, -0.419, -0.233, 0.271, 0.523, 0.761, 0.917, 0.991]

// One chord is far from the planes of all the vertices. It takes more to be far from those of any
// four, and to reach toward each vertex.
fn chord_count(n: Size) -> Size { max(min(2 * n - 4, n + 1), 0) }

pub fn point_count(n: Size) -> Int {
  (n + 2) * (n + 3) * (n + 4) * (n + 5) / 24
    + probes_per_vertex * (n + 1)
    + chord_stops.size * chord_count(n)
}

// The tally starts with a row for each edge's fourth difference. The next two compare the rules of
// degrees 7 and 5, and those of degrees 5 and 3. Then each vertex has its probe's surprise, the
// last correction to its forecast, which is the quartic's difference from a cubic, and its residue.
// Next are the rules' gaps on the moment toward each vertex, and the chords come last.
fn edge_count(n: Size) -> Size { n * (n + 1) / 2 }
fn upper_gap_row(n: Size) -> Size { edge_count(n) }
fn lower_gap_row(n: Size) -> Size { edge_count(n) + 1 }
fn surprise_row(n: Size, vertex: Size) -> Size { edge_count(n) + 2 + 3 * vertex }
fn correction_row(n: Size, vertex: Size) -> Size { surprise_row(n, vertex) + 1 }
fn residue_row(n: Size, vertex: Size) -> Size { surprise_row(n, vertex) + 2 }
fn moment_row(n: Size, vertex: Size) -> Size { residue_row(n, n) + 1 + vertex }
fn chord_row(n: Size, chord: Size) -> Size { moment_row(n, n) + 1 + chord }

// `lengths` has each edge's length as a fraction of the longest.
pub fn verdict(tally: Tally, n: Size, output: Size, lengths: [F64]) -> Verdict {
  hidden = hidden_error(tally, n, output)
  error = max(pair_error(tally, n, output), max(hidden, corner_error(tally, n, output)))
  var verdict = Verdict { error: max(error, canceled_error(tally, n, output, error)) }
  for to in 0..=n {
    for from in 0..to {
      edge = edge_number(from, to)
      var roughness = tally.row_total(output, edge).abs()

      // A step crosses the edges whose ends are surprised differently. It's as high on a short
      // edge as on a long one, so their lengths have to decide.
      if hidden > 0.0 {
        at_from = tally.row_total(output, surprise_row(n, from))
        at_to = tally.row_total(output, surprise_row(n, to))
        roughness += lengths[edge] * (at_from - at_to).abs()
      }

      verdict.consider(edge, roughness)
    }
  }

  on_chords = tally.largest_total(output, chord_row(n, 0), chord_row(n, chord_count(n)))
  chords.revise(verdict, on_chords, tally.forecast_rounding(output))
}

// The forecasts are of far lower degree than the rules, so a smooth function always surprises them
// by more than its error. A surprise only counts if it's well above the corrections that led to it,
// or the inner probes fail to explain it. That shows a step or a kink that's small beside the
// function's curve.
fn hidden_error(tally: Tally, n: Size, output: Size) -> F64 {
  var correction = 0.0
  for vertex in 0..=n {
    correction = max(correction, tally.row_total(output, correction_row(n, vertex)).abs())
  }

  // Of a smooth function's surprise, the inner probes leave less than this. Each one shrinks it in
  // proportion to how far the forecast has to reach.
  unexplained = distance(n, top_level).powi(probes_per_vertex - 1) / 4.0

  rounding = tally.forecast_rounding(output)
  noise = rounding + noise_leverage * pair_error(tally, n, output)
  var total = 0.0
  for vertex in 0..=n {
    surprise = tally.row_total(output, surprise_row(n, vertex)).abs()
    residue = tally.row_total(output, residue_row(n, vertex)).abs()
    if surprise > 2.0 * correction + rounding or residue > unexplained * surprise + noise {
      total += max(surprise, residue)
    }
  }

  blind_share * total / F64(n + 1)
}

// However small a residue is, it could be a step that cuts off the corner beyond the inner probes.
fn corner_error(tally: Tally, n: Size, output: Size) -> F64 {
  total = total_residue(tally, n, output)
  if total > tally.forecast_rounding(output) {
    total * distance(n, last_stop - 1).powi(n)
  } else {
    0.0
  }
}

// Returns the error from steps that cancel, or 0 if the error that's been `seen` explains the
// rules' gaps on the moments. The difference of two vertices' moments is the one about their mirror
// plane.
fn canceled_error(tally: Tally, n: Size, output: Size, seen: F64) -> F64 {
  gap = tally.spread(output, moment_row(n, 0), moment_row(n, n + 1))
  if gap <= most_moment_gap * seen + tally.forecast_rounding(output) { return 0.0 }

  // A polynomial of degree 7 has such a gap too. Its residues are only rounding, as they are when
  // the steps miss the lines to the vertices, but it bends those lines by far more than the gap.
  is_polynomial = total_residue(tally, n, output) <= least_step_residue * gap
    and tally.largest_total(output, surprise_row(n, 0), moment_row(n, 0)) > gap
  if is_polynomial { 0.0 } else { moment_factor * gap }
}

fn total_residue(tally: Tally, n: Size, output: Size) -> F64 {
  var total = 0.0
  for vertex in 0..=n {
    total += tally.row_total(output, residue_row(n, vertex)).abs()
  }

  total
}

// The pair can agree by luck. So their gap is only believed as far as the gaps between the rules of
// lower degree, which use the same points, are shrinking toward it.
fn pair_error(tally: Tally, n: Size, output: Size) -> F64 {
  gap = tally.disagreement(output)
  upper = tally.row_total(output, upper_gap_row(n)).abs()
  lower = tally.row_total(output, lower_gap_row(n)).abs()

  // Agreement down to rounding isn't luck.
  if gap <= tally.rounding(output) { return gap }

  // Either of the other gaps can be small by luck too, so it's the larger that counts.
  ratio = if gap < upper < lower { max(gap / upper, upper / lower) } else { 1.0 }
  max(gap, max(upper, lower) * ratio * ratio / 2.0)
}

pub fn apply<E>(vertices: [List<F64>], outputs: Size, f: fn([F64], edit [F64]) fails E) -> Tally
    fails E {
  // It takes as many samples as the budget was charged for. A tally takes one as it's made.
  claim if succeeds {
    Tally.new.calls.size == 1 and Tally.sample.calls.size == point_count(vertices.size - 1) - 1
  } except [f]

  n = vertices.size - 1
  center = offset_of(vertices, 1.0 / F64(n + 1))
  var point = List.filled_by(n, axis => vertices[0][axis] + center[axis])
  var tally = Tally.new(outputs, chord_row(n, chord_count(n)), point, weights_of(n, 0), f)
  for level in 1..top_level + 1 {
    invariant Tally.sample.calls.size == ways(level - 1, n + 2) - 1

    sample_level(edit tally, edit point, vertices, level, f)
  }

  proof ways_in_closed_form(n + 2)
  for probe in 0..probes_per_vertex {
    invariant Tally.sample.calls.size == ways(top_level, n + 2) - 1 + probe * (n + 1)

    sample_probes(edit tally, edit point, vertices, center, last_stop - probe, f)
  }

  sample_chords(edit tally, vertices, center, f)
  tally
}

// At the end of a chord's reach, the vertices' weights are in proportion to 0, 1, 4, 9 and so on,
// which is about as far as a point can be from all of the mirror planes. Each chord starts that
// count at another vertex. `center` is an offset from the first vertex.
fn sample_chords<E>(
  edit tally: Tally,
  vertices: [List<F64>],
  center: [F64],
  f: fn([F64], edit [F64]) fails E,
) fails E {
  claim if succeeds {
    Tally.sample.calls.size == chord_stops.size * chord_count(vertices.size - 1)
  } except [f]

  n = vertices.size - 1
  total = F64(n * (n + 1) * (2 * n + 1) / 6)
  for chord in 0..chord_count(n) {
    invariant Tally.sample.calls.size == chord_stops.size * chord

    shift = chord * (n + 1) / chord_count(n)
    var reach = center.map(offset => -offset)
    for at, vertex in vertices {
      share = F64((at + shift) % (n + 1)).powi(2) / total
      for axis, x in vertex { reach[axis] += share * (x - vertices[0][axis]) }
    }

    chords.sample(edit tally, chord_row(n, chord), n, chord_stops, (stop, axis) => {
      vertices[0][axis] + (center[axis] + stop * reach[axis])
    }, f)
  }
}

// Samples one stop on the line to each vertex. `center` is an offset from the first vertex.
fn sample_probes<E>(
  edit tally: Tally,
  edit point: [F64],
  vertices: [List<F64>],
  center: [F64],
  stop: Int,
  f: fn([F64], edit [F64]) fails E,
) fails E {
  claim if succeeds { Tally.sample.calls.size == vertices.size } except [f]

  n = vertices.size - 1
  (away, in_residue) = (distance(n, stop), share_in_residue(n, stop))
  for at, vertex in vertices {
    for axis, x in vertex {
      point[axis] = x + away * (center[axis] - (x - vertices[0][axis]))
    }

    tally.sample(point, probe_weights, f)
    tally.add_to_row(residue_row(n, at), in_residue)
    if stop == last_stop { tally.add_to_row(surprise_row(n, at), 1.0) }
  }
}

fn sample_level<E>(
  edit tally: Tally,
  edit point: [F64],
  vertices: [List<F64>],
  level: Int,
  f: fn([F64], edit [F64]) fails E,
) fails E {
  require 1 <= level <= top_level

  claim if succeeds { Tally.sample.calls.size == ways(level, vertices.size) } except [f]

  n = vertices.size - 1
  weights = weights_of(n, level)
  upper_gap = weights.coarse - weight(n, top_level - 2, level)
  lower_gap = weight(n, top_level - 2, level) - weight(n, top_level - 3, level)
  (quartic, cubic) = (forecast(n, 0, top_level, level), forecast(n, 1, top_level, level))
  in_residue = share_in_residue(n, level)

  share = 1.0 / F64(n + 1 + 2 * level)
  in_moment = 2.0 * share * (weights.fine - weights.coarse)
  base = offset_of(vertices, share)
  var picks = [0; top_level]
  loop {
    invariant Tally.sample.calls.size + 1 + choices_after(picks[..level], n) == ways(level, n + 1)

    for axis, origin in vertices[0] {
      var offset = base[axis]
      for pick in picks[..level] { offset += 2.0 * share * (vertices[pick][axis] - origin) }
      point[axis] = origin + offset
    }

    tally.sample(point, weights, f)
    for pick in picks[..level] { tally.add_to_row(moment_row(n, pick), in_moment) }
    if level == top_level {
      add_to_edges(edit tally, picks, n)
    } else {
      tally.add_to_row(upper_gap_row(n), upper_gap)
      tally.add_to_row(lower_gap_row(n), lower_gap)
    }

    if picks[0] == picks[level - 1] {
      tally.add_to_row(surprise_row(n, picks[0]), -quartic)
      tally.add_to_row(correction_row(n, picks[0]), quartic - cubic)
      tally.add_to_row(residue_row(n, picks[0]), in_residue)
    }

    if not advance(edit picks[..level], n) { return }
  }
}

// Returns how much a stop counts in forecasting the last one from those in first..=last. This is
// Lagrange's formula.
fn forecast(n: Size, first: Int, last: Int, stop: Int) -> F64 {
  var coefficient = 1.0
  for other in first..=last {
    if other == stop { continue }
    coefficient *= (distance(n, other) - probe_margin) / (distance(n, other) - distance(n, stop))
  }

  coefficient
}

fn share_in_residue(n: Size, stop: Int) -> F64 {
  if stop == last_stop { 1.0 } else { -forecast(n, 0, last_stop - 1, stop) }
}

// Returns how far a stop is from its vertex, where the center is at 1.
fn distance(n: Size, stop: Int) -> F64 {
  if stop == last_stop { return probe_margin }

  of_level = F64(n + 1) / F64(n + 1 + 2 * min(stop, top_level))
  if stop <= top_level { return of_level }
  of_level * F64(last_stop - stop) / F64(probes_per_vertex)
}

// Adds up the same share of each vertex's offset from the first. Points are built from offsets so
// that far from 0, where floats are coarse, they're only rounded once.
fn offset_of(vertices: [List<F64>], share: F64) -> List<F64> {
  List.filled_by(vertices.size - 1, axis => {
    vertices.sum(vertex => share * (vertex[axis] - vertices[0][axis]))
  })
}

// Moves to the next sorted choice of vertices from 0..=last, or returns false if there's none.
fn advance(edit picks: [Int], last: Int) -> Bool {
  proved require every pick in picks { 0 <= pick <= last }
  proved require 1 <= picks.size <= top_level

  claim every pick in picks { 0 <= pick <= last }
  claim choices_after(old picks, last) == if result { choices_after(picks, last) + 1 } else { 0 }

  at = picks.find_last_where(pick => pick < last) else return false
  picks[at..].fill(picks[at] + 1)
  true
}

fn weights_of(n: Size, level: Int) -> Weights {
  Weights { fine: weight(n, top_level, level), coarse: weight(n, top_level - 1, level) }
}

// Returns a point's weight in the rule that has levels up to `top`, whose degree is 2 * top + 1.
fn weight(n: Size, top: Int, level: Int) -> F64 {
  if level > top { return 0.0 }

  degree = 2 * top + 1
  below_top = top - level
  var divisor = F64(1 << (2 * top))
  for k in 1..=below_top { divisor *= -F64(k) }
  for k in 1..=degree - below_top { divisor *= F64(n + k) }
  F64(n + 1 + 2 * level).powi(degree) / divisor
}

// Adds the latest sample to the fourth difference of each edge that it's alongside. Those are the
// edges whose ends are its only picks.
fn add_to_edges(edit tally: Tally, picks: [Int; top_level], n: Size) {
  (first, last) = (picks[0], picks[top_level - 1])
  if first == last {
    for other in 0..=n {
      if other != first { tally.add_to_row(edge_number(first, other), 1.0) }
    }
  } else if picks.all(pick => pick == first or pick == last) {
    is_midway = picks[1] != picks[2]
    tally.add_to_row(edge_number(first, last), if is_midway { 6.0 } else { -4.0 })
  }
}

// Counts the ways to pick `count` times from `kinds` things, with repeats and in no order.
spec fn ways(count: Int, kinds: Int) -> Int {
  decreases count + kinds

  if count <= 0 {
    1
  } else if kinds <= 0 {
    0
  } else {
    ways(count - 1, kinds) + ways(count, kinds - 1)
  }
}

// Counts the sorted choices that `advance` has yet to visit.
spec fn choices_after(picks: [Int], last: Int) -> Int {
  if picks.is_empty() { return 0 }
  ways(picks.size, last - picks[0]) + choices_after(picks[1..], last)
}

proof fn ways_in_closed_form(k: Int) {
  require k >= 0
  claim ways(1, k) == k
  claim 2 * ways(2, k) == k * (k + 1)
  claim 6 * ways(3, k) == k * (k + 1) * (k + 2)
  claim 24 * ways(4, k) == k * (k + 1) * (k + 2) * (k + 3)

  if k > 0 { ways_in_closed_form(k - 1) }
}
