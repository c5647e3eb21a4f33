// A peak is followed in the same way whichever part and output it's in, and whatever the units.
// So what the other tests show for a lone part and its first output holds for the later ones too.
import cubature { Cell, Integration, Interval, Part, Problem, Shape, integrate }
import random
import ./fixtures { corner_vertices, relative }
import ./scenes { Peaks }

const budget = 6000

fn cells_alone(peaks: Peaks) -> List<Cell> {
  var run = Integration.new([peaks.part], 1)
  _ = run.refine(
    [relative(1e-4)],
    (p, edit out) => peaks.field(p, edit out),
    budget,
  ) catch Problem.out_of_evaluations(_) {}

  run.cells()
}

// Multiplies each axis by its factor.
fn stretched(shape: Shape, factors: [F64]) -> Shape {
  match shape {
    :box(sides) => :box(List.filled_by(sides.size, axis => {
      Interval { low: factors[axis] * sides[axis].low, high: factors[axis] * sides[axis].high }
    }))
    :simplex(vertices) => :simplex(vertices.map(vertex => {
      List.filled_by(vertex.size, axis => factors[axis] * vertex[axis])
    }))
  }
}

// This is a box or a simplex below 0 on every axis, whose widths are far apart. It may be flat.
fn bystander(n: Int, edit rng: random.Rng) -> Part {
  var widths = List.filled_by(n, _ => 10.0.powi(rng.between(-3, 3)))
  if rng.chance(0.3) { widths[0] = 0.0 }
  if rng.chance(0.5) {
    return Part.box("other", widths.map(width => (-1.0 - width, -1.0)))
  }

  Part.simplex("other", corner_vertices(widths).map(vertex => vertex.map(x => -1.0 - x)))
}

test "a part has the same cells among parts where the function is 0" (seed: u32) {
  peaks = scenes.peaks_from(seed, 1)
  var rng = random.stream(seed, 1)
  var parts =
    List.filled_by(rng.between(1, 5), _ => { bystander(peaks.part.shape.dimension(), edit rng) })

  index = rng.between(1, parts.size)
  parts.insert(index, peaks.part)
  others = parts.filter(part => part.label == "other")
  spent_on_others = integrate(others, [relative(0.0)], (_, edit out) => out.fill(0.0)).evaluations

  var run = Integration.new(parts, 1)
  _ = run.refine([relative(1e-4)], (p, edit out) => {
    if p[0] < 0.0 { out.fill(0.0) } else { peaks.field(p, edit out) }
  }, budget + spent_on_others) catch Problem.out_of_evaluations(_) {}

  own = run.cells().filter(cell => cell.part == index)
  expect own == cells_alone(peaks).map(cell => Cell { ..cell, part: index })
}

test "an output has the same cells among outputs that are 0" (seed: u32) {
  peaks = scenes.peaks_from(seed, 1)
  var rng = random.stream(seed, 1)
  outputs = rng.between(2, 12)
  output = rng.below(outputs)

  var run = Integration.new([peaks.part], outputs)
  _ = run.refine(List.filled(outputs, relative(1e-4)), (p, edit out) => {
    out.fill(0.0)
    peaks.field(p, edit out[output..])
  }, budget) catch Problem.out_of_evaluations(_) {}

  own = run.cells().map(cell => Cell { ..cell, estimates: [cell.estimates[output]] })
  expect own == cells_alone(peaks)
}

// The factors are powers of two, so nothing rounds differently.
test "a part has the same cells when its axes are in other units" (seed: u32) {
  peaks = scenes.peaks_from(seed, 1)
  var rng = random.stream(seed, 1)
  factors = List.filled_by(peaks.part.shape.dimension(), _ => 1.0.ldexp(rng.between(-40, 40)))

  var run = Integration.new([Part { ..peaks.part, shape: stretched(peaks.part.shape, factors) }], 1)
  _ = run.refine([relative(1e-4)], (p, edit out) => {
    peaks.field(List.filled_by(p.size, axis => p[axis] / factors[axis]), edit out)
  }, budget) catch Problem.out_of_evaluations(_) {}

  expect run.cells().map(cell => cell.shape)
    == cells_alone(peaks).map(cell => stretched(cell.shape, factors))
}

test "a peak has the same cells in the last of many outputs, after thousands of other parts" {
  set_time_limit(120s)
  (peaks, outputs, index) = (scenes.peaks_from(u32(each(0..8)), 1), 20, 3000)
  other = Part.box("other", List.filled(peaks.part.shape.dimension(), (-2.0, -1.0)))
  spent_on_each = integrate([other], [relative(0.0)], (_, edit out) => out.fill(0.0)).evaluations

  var run = Integration.new(List.filled(index, other) + [peaks.part], outputs)
  _ = run.refine(List.filled(outputs, relative(1e-4)), (p, edit out) => {
    out.fill(0.0)
    if p[0] >= 0.0 { peaks.field(p, edit out[outputs - 1..]) }
  }, budget + index * spent_on_each) catch Problem.out_of_evaluations(_) {}

  own = run.cells()[index..]
    .map(cell => Cell { ..cell, part: 0, estimates: [cell.estimates[outputs - 1]] })
  expect own == cells_alone(peaks)
}
