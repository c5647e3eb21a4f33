// A peak that's been found is counted whole however wide its part is, or the run fails.
import cubature { Guide, Interval, Part, Problem, integrate }
import random { Rng }
import ./fixtures { absolute, cube, normal, phi, relative, unit_vertices, whole_line }

fn expect_whole(part: Part, tolerance: F64) {
  report = integrate([part], [relative(tolerance)], (p, edit out) => { out[0] = normal(p) })
  expect report.totals[0].value.is_near(1.0, tolerance)
}

test "a normal is counted whole at the center of a very wide square, or of a widely scaled plane" {
  set_time_limit(120s)
  plane = Part.box("plane", List.filled(2, whole_line), List.filled(2, Guide { scale: 1e20 }))
  expect_whole(each(cube(2, 1e20), cube(2, 1e100), plane), 1e-6)
}

test "a normal is counted whole at the center of a very wide box in three or four dimensions" {
  set_time_limit(120s)
  (n, tolerance) = each((3, 1e-4), (4, 1e-2))
  expect_whole(cube(n, 1e20), tolerance)
}

test "a run in a very wide square can be stopped and resumed" {
  fixtures.expect_resumable(cube(2, 1e20), 1e-6, normal)
}

fn moved(part: Part, by: [F64]) -> Part {
  Part {
    ..part,
    shape: match part.shape {
      :box(sides) => :box(List.filled_by(sides.size, axis => {
        Interval { low: sides[axis].low - by[axis], high: sides[axis].high - by[axis] }
      }))
      :simplex(vertices) => :simplex(vertices.map(vertex => {
        List.filled_by(vertex.size, axis => vertex[axis] - by[axis])
      }))
    },
  }
}

// Returns a part that's about this wide, and one of its first samples. That one is near 0, since
// anywhere else floats would be too coarse for a peak.
fn draw_part(width: F64, edit rng: Rng) -> (Part, List<F64>) {
  n = rng.between(1, 2)
  part = if rng.chance(0.5) {
    Part.box("box", List.filled_by(n, _ => (0.0, width * (1.0 + rng.float()))))
  } else {
    vertices = unit_vertices(n).map(vertex => vertex.map(x => width * (x + 0.3 * rng.float())))
    Part.simplex("simplex", vertices)
  }

  samples = fixtures.first_samples(part)
  sample = if rng.chance(0.5) { 0 } else { rng.below(samples.size) }
  near_zero = moved(part, samples[sample])
  (near_zero, fixtures.first_samples(near_zero)[sample])
}

test "a success has all of a peak at any first sample, in a part of any width" (seed: u32) {
  set_time_limit(120s)
  var rng = random.new(seed)
  (part, center) = draw_part(10.0.pow(5.0 + 20.0 * rng.float()), edit rng)
  tolerance = if rng.chance(0.5) { relative(1e-4) } else { absolute(1e-4) }
  report = integrate([part], [tolerance], (p, edit out) => {
    out[0] = 1.0
    for axis, x in p { out[0] *= phi(x - center[axis]) }
  }, 100_000) catch Problem(_) {
    // A box's center is on its cuts, so it can always be followed.
    expect not (part.shape is :box(_) and center == fixtures.first_samples(part)[0])
    expect part.shape.widths().any(width => width > 1e10)
    return
  }

  expect report.totals[0].value.is_near(1.0, 1e-3)
}

// Measured against such a box, even a round peak is a thin ridge along its shorter side.
test "a peak at a box's center is counted whole in any output, whatever its sides" {
  set_time_limit(120s)
  var rng = random.new(each(0..12))
  var reaches = [8.0 * 100.0.pow(rng.float()), 8.0 * 1e14.pow(rng.float())]
  rng.shuffle(edit reaches)
  part = Part.box("box", reaches.map(reach => (-reach, reach)))
  output = rng.below(2)
  report = integrate([part], List.filled(output + 1, absolute(1e-2)), (p, edit out) => {
    out.fill(0.0)
    out[output] = phi(p[0]) * phi(p[1])
  })

  expect report.totals[output].value.is_near(1.0, 0.1)
}
