// The rules hold for parts and values from the ends of the range of floats too.
import cubature { BadPart, Integration, Part, Problem, Tolerance }
import math
import random { Rng }
import ./fixtures { corner }

const budget = 3000

fn any_size(edit rng: Rng) -> F64 {
  exponent = rng.choice([-1070, -1020, -700, -300, -40, 0, 0, 0, 40, 300, 700, 1015])
    else panic("there are some")

  rng.float().ldexp(exponent + rng.below(9))
}

// Makes a box or a simplex within some intervals, each of which may be only a few floats wide.
fn part_within(sides: [(F64, F64)], edit rng: Rng) -> Part {
  if rng.chance(0.5) { return Part.box("box", sides) }
  Part.simplex("simplex", List.filled_by(sides.size + 1, _ => {
    sides.map(((low, high)) => min(low + rng.float() * (high - low), high))
  }))
}

fn any_side(edit rng: Rng) -> (F64, F64) {
  low = if rng.chance(0.5) { 0.0 } else { any_size(edit rng) * (rng.float() - 0.5) }
  if low != 0.0 and rng.chance(0.5) { return (low, low + low.abs().ldexp(-rng.below(54))) }
  (low, low + any_size(edit rng))
}

type Look = step | pole | spike | noise

// `along` is how far a point is along the sides, on average.
fn value_at(look: Look, along: F64) -> F64 {
  match look {
    :step => if along < 0.4 { 1.0 } else { -1.0 }
    :pole => 1.0 / (along + 1e-300).sqrt()
    :spike => F64(Int(along == 0.5))
    :noise => (1e9 * along).sin()
  }
}

test "an extreme run keeps the rules, or is refused" (seed: u32, looks: (Look, Look)) {
  var rng = random.new(seed)
  sides = List.filled_by(rng.between(1, 3), _ => any_side(edit rng))
  parts = List.filled_by(rng.between(1, 2), _ => part_within(sides, edit rng))
  scales = [any_size(edit rng), any_size(edit rng)]
  var run = Integration.new(parts, 2) catch BadPart { flaw: :size_out_of_range | :not_finite, .. } {
    return
  }

  tolerances = List.filled(2, Tolerance { relative: 1e-3 })
  var calls = 0, has_bad_value = false, problem: Problem? = none
  _ = run.refine(tolerances, (point, edit out) => {
    calls += 1
    var along = 0.0
    for axis, (low, high) in sides {
      expect low <= point[axis] <= high
      along += (point[axis] - low) / (high - low) / F64(sides.size)
    }

    out.copy_from([scales[0] * value_at(looks.0, along), scales[1] * value_at(looks.1, along)])
    if out.any(value => not value.is_finite()) { has_bad_value = true }
  }, budget) catch e {
    problem = e
  }

  expect calls == run.evaluations and calls <= budget
  expect has_bad_value == (problem is some(:not_finite(_, _, _)))
  if problem is some(:not_finite(_, _, _) | :overflow(_)) { return }

  (cells, report) = (run.cells(), run.report())
  for output, total in report.totals {
    expect total.value == math.exact_sum(cells.map(cell => cell.estimates[output].value))
    expect total.error == math.exact_sum(cells.map(cell => cell.estimates[output].error))
    expect total.value.is_finite() and total.error.is_finite()
  }

  for index, part in parts {
    volume = math.exact_sum(cells.filter(cell => cell.part == index).map(cell => cell.volume))
    expected = if report.parts[index].is_flat { 0.0 } else { part.shape.volume() else -1.0 }
    expect volume.is_near(expected, 1e-13 * expected)
  }
}

test "an error covers the true one, however small the values or the volume are" (seed: u32) {
  var rng = random.new(seed)
  (n, is_box) = (rng.between(1, 3), rng.chance(0.5))
  (of_values, of_width) = [(-1000, -10), (-1050, 0), (-1050, 100), (-600, -150)][rng.below(4)]
  (exponent, width) = (of_values + rng.between(-22, 22), 1.0.ldexp(of_width))
  part = if is_box { Part.box("box", List.filled(n, (0.0, width))) } else { corner(n, width) }

  // The other outputs are 0, or of an ordinary size.
  others = List.filled_by(rng.between(1, 5), _ => F64(rng.below(2)))
  output = rng.below(others.size)
  var run = Integration.new([part], others.size)
  _ = run.refine(List.filled(others.size, Tolerance { relative: 1e-6 }), (point, edit out) => {
    out.copy_from(others)
    out[output] = (1.0 - point[0] / width).powi(2).ldexp(exponent)
  }, budget) catch Problem(_) {}

  // Scaling up by a power of two is exact.
  (total, up) = (run.report().totals[output], -exponent - n * of_width)
  exact = if is_box { 1.0 / 3.0 } else { [1.0 / 3.0, 1.0 / 4.0, 1.0 / 10.0][n - 1] }
  expect total.value.ldexp(up).is_near(exact, total.error.ldexp(up))
}

// The test of extreme runs found this, at seed 458508597.
test "a simplex that's a few subnormal floats wide isn't sampled beyond its vertices" {
  (n, floats) = (each(2..=4), each(1..=20))
  (low, high) = (22.0.ldexp(-1074), F64(22 + floats).ldexp(-1074))
  (base, tip) = each((low, high), (high, low))
  for first in 0..=n {
    vertices = List.filled_by(n + 1, at => List.filled_by(n, axis => {
      is_far = (first + at) % (n + 1) == axis
      if axis > 0 { 1e40 * F64(Int(is_far)) } else if is_far { tip } else { base }
    }))

    var run = Integration.new([Part.simplex("film", vertices)], 1)
    report = run.refine([Tolerance { relative: 1e-3 }], (point, edit out) => {
      expect low <= point[0] <= high
      out.fill(1.0)
    })

    expect report.evaluations > 0
  }
}
