// A tail is in the total or in the error, and one that has no integral is no success.
import cubature { Guide, Integration, Part, Problem, Tolerance, integrate }
import math { pi }
import random
import ./fixtures { absolute, half_line, infinity, phi, relative, whole_line }

const loose = Tolerance { absolute: 1e-3, relative: 1e-3 }

// Returns the value of a success.
fn outcome(sides: [(F64, F64)], tolerance: Tolerance, f: fn([F64]) -> F64) -> F64? {
  report = integrate([Part.box("box", sides)], [tolerance], (p, edit out) => {
    out[0] = f(p)
  }) catch Problem(_) {
    return none
  }

  report.totals[0].value
}

test "tails that fall no faster than 1/x fail" {
  expect outcome([half_line], loose, _ => 1.0) is none
  expect outcome([(1.0, infinity)], loose, p => 1.0 / p[0]) is none
  expect outcome([(-infinity, -1.0)], loose, p => 1.0 / p[0]) is none
  expect outcome([half_line], loose, p => p[0].powi(3) / (1.0 + p[0] * p[0]).powi(2)) is none
  expect outcome([whole_line], loose, p => p[0].sin()) is none
  expect outcome([whole_line], loose, p => p[0].sin_full_range()) is none
  expect outcome(List.filled(3, whole_line), loose, _ => 1.0) is none
}

test "a tail that's too slow to follow fails, with what lies beyond in its error" {
  var run = Integration.new([Part.box("tail", [(1.0, infinity)])], 1)
  excess = each(0.1, 0.01, 0.001, 0.0001)
  expect run.refine([relative(1e-6)], (p, edit out) => {
    expect p[0] < 1e30
    out[0] = p[0].pow(-1.0 - excess)
  }) fails Problem.precision_limit(0)

  expect fixtures.covers(run.report().totals[0], 1.0 / excess)
}

test "a mean that diverges doesn't keep the mass from its tolerance" {
  var run = Integration.new([Part.box("line", [whole_line])], 2)
  expect run.refine([loose, loose], (p, edit out) => {
    out[0] = 1.0 / (pi * (1.0 + p[0] * p[0]))
    out[1] = p[0] / (pi * (1.0 + p[0] * p[0]))
  }) fails Problem.precision_limit(1)

  expect run.report().totals[0].value.is_near(1.0, 1e-3)
}

test "a later output's faint, wide tail is named, once the first output has met its tolerance" {
  var run = Integration.new([Part.box("tail", [half_line])], 2)
  expect run.refine([loose, loose], (p, edit out) => {
    out.copy_from([(-p[0]).exp(), 1e-12 / (1.0 + 1e-12 * p[0])])
  }) fails Problem.precision_limit(1)

  expect run.report().totals[0].value.is_near(1.0, 1e-3)
}

test "a later output's tail that barely diverges, and changes sign across an axis, is named" {
  set_time_limit(120s)
  var run = Integration.new([Part.box("strip", [(-1.0, 1.0), (2.0, infinity)])], 2)
  expect run.refine([loose, loose], (p, edit out) => {
    out.copy_from([(-p[1]).exp(), p[0] / (p[1] * p[1].ln())])
  }) fails Problem.precision_limit(1)

  expect run.report().totals[0].value.is_near(0.270671, 1e-3)
}

test "a tail that's faint only because it starts far out isn't left out" {
  side = each((1e12, infinity), (-infinity, -1e12))
  expect outcome([side], absolute(1e-9), p => p[0].abs().pow(-1.5)) is some(value)
    and value.is_near(2e-6, 1e-9)
  expect outcome([side], loose, p => 1.0 / p[0]) is none
  expect outcome([side], loose, p => (1e12 - p[0].abs()).exp() + 1.0 / p[0].abs()) is none
  expect outcome([(-1.0, 1.0), side], loose, p => p[0] * p[0] / p[1]) is none
}

test "a density that's far wider than its scale isn't left out" {
  side = each(whole_line, (-infinity, 1e40))
  expect outcome([side], absolute(1e-4), p => phi(p[0]) + phi(p[0] / 1e12) / 1e12) is some(value)
    and value.is_near(2.0, 1e-4)
}

test "a scale that's too small to reach the function's bulk is no success" {
  part = Part.box("line", [whole_line], [Guide { scale: each(1e-60, 1e-200, 1e-300) }])
  expect integrate([part], [loose], (p, edit out) => {
    out[0] = phi(p[0])
  }) fails Problem.precision_limit(0)
}

test "opposite tails don't cancel, whatever lies between them" {
  (bulk, n) = (each(0.0, 1.0, 100.0), each(1, 2))
  expect outcome(List.filled(n, whole_line), loose, p => {
    x = p[n - 1]
    (bulk + x) / (1.0 + x * x) * if n == 2 { phi(p[0]) } else { 1.0 }
  }) is none
}

test "a divergent tail doesn't cancel across another axis" {
  across = (-1.0, 1.0)
  expect outcome([half_line, across], loose, p => p[1] / (1.0 + p[0])) is none
  expect outcome([across, half_line], loose, p => (p[0] - p[0].powi(3)) / (1.0 + p[1])) is none
  expect outcome([half_line, whole_line], loose, p => p[1] * phi(p[1]) / (1.0 + p[0])) is none

  // The bulk hides that these tails are level, and they're 0 on each cell's axis.
  height = each(1.0, 0.1, 0.01)
  expect outcome(
    [half_line, across],
    loose,
    p => (2.0 + p[0]).powi(-2) + height * p[1] / (2.0 + p[0]),
  ) is none
  expect outcome([half_line, across], loose, p => (-p[0]).exp() + height * p[1] / (1.0 + p[0]))
    is none
}

test "tails that have integrals may cancel" {
  expect outcome([whole_line], absolute(1e-9), p => p[0] / (1.0 + p[0] * p[0]).pow(1.25))
      is some(odd)
    and odd.is_near(0.0, 1e-9)
  expect outcome([whole_line], absolute(1e-3), p => p[0].cos() / (1.0 + p[0] * p[0])) is some(wave)
    and wave.is_near(pi / 1.0.exp(), 1e-3)
  expect outcome([half_line, (-1.0, 2.0)], relative(1e-9), p => p[1] / (1.0 + p[0] * p[0]))
      is some(slope)
    and slope.is_near(0.75 * pi, 2e-9)
}

// This is about 1/x, until the power overflows and makes it 0.
fn softened(x: F64, power: Int) -> F64 { (1.0 + x.powi(power)).pow(-1.0 / F64(power)) }

test "a tail isn't taken to end where floats turn its formula to 0" {
  side = each(half_line, (-infinity, 0.0))
  for power in 2..=20 by 2 {
    expect outcome([side], loose, p => softened(p[0], power)) is none
  }

  expect outcome([whole_line, side], loose, p => phi(p[0]) * softened(p[1], 20)) is none
  expect outcome([side], relative(1e-9), p => softened(p[0], 20).pow(1.5)) is none
  expect outcome([(1e60, infinity)], loose, p => p[0].powi(3) / (1.0 + p[0] * p[0]).powi(2)) is none
}

test "a tail that floats turn to 0 fails, even if another output takes the cells past that point" {
  power = each(12..=20)
  expect integrate([Part.box("tail", [half_line])], [relative(1e-11), loose], (p, edit out) => {
    out.copy_from([(1.0 + p[0]).pow(-1.5), softened(p[0], power)])
  }) fails Problem.precision_limit(1)
}

test "a tail that underflows by degrees may end very far out" {
  report = integrate(
    [Part.box("tail", [half_line])],
    List.filled(2, relative(1e-10)),
    (p, edit out) => {
      out.copy_from([(1.0 + p[0]).pow(-1.5), phi(p[0].ln()) / p[0]])
    },
  )

  expect report.totals[1].value.is_near(1.0, 1e-10)

  // This gets wider along y as it goes out along x.
  mass =
    outcome([(1.0, infinity), whole_line], relative(1e-6), p => phi(p[1] / p[0]) * p[0].pow(-2.5))
  expect mass is some(value) and value.is_near(2.0, 2e-6)
}

test "the part of a tail that underflows counts as error" {
  expect outcome([(1.0, infinity)], relative(1e-6), p => 1e-308 * p[0].pow(-1.5)) is none
}

test "a faint divergent tail doesn't cancel across a finite axis" {
  across = (-1.0, 1.0)
  expect outcome([across, half_line], relative(1e-6), p => {
    1.0 / (1.0 + p[1] * p[1]) + 1e-4 * p[0] / (1.0 + p[1])
  }) is none

  expect outcome([half_line, across], relative(1e-6), p => {
    1.0 / (1.0 + p[0] * p[0]) + 1e-4 * p[1] / (1.0 + p[0])
  }) is none

  expect outcome([across, half_line], relative(1e-10), p => {
    (2.0 + p[1]).powi(-2) + 1e-4 * p[0] / (1.0 + p[1])
  }) is none

  // Here the tail is lost in the bulk's error, or in the bulk's own samples.
  expect outcome([across, half_line], relative(1e-3), p => {
    1.0 / (1.0 + p[1] * p[1]) + 1e-4 * p[0] / (1.0 + p[1])
  }) is none

  expect outcome([across, half_line], relative(1e-6), p => {
    phi(p[1]) + 1e-20 * p[0] / (1.0 + p[1])
  }) is none
}

test "a later output's faint divergent tail doesn't cancel across a finite axis" {
  strip = Part.box("strip", [(-1.0, 1.0), half_line])
  expect integrate([strip], List.filled(2, relative(1e-6)), (p, edit out) => {
    out.copy_from([phi(p[1]), phi(p[1]) + 1e-20 * p[0] / (1.0 + p[1])])
  }) fails Problem.precision_limit(1)

  expect integrate([strip], List.filled(2, relative(1e-3)), (p, edit out) => {
    out.copy_from([0.0, 1.0 / (1.0 + p[1] * p[1]) + 0.01 * (pi * p[0]).sin() / (1.0 + p[1])])
  }) fails Problem.precision_limit(1)
}

test "a tail that has an integral may cancel across a finite axis, beside a bulk" {
  total = outcome([(-1.0, 1.0), half_line], relative(1e-6), p => {
    1.0 / (1.0 + p[1] * p[1]) + p[0] / (1.0 + p[1]).powi(2)
  })

  expect total is some(value) and value.is_near(pi, 1e-6 * pi)
}

// Each of these is a function of the distance along a tail, and of a coordinate across it.
type Bulk = cauchy | square | fourth | slow | normal | leaning

fn Bulk.at(self, out: F64, across: F64) -> F64 {
  match self {
    :cauchy => 1.0 / (1.0 + out * out)
    :square => (2.0 + out).powi(-2)
    :fourth => (1.0 + out).powi(-4)
    :slow => (1.0 + out).pow(-1.5)
    :normal => phi(out)
    :leaning => (2.0 + across) / (2.0 + out).powi(2)
  }
}

// Each of these changes sign, and is at most 1 in size.
type Profile = line | cube | wave | offset | saddle

fn Profile.at(self, across: [F64]) -> F64 {
  match self {
    :line => across[0]
    :cube => across[0].powi(3)
    :wave => (pi * across[0]).sin()
    :offset => 0.9 * across[0] + 0.02
    :saddle => across[0] * if across.size > 1 { across[1] } else { across[0].abs() }
  }
}

test "a divergent tail that changes sign fails if one a tenth as large, that keeps it, does" (
  seed: u32,
) {
  set_time_limit(120s)
  var rng = random.new(seed)
  (bulk, profile) = (Bulk.all[rng.below(Bulk.all.size)], Profile.all[rng.below(Profile.all.size)])
  n = rng.between(2, 3)
  axis = rng.below(n)
  var sides = List.filled(n, (-1.0, 1.0))
  sides[axis] = if rng.chance(0.5) { half_line } else { (-infinity, 0.0) }

  // Most heights are near where a tail is first noticed.
  tolerance = 1e-3 * 1e-3.pow(rng.float())
  height = if rng.chance(0.8) { tolerance * 0.003.pow(rng.float()) } else { 1e-30 }

  // The first is the one that keeps its sign. Its level profile is a fair match unless the other is
  // 0 at the ends of its axis, as well as at the center.
  is_level = profile != :wave and rng.chance(0.5)
  var has_failed = [false, false]
  for changes_sign in [false, true] {
    _ = integrate([Part.box("box", sides)], [relative(tolerance)], (p, edit out) => {
      across = p[..axis] + p[axis + 1..]
      share = if changes_sign {
        profile.at(across)
      } else if is_level {
        0.1
      } else {
        0.1 * profile.at(across).abs()
      }

      out[0] = bulk.at(p[axis].abs(), across[0]) + height * share / (1.0 + p[axis].abs())
    }, 100_000) catch Problem(problem) {
      // This small budget can run out on a kink in the profile's size, which says nothing of a
      // tail.
      has_failed[Int(changes_sign)] = changes_sign or problem is :precision_limit(_)
    }
  }

  expect has_failed[1] or not has_failed[0]
}
