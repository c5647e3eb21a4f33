// Runs that can't succeed say why, and keep what they found.
import cubature { BadPart, Integration, Part, Problem, Tolerance, integrate }
import random
import ./fixtures { absolute, covers, relative, unit_box, unit_simplex }
import ./scenes

fn exponential(point: [F64], edit out: [F64]) { out.fill(point.sum().exp()) }

test "a bad part or tolerance is refused before anything is sampled" {
  backward = Part.box("backward", [(1.0, 0.0)])
  expect integrate([backward], [relative(0.1)], exponential) fails BadPart {
    index: 0,
    flaw: :reversed,
    ..,
  }

  var run = Integration.new([unit_box(1)], 2)
  expect run.refine([relative(0.1)], exponential) fails Problem.wrong_tolerance_count(1, 2)
  bad = each(relative(-0.1), absolute(-0.1), relative(F64.nan()), absolute(F64.nan()))
  expect run.refine([relative(0.1), bad], exponential) fails Problem.bad_tolerance(1)
  expect run.refine([bad, relative(0.1)], exponential) fails Problem.bad_tolerance(0)
  expect run.evaluations == 0
}

test "the function is called no more than is allowed, and each call is counted" (limit: u16) {
  var run = Integration.new([unit_box(2), unit_simplex(2)], 1), calls = 0
  expect run.refine([relative(1e-13)], (p, edit out) => {
    calls += 1
    out[0] = p.sum().sqrt().sqrt() * (300.0 * p[0] * p[1]).sin()
  }, limit) fails Problem.out_of_evaluations(_)

  expect calls == run.evaluations and calls == run.report().evaluations
  expect Int(limit) - 100 < calls <= limit
}

fn ripples(point: [F64], edit out: [F64]) { out.fill((9.0 * point.sum()).sin()) }

test "a budget of exactly the calls that a run needs is enough, and one call less isn't" {
  parts = [unit_box(2), unit_simplex(2)]
  tolerances = [each(absolute(1e9), relative(1e-6))]
  report = integrate(parts, tolerances, ripples)
  expect integrate(parts, tolerances, ripples, report.evaluations) == report

  limit = each(report.evaluations - 1, report.evaluations / 2, 1, 0, -1, Int.min_value())
  var calls = 0, problem: Problem? = none
  _ = integrate(parts, tolerances, (p, edit out) => {
    calls += 1
    ripples(p, edit out)
  }, limit) catch Problem(e) {
    problem = e
  }

  expect problem == :out_of_evaluations(limit) and calls <= max(limit, 0)
}

test "a box whose rule is beyond the budget isn't started" {
  var run = Integration.new([unit_box(60)], 1)
  expect run.refine([relative(0.1)], exponential) fails Problem.out_of_evaluations(10_000_000)
  expect run.evaluations == 0 and run.report().totals[0].error == F64.infinity()
}

test "a value that isn't finite is reported with its place" {
  bad = each(F64.nan(), F64.infinity(), -F64.infinity())
  parts = [unit_box(1), Part.box("far", [(2.0, 4.0)])]
  var run = Integration.new(parts, 2), problem: Problem? = none
  _ = run.refine([relative(0.1), relative(0.1)], (p, edit out) => {
    out.copy_from([1.0, if p[0] > 2.0 { bad } else { 1.0 }])
  }) catch e {
    problem = e
  }

  expect problem == :not_finite(1, "far", [3.0])
}

// The parts are boxes and simplices, with flat ones among them, and the call may be in a split.
test "whichever call gives a value that isn't finite is the last, and its part is named" (
  seed: u32,
) {
  var rng = random.stream(seed, 1), parts = scenes.parts_from(seed)
  parts.push(Part.box("", List.filled(parts[0].shape.dimension(), (0.0, 0.0))))
  parts.reverse()
  for index, edit part in parts { part.label = "part {parts.size - 1 - index}" }

  (bad_call, bad_output) = (rng.between(1, 400), rng.below(scenes.outputs))
  bad = rng.choice([F64.nan(), F64.infinity(), -F64.infinity()]) else panic("there are three")
  var run = Integration.new(parts, scenes.outputs)
  var calls = 0, expected: Problem? = none, problem: Problem? = none
  _ = run.refine(List.filled(scenes.outputs, relative(0.0)), (p, edit out) => {
    calls += 1
    out.fill((1e9 * p.sum()).sin())  // This is too rough for the run to end sooner.
    if calls == bad_call {
      out[bad_output] = bad
      expected = :not_finite(bad_output, "part {(p[0] / 10.0).floor()}", copy p)
    }
  }) catch e {
    problem = e
  }

  expect problem == expected and calls == bad_call
  expect run.report().totals.all(total => total.value.is_finite())
}

test "an output that's only sometimes set is reported" {
  expect integrate([unit_box(1)], [relative(0.1)], (p, edit out) => {
    if p[0] < 0.6 { out[0] = 1.0 }
  }) fails Problem.not_finite(0, "box", _)
}

test "a later output that's only sometimes set is reported" {
  expect integrate([unit_box(1)], List.filled(3, relative(0.1)), (p, edit out) => {
    out[..if p[0] < 0.6 { 3 } else { 2 }].fill(1.0)
  }) fails Problem.not_finite(2, "box", _)
}

test "a cell in which a later output overflows is left out of the report" {
  var run = Integration.new([unit_box(1), Part.box("long", [(0.0, 1e9)])], 2)
  expect run.refine(List.filled(2, relative(0.1)), (_, edit out) => {
    out.copy_from([1.0, 1e300])
  }) fails Problem.overflow(1)

  expect run.report().totals.map(total => total.value) == [1.0, 1e300]
}

test "totals that overflow by label are no success, even if they cancel overall" {
  parts = List.filled(200, Part.box("up", [(0.0, 1e6)]))
    + List.filled(200, Part.box("down", [(-1e6, 0.0)]))

  expect integrate(parts, [absolute(F64.infinity())], (p, edit out) => {
    out[0] = if p[0] > 0.0 { 1e300 } else { -1e300 }
  }) fails Problem.overflow(0)
}

test "an integral that overflows, in one cell or only in total, is no success" {
  anything = Tolerance { absolute: F64.infinity(), relative: 1.0 }
  parts = each(
    List.filled(1, Part.box("long", [(0.0, 1e9)])),
    List.filled(300, Part.box("short", [(0.0, 1e6)])),
  )
  expect integrate(parts, [anything], (_, edit out) => out.fill(1e300)) fails Problem.overflow(0)
}

test "a tolerance below rounding fails, with the best answer that floats allow" {
  var run = Integration.new([each(unit_box(2), unit_simplex(2))], 1)
  expect run.refine([relative(0.0)], exponential) fails Problem.precision_limit(0)

  report = run.report()
  exact = if report.parts[0].label == "box" { 1.0.expm1().powi(2) } else { 1.0 }
  expect covers(report.totals[0], exact) and report.totals[0].error < 1e-13
}

test "an output that's stuck doesn't keep another from its tolerance" {
  var run = Integration.new([Part.box("both sides", [(-1.0, 1.0)])], 2)
  expect run.refine([relative(1e-6), relative(1e-10)], (p, edit out) => {
    out.copy_from([p[0], (9.0 * p[0]).exp()])
  }) fails Problem.precision_limit(0)

  expect relative(1e-10).is_met_by(run.report().totals[1])
}

test "an integral that diverges is no success" {
  pole = each(0.0, 1.0)
  expect integrate([unit_box(1)], [relative(1e-4)], (p, edit out) => {
    out[0] = 1.0 / (p[0] - pole).abs()
  }) fails Problem.precision_limit(0)
}

test "cells beside a singular face stop getting thinner before a sample lands on it" {
  var run = Integration.new([unit_simplex(2)], 1)
  expect run.refine([relative(1e-9)], (p, edit out) => {
    out[0] = 1.0 / (1.0 - p[0] - p[1]).sqrt()
  }) fails Problem.precision_limit(0)

  expect covers(run.report().totals[0], 4.0 / 3.0) and run.report().totals[0].error < 1e-3
}

test "each problem has a message" {
  expect "{Problem.wrong_tolerance_count(1, 2)}"
    == "expected a tolerance for each of 2 outputs, but got 1"
  expect "{Problem.bad_tolerance(1)}" == "output 1's tolerance is negative or NaN"
  expect "{Problem.out_of_evaluations(9)}"
    == "the tolerances weren't met within max_evaluations (9)"
  expect "{Problem.precision_limit(1)}" == "rounding keeps output 1 from meeting its tolerance"
  expect "{Problem.overflow(1)}" == "output 1's integral is too large for an F64"
  expect "{Problem.not_finite(1, "lid", [0.5, 2.0])}"
    == "output 1 wasn't set to a finite number at [0.5, 2], in lid"
}

// A likelihood can be this small. Its values have only three or four digits.
test "digits that were lost to underflow are no success" {
  expect integrate([Part.box("long", [(0.0, 1e100)])], [relative(1e-9)], (p, edit out) => {
    out[0] = (p[0] / 1e100 - 737.0).exp()
  }) fails Problem.precision_limit(0)
}

test "digits that a later output lost to underflow are no success either" {
  var run = Integration.new([Part.box("long", [(0.0, 1e100)])], 2)
  expect run.refine([relative(1e-9), relative(1e-9)], (p, edit out) => {
    out.copy_from([1.0, (p[0] / 1e100 - 737.0).exp()])
  }) fails Problem.precision_limit(1)

  total = run.report().totals[1]
  expect total.value.is_near(1.4456436e-220, total.error)
}
