// Steps and kinks are followed, and a step up in one place doesn't cancel one down in another.
import cubature { Part, integrate }
import random
import ./fixtures { absolute, covers, infinity, relative, unit_box, unit_simplex }

fn corners(point: [F64]) -> F64 {
  if point.all(x => x > 0.55) { 2.0 } else if point.all(x => x < 0.2) { 0.0 } else { 1.0 }
}

test "equal steps in opposite corners don't cancel, alone or after a constant" {
  set_time_limit(120s)
  (n, tolerance, exact) = each((2, 1e-2, 1.1625), (2, 1e-8, 1.1625), (3, 1e-4, 1.083125))
  output = each(0, 1)
  report = integrate([unit_box(n)], List.filled(output + 1, relative(tolerance)), (p, edit out) => {
    out.fill(1.0)
    out[output] = corners(p)
  })

  expect report.totals[output].value.is_near(exact, tolerance * exact)
}

test "a slanted staircase's steps don't cancel" {
  report = integrate([unit_box(2)], [relative(1e-3)], (p, edit out) => {
    out[0] = F64(Int(p.sum() > 0.3) + Int(p.sum() > 1.9))
  })

  expect report.totals[0].value.is_near(0.96, 0.96e-3)
}

fn rise(t: F64) -> F64 { 1.0 / (1.0 + (-200.0 * t).exp()) }

test "smooth steps in opposite corners don't cancel" {
  report = integrate([unit_box(2)], [relative(1e-6)], (p, edit out) => {
    out[0] = 1.0 + rise(p[0] - 0.6) * rise(p[1] - 0.6) - rise(0.25 - p[0]) * rise(0.25 - p[1])
  })

  expect report.totals[0].value.is_near(1.0975, 1.0975e-6)
}

test "a run that's following opposite corners can be stopped and resumed" {
  fixtures.expect_resumable(unit_box(2), 1e-8, corners)
}

// Each pair has an output, which is a cubic but for being 1 higher at one sample and 1 lower at the
// other. Returns the least of their first errors, as a share of the volume.
fn least_error(part: Part, pairs: [(List<F64>, List<F64>)]) -> F64 {
  report = integrate([part], pairs.map(_ => absolute(infinity)), (p, edit out) => {
    floor = (1.0 + p[0]) * p.sum().powi(2)
    for at, (up, down) in pairs { out[at] = floor + F64(Int(p == up) - Int(p == down)) }
  })

  volume = part.shape.volume() else panic("the part isn't flat")
  (report.totals.map(total => total.error).min() else panic("there's a pair")) / volume
}

test "whichever two samples see opposite steps, the first error shows it" {
  set_time_limit(120s)
  n = each(1..=4)
  part = each(unit_box(n), unit_simplex(n))
  samples = fixtures.first_samples(part)
  var pairs = List<(List<F64>, List<F64>)>()
  for at, up in samples {
    for down in samples[..at] {
      if up != down { pairs.push((up, down)) }
    }
  }

  expect least_error(part, pairs) >= 1e-3
}

// The signs are those of a product of some of the coordinates, about the center. So half of the
// corners are raised and half are lowered, and each by as much, but their sizes differ.
test "a first error covers steps in all of a box's corners, whatever their signs" (seed: u32) {
  var rng = random.new(seed)
  n = rng.between(2, 6)
  signed_axes = rng.between(1, (1 << n) - 1)
  depths = List.filled_by(2 * n, _ => 0.16 + 0.13 * rng.float())
  report = integrate([unit_box(n)], [absolute(infinity)], (p, edit out) => {
    out[0] = 1.0
    for axis, x in p {
      sign = if ((signed_axes >> axis) & 1) == 1 { -1.0 } else { 1.0 }
      out[0] *= F64(Int(x > 1.0 - depths[2 * axis])) + sign * F64(Int(x < depths[2 * axis + 1]))
    }
  })

  var exact = 1.0
  for axis in 0..n {
    sign = if ((signed_axes >> axis) & 1) == 1 { -1.0 } else { 1.0 }
    exact *= depths[2 * axis] + sign * depths[2 * axis + 1]
  }

  expect covers(report.totals[0], exact)
}

test "a lone step along a square's diagonal isn't taken for two that cancel" {
  report =
    integrate([unit_box(2)], [relative(1e-3)], (p, edit out) => { out[0] = F64(Int(p[0] < p[1])) })
  expect report.totals[0].value.is_near(0.5, 0.5e-3) and report.evaluations <= 100_000
}

test "faint steps in opposite corners are found behind a polynomial that the rules get exactly" {
  report = integrate([unit_box(2)], [relative(1e-8)], (p, edit out) => {
    out[0] = p.sum().powi(5) + 1e-3 * corners(p)
  })

  expect report.totals[0].value.is_near(3.0 + 1.1625e-3, 3e-8)
}

test "a slab whose density rises by 1 with each layer gets its mass cheaply" {
  slab = Part.box("slab", [(0.0, 2.0), (0.0, 3.0), (0.0, 6.5)])
  report = integrate([slab], [relative(1e-6)], (p, edit out) => { out[0] = 1.0 + p[2].floor() })
  expect report.totals[0].value.is_near(147.0, 147e-6) and report.evaluations <= 20_000
}

test "equal steps on a line don't cancel" {
  (part, k, tolerance, exact) =
    each((unit_simplex(1), 2.9, 1e-3, 28.0 / 29.0), (unit_box(1), 4.8, 1e-8, 23.0 / 12.0))

  report =
    integrate([part], [relative(tolerance)], (p, edit out) => { out[0] = (k * p[0]).floor() })
  expect report.totals[0].value.is_near(exact, tolerance * exact)
}

test "a step that lies on a cut stays cheap, whichever side has the cut's own points" {
  step = each(0.5, 0.5.nextafter(1.0))
  report = integrate([unit_box(2)], [relative(1e-8)], (p, edit out) => {
    out[0] = if p[0] < step { (5.0 * p[1]).exp() } else { 0.0 }
  })

  exact = 5.0.expm1() / 10.0
  expect report.totals[0].value.is_near(exact, 1e-8 * exact) and report.evaluations <= 10_000
}

test "a step that lies on a cut stays cheap beside a much larger output" {
  is_left = each(true, false)
  report = integrate([unit_box(2)], [relative(1e-8), relative(1e-3)], (p, edit out) => {
    out[0] = if (p[0] <= 0.5) == is_left { (5.0 * p[1]).exp() } else { 0.0 }
    out[1] = 1e12 * p.sum().exp()
  })

  exact = 5.0.expm1() / 10.0
  expect report.totals[0].value.is_near(exact, 1e-8 * exact) and report.evaluations <= 10_000
}

test "a step near the boundary is within the error, however steep the function is" (seed: u32) {
  var rng = random.new(seed)
  (n, is_box, power) = (rng.between(1, 4), rng.chance(0.5), rng.between(0, 5))
  (height, depth) = (1e-7.pow(rng.float()), 0.002 + 0.02 * rng.float())
  part = if is_box { unit_box(n) } else { unit_simplex(n) }
  report = integrate([part], [absolute(F64.infinity())], (p, edit out) => {
    out[0] = (1.0 - p[0]).powi(power) + if p[0] > 1.0 - depth { height } else { 0.0 }
  })

  // The part's volume within t of where p[0] is 1 grows as this power of t.
  growth = if is_box { 1 } else { n }
  mean = F64(growth) / F64(growth + power) + height * depth.powi(growth)
  expect covers(report.totals[0], mean * (part.shape.volume() else panic("the part isn't flat")))
}

test "a small kink near a tetrahedron's corner is counted, beside a steep polynomial" {
  report = integrate([unit_simplex(3)], [relative(1e-5)], (p, edit out) => {
    out[0] = (1.0 - p[0]).powi(7) + 0.1 * max(p[0] - 0.85, 0.0)
  })

  expect report.totals[0].value.is_near(0.050002109375, 1e-5 * 0.050002109375)
}

// At a few depths, the probes happen to lie on one polynomial in spite of the kink.
test "at least 96 in 100 small kinks near a simplex's vertices are within its first error" {
  set_time_limit(120s)
  n = each(1..=10)
  volume = unit_simplex(n).shape.volume() else panic("the part isn't flat")
  var rng = random.new(n), misses = 0
  for _ in 0..500 {
    (vertex, power) = (rng.between(0, n), rng.between(0, 7))
    (slope, depth) = (1e-3.pow(rng.float()), 0.01 + 0.19 * rng.float())
    report = integrate([unit_simplex(n)], [absolute(F64.infinity())], (p, edit out) => {
      away = if vertex == 0 { p.sum() } else { 1.0 - p[vertex - 1] }
      out[0] = away.powi(power) + slope * max(depth - away, 0.0)
    })

    mean = F64(n) / F64(n + power) + slope * depth.powi(n + 1) / F64(n + 1)
    if not covers(report.totals[0], mean * volume) { misses += 1 }
  }

  expect misses <= 20
}
