// A step up in one place doesn't cancel an equal step down in another.
import cubature { Part, integrate }
import random
import ./fixtures { absolute, infinity, relative, unit_box, unit_simplex }

fn corners(point: [F64]) -> F64 {
  if point.all(x => x > 0.55) { 2.0 } else if point.all(x => x < 0.2) { 0.0 } else { 1.0 }
}

test "equal steps in opposite corners, alone or after a constant" {
  set_time_limit(120s)
  (n, tolerance, exact) = each((2, 1e-2, 1.1625), (2, 1e-8, 1.1625), (3, 1e-4, 1.083125))
  output = each(0, 1)
  report = integrate([unit_box(n)], List.filled(output + 1, relative(tolerance)), (p, edit out) => {
    out.fill(1.0)
    out[output] = corners(p)
  })

  expect report.totals[output].value.is_near(exact, tolerance * exact)
}

test "a slanted staircase" {
  report = integrate([unit_box(2)], [relative(1e-3)], (p, edit out) => {
    out[0] = F64(Int(p.sum() > 0.3) + Int(p.sum() > 1.9))
  })

  expect report.totals[0].value.is_near(0.96, 0.96e-3)
}

fn rise(t: F64) -> F64 { 1.0 / (1.0 + (-200.0 * t).exp()) }

test "smooth steps in opposite corners" {
  report = integrate([unit_box(2)], [relative(1e-6)], (p, edit out) => {
    out[0] = 1.0 + rise(p[0] - 0.6) * rise(p[1] - 0.6) - rise(0.25 - p[0]) * rise(0.25 - p[1])
  })

  expect report.totals[0].value.is_near(1.0975, 1.0975e-6)
}

test "a run that's following opposite corners can be stopped and resumed" {
  fixtures.expect_resumable(unit_box(2), 1e-8, corners)
}

// Each pair has an output, which is a cubic but for being 1 higher at one sample and 1 lower at the
// other. Returns the least of their first errors, as a share of the volume.
fn least_error(part: Part, pairs: [(List<F64>, List<F64>)]) -> F64 {
  report = integrate([part], pairs.map(_ => absolute(infinity)), (p, edit out) => {
    floor = (1.0 + p[0]) * p.sum().powi(2)
    for at, (up, down) in pairs { out[at] = floor + F64(Int(p == up) - Int(p == down)) }
  })

  volume = part.shape.volume() else panic("the part isn't flat")
  (report.totals.map(total => total.error).min() else panic("there's a pair")) / volume
}

test "whichever two samples see opposite steps, the first error shows it" {
  set_time_limit(120s)
  n = each(1..=4)
  part = each(unit_box(n), unit_simplex(n))
  samples = fixtures.first_samples(part)
  var pairs = List<(List<F64>, List<F64>)>()
  for at, up in samples {
    for down in samples[..at] {
      if up != down { pairs.push((up, down)) }
    }
  }

  expect least_error(part, pairs) >= 1e-3
}

// The signs are those of a product of some of the coordinates, about the center. So half of the
// corners are raised and half are lowered, and each by as much, but their sizes differ.
test "a first error covers steps in all of a box's corners, whatever their signs" (seed: u32) {
  var rng = random.new(seed)
  n = rng.between(2, 6)
  signed_axes = rng.between(1, (1 << n) - 1)
  depths = List.filled_by(2 * n, _ => 0.16 + 0.13 * rng.float())
  report = integrate([unit_box(n)], [absolute(infinity)], (p, edit out) => {
    out[0] = 1.0
    for axis, x in p {
      sign = if ((signed_axes >> axis) & 1) == 1 { -1.0 } else { 1.0 }
      out[0] *= F64(Int(x > 1.0 - depths[2 * axis])) + sign * F64(Int(x < depths[2 * axis + 1]))
    }
  })

  var exact = 1.0
  for axis in 0..n {
    sign = if ((signed_axes >> axis) & 1) == 1 { -1.0 } else { 1.0 }
    exact *= depths[2 * axis] + sign * depths[2 * axis + 1]
  }

  expect fixtures.covers(report.totals[0], exact)
}

test "a lone step along a square's diagonal isn't taken for two that cancel" {
  report =
    integrate([unit_box(2)], [relative(1e-3)], (p, edit out) => { out[0] = F64(Int(p[0] < p[1])) })
  expect report.totals[0].value.is_near(0.5, 0.5e-3) and report.evaluations <= 100_000
}

// Its part that's odd in y is smooth, but is far rougher than the rules' error.
test "a moment takes about the calls that its density does" {
  calls = [0, 1].map(power => {
    integrate([unit_box(2)], [relative(1e-10)], (p, edit out) => {
      out[0] = p[1].powi(power) * (20.0 * p[0]).sin()
    }).evaluations
  })

  expect calls[1] <= calls[0] * 5 / 4
}

test "faint steps in opposite corners are found behind a polynomial that the rules get exactly" {
  report = integrate([unit_box(2)], [relative(1e-8)], (p, edit out) => {
    out[0] = p.sum().powi(5) + 1e-3 * corners(p)
  })

  expect report.totals[0].value.is_near(3.0 + 1.1625e-3, 3e-8)
}
