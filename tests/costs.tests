// Easy functions stay cheap, in spite of all the checks for hard ones.
import cubature { Part, integrate }
import random
import ./fixtures { absolute, cube, relative, unit_box, unit_simplex }

fn product(factors: [F64]) -> F64 {
  var total = 1.0
  for factor in factors { total *= factor }
  total
}

test "a cubic needs no split" {
  (part, axes, exact) = each(
    (unit_box(2), [0, 0, 1], 1.0 / 6.0),
    (unit_box(3), [0, 1, 2], 1.0 / 8.0),
    (unit_simplex(3), [0, 1, 2], 1.0 / 720.0),
  )

  report = integrate([part], [relative(1e-10)], (p, edit out) => {
    out[0] = product(axes.map(axis => p[axis]))
  })

  expect report.totals[0].value.is_near(exact, 1e-10 * exact) and report.splits == 0
}

test "no polynomial up to degree 3 needs a split, or up to degree 5 in a box" (seed: u32) {
  var rng = random.new(seed)
  (n, is_box) = (rng.between(1, 6), rng.chance(0.5))
  terms = List.filled_by(rng.between(1, 4), _ => {
    List.filled_by(rng.between(0, if is_box { 5 } else { 3 }), _ => rng.below(n))
  })

  part = if is_box { cube(n, 1.0) } else { unit_simplex(n) }
  report = integrate([part], [absolute(1e-11)], (p, edit out) => {
    out[0] = terms.sum(axes => product(axes.map(axis => p[axis])))
  })

  expect report.splits == 0
}

// Rounding moves the samples by far more than the tolerance, but symmetric ones alike.
test "a slope needs no split in a box that's far from the origin" {
  (n, start) = (each(1..=4), each(1e6, 1.7e9))
  part = Part.box("minute", List.filled(n, (start, start + 60.0)))
  report = integrate([part], [relative(1e-13)], (p, edit out) => { out[0] = p[n - 1] - start })
  expect report.totals[0].value == 30.0 * 60.0.powi(n) and report.splits == 0
}

// Its degree is high, but each term beyond the constant is odd about the center on some axis.
test "a product of many coordinates needs no split" {
  n = each(6..=10)
  report = integrate([unit_box(n)], [relative(1e-10)], (p, edit out) => { out[0] = product(p) })
  expect report.totals[0].value.is_near(0.5.powi(n), 1e-10 * 0.5.powi(n)) and report.splits == 0
}

// There, the probes are far from most of the volume, and could easily overstate the error.
test "a smooth function needs no split in a simplex with many dimensions" {
  report = integrate([unit_simplex(each(8, 12, 20))], [relative(1e-6)], (p, edit out) => {
    out[0] = 1.0 / (1.0 + p.sum())
  }, 100_000)

  expect report.splits == 0
}

// A function that itself integrates or iterates has noise like this.
test "noise that's a tenth of the tolerance costs few splits" {
  n = each(1..=3)
  report = integrate([each(unit_box(n), unit_simplex(n))], [relative(1e-9)], (p, edit out) => {
    out[0] = (3.0 * p[0]).exp() * (1.0 + 1e-10 * (1e12 * p.sum(x => x.sqrt())).sin())
  }, 100_000)

  expect report.splits <= 20
}

test "an exponential stays cheap" {
  report =
    integrate([unit_box(2)], [relative(1e-10)], (p, edit out) => { out[0] = (3.0 * p.sum()).exp() })

  exact = (3.0.expm1() / 3.0).powi(2)
  expect report.totals[0].value.is_near(exact, 1e-10 * exact) and report.evaluations <= 54_150
}

// At most of a box's samples this equals a cubic, so no trend foresees what it does between them.
test "a polynomial that the rules get exactly stays cheap beside another output" {
  alone =
    integrate([unit_box(2)], [relative(1e-6)], (p, edit out) => { out[0] = (3.0 * p.sum()).exp() })

  both = integrate([unit_box(2)], [relative(1e-6), absolute(1e-12)], (p, edit out) => {
    out.copy_from([(3.0 * p.sum()).exp(), p[0] * p[1] * (p[0] * p[0] - p[1] * p[1])])
  })

  expect alone.splits > 10 and both.splits <= 2 * alone.splits
}

// Its part that's odd in y is smooth, but is far rougher than the rules' error.
test "a moment takes about the calls that its density does" {
  calls = [0, 1].map(power => {
    integrate([unit_box(2)], [relative(1e-10)], (p, edit out) => {
      out[0] = p[1].powi(power) * (20.0 * p[0]).sin()
    }).evaluations
  })

  expect calls[1] <= calls[0] * 5 / 4
}
