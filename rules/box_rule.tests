import ./monomials

const cube = [Interval { low: 0.0, high: 1.0 }; 3]

fn uneven_box(n: Int) -> List<Interval> {
  List.filled_by(n, axis => Interval { low: -0.5 + 0.1 * F64(axis), high: 1.0 + 0.05 * F64(axis) })
}

fn exact_mean(powers: [Int], sides: [Interval]) -> F64 {
  var mean = 1.0
  for axis, side in sides {
    up = powers[axis] + 1
    mean *= (side.high.powi(up) - side.low.powi(up)) / F64(up) / (side.high - side.low)
  }

  mean
}

test "the finer rule is exact to degree 7, and the coarser one to degree 5" {
  sides = uneven_box(each(1..=5))
  all = monomials.all_up_to(sides.size, 7)
  tally = apply(sides, all.size, (point, edit out) => {
    for k, powers in all { out[k] = monomials.value(powers, point) }
  })

  for k, powers in all {
    expect tally.mean(k).is_near(exact_mean(powers, sides), 1e-14)
    if powers.sum() <= 5 { expect verdict(tally, sides, k).error < 1e-14 }
    if powers.has(6) and powers.sum() == 6 { expect tally.disagreement(k) > 1e-4 }
  }
}

test "the rule samples as many points as it says, all different and inside the box" {
  sides = uneven_box(each(2..=8))
  var points = List<List<F64>>()
  _ = apply(sides, 0, (point, edit _) => points.push(copy point))
  expect points.size == point_count(sides.size)
  expect Set.of(points.map(point => point.map(x => x.bits()))).size == points.size
  for point in points {
    for axis, side in sides { expect side.low < point[axis] < side.high }
  }
}

test "a box that's one float wide is never sampled outside" {
  low = each(1.0, -1.0, 0.0, 1.0.nextafter(0.0), 1.7e308)
  side = Interval { low, high: low.nextafter(F64.infinity()) }
  _ = apply([side], 0, (point, edit _) => { expect side.low <= point[0] <= side.high })
}

test "an axis is rough only if the output is more than a cubic along it" {
  tally = apply(uneven_box(3), 2, (p, edit out) => {
    out[0] = 100.0 * p[0].powi(3) + p[1].powi(4)
    out[1] = p[2].exp()
  })

  expect [0, 1, 2].map(axis => tally.row_total(0, axis).abs() > 1e-12) == [false, true, false]
  expect [0, 1, 2].map(axis => tally.row_total(1, axis).abs() > 1e-12) == [false, false, true]
}

test "a step beside a face is noticed, and its axis is the roughest" {
  axis = each(0..3)
  tally = apply(cube, 2, (p, edit out) => {
    out.copy_from([F64(Int(p[axis] < 0.02)), F64(Int(p[axis] > 0.98))])
  })

  output = each(0, 1)
  found = verdict(tally, cube, output)
  expect tally.disagreement(output) == 0.0
  expect found.error >= 0.02 and found.roughest == axis
}

test "a step that cuts off a corner is noticed" {
  tally = apply(cube, 1, (p, edit out) => { out[0] = F64(Int(p.sum() < 0.2)) })

  expect tally.disagreement(0) == 0.0
  expect verdict(tally, cube, 0).error >= 0.2.powi(3) / 6.0
}

test "two steps that cancel are noticed, and their axis accounts for the error" {
  sides = List.filled(each(1..=8), cube[0])
  tally = apply(sides, sides.size, (p, edit out) => {
    for axis, x in p { out[axis] = (2.2 * x + 0.45).floor() }
  })

  for axis in 0..sides.size {
    found = verdict(tally, sides, axis)
    expect tally.disagreement(axis) < 1e-14 and tally.mean(axis).is_near(1.0, 1e-14)
    expect found.roughness >= found.error >= 0.1 / 2.2 and found.roughest == axis
  }
}
