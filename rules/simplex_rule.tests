import ../tests/fixtures { unit_vertices }
import ./monomials

fn factorial(n: Int) -> F64 {
  if n <= 1 { 1.0 } else { F64(n) * factorial(n - 1) }
}

// This is Dirichlet's formula.
fn exact_mean(powers: [Int]) -> F64 {
  var mean = factorial(powers.size) / factorial(powers.size + powers.sum())
  for power in powers { mean *= factorial(power) }
  mean
}

test "the finer rule is exact to degree 9, and the coarser one to degree 7" {
  n = each(1..=4)
  all = monomials.all_up_to(n, 9)
  tally = apply(unit_vertices(n), all.size, (point, edit out) => {
    for k, powers in all { out[k] = monomials.value(powers, point) }
  })

  for k, powers in all {
    exact = exact_mean(powers)
    expect tally.mean(k).is_near(exact, 1e-12 * exact)
    if powers.sum() <= 7 { expect pair_error(tally, n, k) < 1e-12 * exact }
    if powers.sum() <= 7 { expect canceled_error(tally, n, k, 0.0) == 0.0 }
    if powers.sum() <= 4 { expect hidden_error(tally, n, k) == 0.0 }
    if powers.has(8) { expect tally.disagreement(k) > 1e-5 * exact }
  }
}

test "the mean of a linear function is its value at the centroid, wherever the simplex is" {
  tally =
    apply([[3.0, -1.0], [10.0, 2.0], [5.0, 8.0]], 2, (point, edit out) => out.copy_from(point))
  expect tally.mean(0).is_near(6.0, 1e-13) and tally.mean(1).is_near(3.0, 1e-13)
}

test "the rule samples as many points as it says, all inside the simplex" {
  n = each(1, 2, 3, 4, 5, 6, 7, 8, 30)
  var count = 0
  _ = apply(unit_vertices(n), 0, (point, edit _) => {
    count += 1
    expect point.all(x => x > 0.0) and point.sum() < 1.0
  })

  expect count == point_count(n)
}

test "an edge is rough only if the output is more than a cubic along it" {
  tally =
    apply(unit_vertices(3), 1, (p, edit out) => { out[0] = 100.0 * p[0].powi(3) + p[1].powi(4) })

  // Vertex 2 is the only one that's off the plane where p[1] is 0.
  to = each(1..=3)
  for from in 0..to {
    expect (tally.row_total(0, edge_number(from, to)).abs() > 1e-10) == (from == 2 or to == 2)
  }
}

test "a pair that agrees by luck isn't believed" {
  tally = apply(unit_vertices(1), 1, (p, edit out) => { out[0] = F64(Int(p[0] < 0.27)) })
  true_error = (tally.mean(0) - 0.27).abs()
  expect tally.disagreement(0) < true_error / 4.0
  expect verdict(tally, 1, 0, [1.0]).error >= true_error
}

test "a step beside a face is noticed, and an edge that crosses it is the roughest" {
  tally = apply(unit_vertices(2), 1, (p, edit out) => { out[0] = F64(Int(p[1] < 0.05)) })
  found = verdict(tally, 2, 0, [0.7, 0.7, 1.0])
  expect tally.disagreement(0) == 0.0
  expect found.error >= 1.0 - 0.95 * 0.95 and found.roughest == edge_number(1, 2)
}

test "a smooth function's probes add nothing to its error" {
  n = each(1..=8)
  tally = apply(unit_vertices(n), 2, (p, edit out) => out.copy_from([p[0].exp(), 0.3 + p.sum()]))
  expect hidden_error(tally, n, 0) == 0.0 and hidden_error(tally, n, 1) == 0.0
}

test "a small kink or step beside any vertex counts, however steep the function is" {
  set_time_limit(120s)
  (n, is_step) = (each(1, 2, 3, 4, 5, 6, 7, 8, 12, 20), each(false, true))
  tally = apply(unit_vertices(n), n + 1, (p, edit out) => {
    for vertex, edit value in out {
      away = if vertex == 0 { p.sum() } else { 1.0 - p[vertex - 1] }
      beyond = max(0.05 - away, 0.0)
      value = away.powi(4) + 1e-4 * if is_step { beyond.ceil() } else { beyond }
    }
  })

  // Either one raises the mean by less than this.
  for vertex in 0..=n {
    expect hidden_error(tally, n, vertex) >= 1e-4 * 0.05.powi(n + Int(not is_step))
  }
}

// This includes the depths at which a kink leaves no residue.
test "beside a gentle function, a kink counts at every depth that the rules don't reach" {
  n = each(1..=8)
  depths = List.filled_by(200, k => F64(k + 2) / 202.0 * F64(n) / F64(n + 9))
  tally = apply(unit_vertices(n), depths.size, (p, edit out) => {
    for k, depth in depths { out[k] = p[0] + 1e-4 * max(p[0] - 1.0 + depth, 0.0) }
  })

  for k in 0..depths.size { expect hidden_error(tally, n, k) > 0.0 }
}
