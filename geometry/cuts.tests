import ./shapes { box }

fn triangle() -> Shape { :simplex([[0.0, 0.0], [6.0, 0.0], [0.0, 8.0]]) }

test "a box is cut across one axis" {
  (lower, upper) = halves(box([(0.0, 1.0), (2.0, 6.0)]), :axis(1))
  expect lower == Half { shape: box([(0.0, 1.0), (2.0, 4.0)]), share: 0.5 }
  expect upper == Half { shape: box([(0.0, 1.0), (4.0, 6.0)]), share: 0.5 }
}

test "a box's shares follow a midpoint that was rounded" {
  (lower, upper) = halves(box([(1e16, 1e16 + 10.0)]), :axis(0))
  expect (lower.share, upper.share) == (0.4, 0.6)
}

test "a box at the top of the range can be cut" {
  (lower, _) = halves(box([(1.2e308, 1.6e308)]), :axis(0))
  expect lower.share.is_near(0.5, 1e-15)
}

test "a simplex is cut through the middle of one edge" {
  (lower, upper) = halves(triangle(), :edge(1, 2))
  expect lower == Half { shape: :simplex([[0.0, 0.0], [6.0, 0.0], [3.0, 4.0]]), share: 0.5 }
  expect upper == Half { shape: :simplex([[0.0, 0.0], [3.0, 4.0], [0.0, 8.0]]), share: 0.5 }
}

test "every edge is a direction, at its number" {
  all = directions(:simplex(List.filled(5, List.filled(4, 0.0))))
  expect all.size == 10
  to = each(1..5)
  for from in 0..to {
    expect all[edge_number(from, to)] == :edge(from, to)
    expect edge_number(to, from) == edge_number(from, to)
  }
}

test "lengths are in each axis's own unit" {
  expect length(box([(0.0, 1.0), (2.0, 6.0)]), :axis(1), [1.0, 16.0]) == 0.25
  expect length(triangle(), :edge(1, 2), [2.0, 2.0]) == 5.0
}

test "a cut needs room, of which there's more near zero" {
  narrow = box([(1.0, 1.0 + 1e-13), (0.0, 1e-200), (0.0, 1e-306)])
  expect directions(narrow).map(direction => can_cut(narrow, direction)) == [false, true, false]

  sliver = Shape.simplex([[1.0, 1.0], [1.0, 1.0 + 1e-13], [2.0, 1.0]])
  expect directions(sliver).map(direction => can_cut(sliver, direction)) == [false, true, true]
}
