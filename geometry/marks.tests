test "a mark goes down to the half that has its point, and climbs back as it was" {
  is_box = each(true, false)
  shape = if is_box { places.uneven_box } else { places.uneven_triangle }
  place: List<F64> = if is_box { [0.125, 0.75] } else { [0.25, 0.625, 0.125] }
  start = Mark { coordinates: if is_box { places.point_at(shape, place) } else { place } }
  for direction in cuts.directions(shape) {
    cut = Cut.new(direction, cuts.halves(shape, direction).0.shape)
    var mark = copy start
    side = mark.descend(cut)
    expect side == places.side_of(place, cut)
    mark.climb_from(cut, side)
    expect mark == start
  }
}

test "exactly one face of a half is on the cut" {
  shape = each(places.uneven_box, places.uneven_triangle)
  side = each(Side.all)
  for direction in cuts.directions(shape) {
    (lower, upper) = cuts.halves(shape, direction)
    cut = Cut.new(direction, lower.shape)
    var centers = face_centers(if side is :lower { lower.shape } else { upper.shape }, charts.plain)
    for edit center in centers { center.climb_from(cut, side) }
    expect centers.count(center => center.is_on(cut)) == 1
  }
}
