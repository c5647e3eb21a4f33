// A small part of the survey, which notices if a change makes the estimates worse or the runs
// longer.

test "smooth functions are integrated to their tolerance" {
  parts = each(families.cube_as_box(2), families.cube_as_simplices(2))
  found = survey(parts, each(Family.wave, :peak, :gaussian), 2, 1e-6, 20)
  expect found.unfinished == 0 and found.misses == 0 and found.calls < 20 * 12_000
}

test "kinks and singular ends are integrated to their tolerance" {
  parts = each(families.cube_as_box(2), families.cube_as_simplices(2))
  found = survey(parts, each(Family.kink, :root), 2, 1e-3, 10)
  expect found.unfinished == 0 and found.misses == 0 and found.calls < 10 * 60_000
}

// A step can still hide between a probe and the boundary.
test "a step is seldom missed" {
  parts = each(families.cube_as_box(1), families.cube_as_simplices(1))
  found = survey(parts, :step, 1, 1e-8, 100)
  expect found.unfinished == 0 and found.misses <= 3
}

// The calls go as the square of what a lone step counts for in a cell's error.
test "a ball's surface is followed no further than it has to be" {
  set_time_limit(120s)
  found = survey(families.cube_as_box(3), :ball, 3, 1e-2, 2)
  expect found.unfinished == 0 and found.misses == 0 and found.calls < 2 * 350_000
}
