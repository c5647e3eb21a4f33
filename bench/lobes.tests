// A term that's 0 on the mirror planes is never lost, in any output or number of dimensions.
import cubature { Estimate, Tolerance, integrate }

// Integrates lobes on a level floor, among outputs that are constant. Returns the estimate of their
// output's mean, its true value and the lobes.
fn mean_of(site: Site, tolerance: Tolerance, edit rng: Rng) -> (Estimate, F64, Lobes) {
  (floor, height) = (F64(rng.between(-1, 1)), (if rng.chance(0.5) { 10.0 } else { -0.1 }))
  lobes = Lobes.draw(site, height, edit rng)
  outputs = rng.between(1, 4)
  output = rng.below(outputs)
  report = integrate([site.part()], List.filled(outputs, tolerance), (point, edit out) => {
    out.fill(1.0)
    out[output] = floor + lobes.value(point)
  })

  volume = site.part().shape.volume() else panic("the part isn't flat")
  total = report.totals[output]
  (Estimate { value: total.value / volume, error: total.error / volume }, floor + height, lobes)
}

// So no tolerance, however loose, is met by taking the output for its floor.
test "a part's first error covers what's hidden between its mirror planes" (seed: u32) {
  set_time_limit(120s)
  var rng = random.new(seed)
  is_box = rng.chance(0.5)
  site = Site { is_box, n: rng.between(if is_box { 2 } else { 3 }, 10), width: 1.0 }
  (mean, exact, lobes) = mean_of(site, Tolerance { absolute: F64.infinity() }, edit rng)

  // Among many axes, lobes on just a few can be far from every sample. README.md says so.
  slack = if site.n > 6 and not lobes.is_on_all_axes() { 5000.0 } else { 1.0 }
  expect mean.value.is_near(exact, slack * mean.error)
}

test "a success has all that was hidden between the mirror planes" (seed: u32) {
  set_time_limit(120s)
  var rng = random.new(seed)
  is_box = rng.chance(0.7)
  site = Site { is_box, n: if is_box { 2 } else { 3 }, width: 0.1 + 9.0 * rng.float() }
  (mean, exact, _) = mean_of(site, Tolerance { relative: 1e-2 }, edit rng)
  expect mean.value.is_near(exact, 1e-2 * exact.abs())
}
