// Equal steps never cancel, in any output, along any axis or in any number of dimensions.
import random { Rng }

// Expects that a part's first error is of the true one's order, beside outputs that are constant.
fn expect_noticed(stairs: Stairs, edit rng: Rng) {
  (floor, height) = (F64(rng.between(-1, 1)), (if rng.chance(0.5) { 1e6 } else { -1e-6 }))
  outputs = rng.between(1, 3)
  output = rng.below(outputs)
  tolerances = List.filled(outputs, Tolerance { absolute: F64.infinity() })
  report = integrate([stairs.ground.part()], tolerances, (point, edit out) => {
    out.fill(1.0)
    out[output] = floor + height * stairs.value(point)
  })

  volume = stairs.ground.part().shape.volume() else panic("the part isn't flat")
  total = report.totals[output]
  expect total.value.is_near(volume * (floor + height * stairs.mean()), 10.0 * total.error)
}

test "a part's first error is at least a tenth of what equal steps put it off by" (seed: u32) {
  set_time_limit(120s)
  var rng = random.new(seed)
  n = rng.between(1, 5)
  ground = Ground { is_box: rng.chance(0.5), n, axis: rng.below(n) }
  for _ in 0..20 {
    expect_noticed(
      Stairs { ground, rate: 2.0 * 10.0.pow(rng.float()), phase: rng.float() },
      edit rng,
    )
  }
}

// A simplex's samples are closer together, so few other staircases look symmetric to them.
test "a simplex's first error shows equal steps when the middle of a stair is near its center" (
  seed: u32,
) {
  set_time_limit(120s)
  var rng = random.new(seed)
  for n in 1..=5 {
    (rate, at_center) = (2.2 * 3.0.pow(rng.float()), 0.4 + 0.2 * rng.float())
    phase = at_center - rate / 2.0
    ground = Ground { is_box: false, n, axis: rng.below(n) }
    expect_noticed(Stairs { ground, rate, phase: phase - phase.floor() }, edit rng)
  }
}
