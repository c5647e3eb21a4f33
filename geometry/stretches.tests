import random { Rng }

const infinity = F64.infinity()
const line = Interval { low: -infinity, high: infinity }

fn above(low: F64) -> Interval { Interval { low, high: infinity } }

test "the center is drawn in the middle, and a unit from it is halfway to infinity" {
  stretch = Stretch.new(line, 100.0, 5.0)
  expect stretch.at(line, 0.5) == Spot { x: 100.0, remoteness: 1.0 }
  expect stretch.core(line) == Interval { low: 100.0 - stretch.unit, high: 100.0 + stretch.unit }
}

test "a center that's outside the side, or beside its end, moves to the end" {
  expect Stretch.new(above(10.0), each(-1e9, 10.0, 10.5), 1.0).center == 10.0
  expect Stretch.new(above(10.0), 12.0, 1.0).center == 12.0
}

test "a tail is out of reach when it starts too far out, or floats would run out" {
  stretch = Stretch.new(line, 0.0, 1.0)
  expect stretch.is_within_reach(above(1e25)) and not stretch.is_within_reach(above(1e27))
  expect not stretch.is_within_reach(Interval { low: -infinity, high: -1e27 })
  expect not Stretch.new(line, 0.0, 1e300).is_within_reach(above(1e305))
  expect Stretch.new(above(1e40), 0.0, 1.0).is_within_reach(above(1e65))
}

fn any_stretch(edit rng: Rng) -> Stretch {
  end = 10.0.pow(8.0 * rng.float() - 2.0) * (rng.float() - 0.5)
  side = [line, above(end), Interval { low: -infinity, high: end }][rng.below(3)]
  Stretch.new(side, 4.0 * rng.normal(), 10.0.pow(2.0 * rng.float() - 1.0))
}

// Witnesses go by places, and so rely on this.
test "a piece's halves are drawn as the halves of the piece" (seed: u32) {
  var rng = random.new(seed)
  stretch = any_stretch(edit rng)
  var piece = stretch.side
  for _ in 0..8 {
    (middle, is_upper) = (stretch.at(piece, 0.5).x, rng.chance(0.5))
    half = if is_upper {
      Interval { ..piece, low: middle }
    } else {
      Interval { ..piece, high: middle }
    }

    expect (stretch.width(half) / stretch.width(piece)).is_near(0.5, 1e-6)

    fraction = 0.001 + 0.998 * rng.float()
    spot = stretch.at(half, fraction)
    same = stretch.at(piece, (fraction + F64(Int(is_upper))) / 2.0)
    expect half.low < spot.x < half.high
    expect spot.x.is_near(same.x, 1e-10 * (stretch.unit + same.x.abs()))
    expect (spot.remoteness / same.remoteness).is_near(1.0, 1e-8)
    piece = half
  }
}

test "a short length is drawn shorter by the square of its remoteness" (seed: u32) {
  var rng = random.new(seed)
  stretch = any_stretch(edit rng)
  (side, fraction, step) = (stretch.side, 0.01 + 0.98 * rng.float(), 1e-5)
  real = stretch.at(side, fraction + step).x - stretch.at(side, fraction - step).x
  drawn = 2.0 * step * stretch.width(side)
  expect (real / drawn / stretch.at(side, fraction).remoteness.powi(2)).is_near(1.0, 1e-4)
}

test "only the side and its arms have a whole arm" {
  stretch = Stretch.new(above(-9.0), 0.0, 1.0)
  for (low, high) in [(-9.0, infinity), (-9.0, 0.0), (0.0, infinity)] {
    expect stretch.has_whole_arm(Interval { low, high })
  }

  for (low, high) in [(-9.0, -2.0), (-2.0, 0.0), (0.0, 2.0), (2.0, infinity)] {
    expect not stretch.has_whole_arm(Interval { low, high })
  }
}
