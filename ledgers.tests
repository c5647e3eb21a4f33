import random
import ./geometry/cuts

fn reading(value: F64, error: F64) -> Reading {
  Reading { value, error, magnitude: value.abs(), direction: :axis(0) }
}

test "a huge reading that's removed leaves no trace" {
  var ledger = Ledger.new()
  ledger.add(reading(1e200, 1e199))
  ledger.add(reading(-2.0, 1e-9))
  ledger.remove(reading(1e200, 1e199))
  expect ledger.standing() == Standing {
    estimate: Estimate { value: -2.0, error: 1e-9 },
    reducible_error: 1e-9,
    magnitude: 2.0,
  }
}

test "an output can improve while most of its error is in cells that can be cut" {
  var ledger = Ledger.new()
  expect not ledger.standing().can_improve()
  ledger.add(reading(1.0, 3.0))
  ledger.add(Reading { ..reading(1.0, 2.0), direction: none })
  expect ledger.standing().can_improve()
  ledger.add(Reading { ..reading(1.0, 1.0), direction: none })
  expect not ledger.standing().can_improve()
}

// The meshes' proofs say which readings a ledger holds, and rely on this for their sums.
test "the totals are the exact sums of the readings that were added and not removed" (seed: u32) {
  var rng = random.new(seed), ledger = Ledger.new(), held = List<Reading>()
  for _ in 0..30 {
    if not held.is_empty() and rng.chance(0.4) {
      ledger.remove(held.remove(rng.below(held.size)))
    } else {
      [value, error, magnitude] = List.filled_by(3, _ => rng.float().ldexp(rng.between(-80, 80)))
        else panic("there are three")

      direction: cuts.Direction? = if rng.chance(0.7) { :axis(0) } else { none }
      held.push(Reading {
        value: if rng.chance(0.5) { value } else { -value },
        error,
        magnitude,
        direction,
      })

      ledger.add(held[held.size - 1])
    }

    expect ledger.standing() == Standing {
      estimate: Estimate {
        value: math.exact_sum(held.map(it => it.value)),
        error: math.exact_sum(held.map(it => it.error)),
      },
      reducible_error: math.exact_sum(
        held.filter(it => it.direction is not none).map(it => it.error)
      ),
      magnitude: math.exact_sum(held.map(it => it.magnitude)),
    }
  }
}
