fn reading(value: F64, error: F64) -> Reading {
  Reading { value, error, magnitude: value.abs(), cut: :axis(0) }
}

test "a huge reading that's removed leaves no trace" {
  var ledger = Ledger.new()
  ledger.add(reading(1e200, 1e199))
  ledger.add(reading(-2.0, 1e-9))
  ledger.remove(reading(1e200, 1e199))
  expect ledger.standing() == Standing {
    estimate: Estimate { value: -2.0, error: 1e-9 },
    reducible_error: 1e-9,
    magnitude: 2.0,
  }
}

test "an output can improve while most of its error is in cells that can be cut" {
  var ledger = Ledger.new()
  expect not ledger.standing().can_improve()
  ledger.add(reading(1.0, 3.0))
  ledger.add(Reading { ..reading(1.0, 2.0), cut: none })
  expect ledger.standing().can_improve()
  ledger.add(Reading { ..reading(1.0, 1.0), cut: none })
  expect not ledger.standing().can_improve()
}
