// One output's running totals over all the cells.
import math { ExactSum }
import ./rules/readings { Reading }

// An integral, and an estimate of how far off it is.
pub data Estimate { value: F64, error: F64 }

// The sums are exact, so taking out a cell with a huge error leaves no trace of it, and the totals
// don't depend on the order in which the cells came and went.
pub type Ledger {
  value: ExactSum = ExactSum.new(),
  error: ExactSum = ExactSum.new(),
  reducible_error: ExactSum = ExactSum.new(),
  magnitude: ExactSum = ExactSum.new(),
  // These say what the sums are of. That the sums agree with them is only tested.
  added: ProofOnly<List<Reading>> = proof_only([]),
  removed: ProofOnly<List<Reading>> = proof_only([]),
}

// Counts how often a reading is in the sums, where a removal cancels an addition.
pub spec fn Ledger.times_held(self, reading: Reading) -> Int {
  @added.count_of(reading) - @removed.count_of(reading)
}

// A ledger's totals, rounded. The reducible error is that of the cells that a cut could improve.
pub data Standing {
  estimate: Estimate = Estimate { value: 0.0, error: 0.0 },
  reducible_error: F64 = 0.0,
  magnitude: F64 = 0.0,
}

pub fn Ledger.new() -> Ledger { Ledger {} }

pub fn Ledger.add(edit self, reading: Reading) {
  claim every other: Reading {
    @times_held(other) == (old self).times_held(other) + Int(identical(reading, other))
  }

  @post(reading, 1.0)
  @added = proof_only(@added + [reading])
}

pub fn Ledger.remove(edit self, reading: Reading) {
  claim every other: Reading {
    @times_held(other) == (old self).times_held(other) - Int(identical(reading, other))
  }

  @post(reading, -1.0)
  @removed = proof_only(@removed + [reading])
}

fn Ledger.post(edit self, reading: Reading, sign: F64) {
  @value.add(sign * reading.value)
  @error.add(sign * reading.error)
  @magnitude.add(sign * reading.magnitude)
  if reading.direction is not none { @reducible_error.add(sign * reading.error) }
}

pub fn Ledger.standing(self) -> Standing {
  Standing {
    estimate: Estimate { value: @value.value(), error: @error.value() },
    reducible_error: @reducible_error.value(),
    magnitude: @magnitude.value(),
  }
}

pub fn Standing.is_finite(self) -> Bool {
  @estimate.value.is_finite() and @estimate.error.is_finite() and @magnitude.is_finite()
}

// Returns false once at least half of the error is beyond the reach of floats.
pub fn Standing.can_improve(self) -> Bool { @reducible_error > @estimate.error / 2.0 }

// Returns the error on a scale that's comparable between outputs, even where an integral is 0.
pub fn Standing.relative_error(self) -> F64 { @estimate.error / @magnitude }
