// Probes that lie off a cell's mirror planes, where all of its other samples may be.
//
// A chord is a line through the cell's center, with unevenly spaced probes. A polynomial keeps its
// degree along any line, so a few probes give a difference that's 0 whenever the coarser rule is
// exact, in any number of dimensions. If it's far more than the cell's error, then the function
// does something between the planes that the rules know nothing of.
import ./tally { Tally, Verdict, probe_weights }

// Unless something is hidden, a difference is seldom more than this many times the error.
const most_expected = 4.0

// A chord only glimpses what's hidden, whose mean can be about this many times its difference.
const unseen_factor = 1000.0

// Samples a chord, and adds up its difference in a row. A stop is a signed distance from the
// center, and `coordinate` says where one is on each of the n axes.
pub fn sample<E>(
  edit tally: Tally,
  row: Size,
  n: Size,
  stops: [F64],
  coordinate: pure fn(F64, Size) -> F64,
  f: fn([F64], edit [F64]) fails E,
) fails E {
  claim if succeeds { Tally.sample.calls.size == stops.size } except [f]

  shares = shares_in_difference(stops)
  var point = List.filled(n, 0.0)
  for at, stop in stops {
    for axis, edit x in point { x = coordinate(stop, axis) }
    tally.sample(point, probe_weights, f)
    tally.add_to_row(row, shares[at])
  }
}

// This is Newton's divided difference through the stops and the center, scaled so that the stops'
// shares add up to 1 in size.
pub fn shares_in_difference(stops: [F64]) -> List<F64> {
  shares = stops.map(stop => {
    var product = stop
    for other in stops {
      if other != stop { product *= stop - other }
    }

    1.0 / product
  })

  total = shares.sum(share => share.abs())
  shares.map(share => share / total)
}

// Returns the verdict once a chord has been heard. A difference of up to `harmless` has some other
// cause than a hidden term.
pub fn revise(verdict: Verdict, difference: F64, harmless: F64) -> Verdict {
  if difference <= most_expected * verdict.error + harmless { return verdict }

  // A direction that's as rough as the chord still accounts for the error, as a kink's does.
  Verdict {
    ..verdict,
    error: unseen_factor * difference,
    roughness: unseen_factor * verdict.roughness,
  }
}
