// Where a box is sampled along its axes and its diagonals. Each stop is on both sides of the
// center.
import ./tally { probe_margin }

// These are distances from the center, where a face is at 1.
internal const inner = F64(9.0 / 70.0).sqrt()
internal const outer = F64(9.0 / 10.0).sqrt()
internal const corner = F64(9.0 / 19.0).sqrt()
internal const probe = 1.0 - 2.0 * probe_margin

// Both kinds of stop are listed in the order that they're sampled.
pub table AxisStop | distance: F64 {
  inner            | inner
  outer            | outer
  probe            | probe
}

pub table DiagonalStop | distance: F64 {
  middle               | corner
  far                  | probe
  near                 | inner
}

// A line's only diagonal is its axis, so there the near stop is the inner one. This returns the
// diagonal's stop that an axis's stands in for.
pub fn AxisStop.on_diagonal(self, n: Size) -> DiagonalStop? {
  if n == 1 and self is :inner { :near } else { none }
}

// Returns how many of a diagonal's stops, from the first, that leaves to be sampled.
pub fn sampled_on_diagonal(n: Size) -> Size {
  if AxisStop.inner.on_diagonal(n) is none { 3 } else { 2 }
}
