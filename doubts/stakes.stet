// How much error a cell has at stake, when something of a known height may be hiding in it.
import ../meshes { Cell }

// Something is thin once it has outlasted this many cuts for each axis. With fewer, the flanks of a
// round peak count as ridges, and in five dimensions that doubles the calls.
const thin_cuts = 4

// What one sample saw is taken to speak for this much of the room that there is for it.
const doubted_share = 0.25

// What may lie outside a cell counts for at most this, which stops short of overflowing a total.
const most_error = 1e295

// Returns how many cuts something has to outlast to count as thin in a cell.
pub fn thin_age(cell: Cell) -> Int { thin_cuts * cell.shape.dimension() }

// Returns the error for something of this height, which could be anywhere in a volume.
pub fn within(volume: F64, height: F64) -> F64 { doubted_share * height * volume }

// Returns the error in a cell for something of this height, which was found at this depth. It may
// be as thick as the cell is, and nearly as long and broad as the one that found it.
pub fn through(cell: Cell, height: F64, depth: Int) -> F64 {
  n = cell.shape.dimension()
  cuts_since = max(cell.depth - depth - thin_age(cell), 0)
  room = cell.volume.ldexp(cuts_since - cuts_since / n)
  max(within(cell.volume, height), min(within(room, height), most_error))
}
