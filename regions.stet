// What it means for cells to cover their parts. Only claims use this.
import ./domains { Domain }
import ./geometry/cuts { Half }
import ./geometry/shapes { Shape }
import ./meshes { Cell }

// This is where a cell is, without what was found there.
pub spec data Region { solid: Int, shape: Shape, volume: F64 }

pub spec fn regions_of(cells: [Cell]) -> [Region] {
  cells.map(cell => Region { solid: cell.solid, shape: cell.shape, volume: cell.volume })
}

// If one of the first `sampled` solids is a box, each of its points is in exactly one of its
// regions. No other point is in any.
pub spec fn cover(regions: [Region], domain: Domain, sampled: Int) -> Bool {
  every at, solid in domain.solids {
    every point: List<F64> {
      times_covered(point, at, regions)
        == if at < sampled { cuts.times_in_box(point, domain.parts[solid.part].shape) } else { 0 }
    }
  }
}

spec fn times_covered(point: [F64], solid: Int, regions: [Region]) -> Int {
  regions.sum(region => if region.solid == solid {
    cuts.times_in_box(point, region.shape)
  } else {
    0
  })
}

// One region has given way to these halves, which stay in its part, and the rest are unchanged.
pub spec fn is_halved(before: [Region], after: [Region], at: Int, halves: (Half, Half)) -> Bool {
  whole = before.get(at) else return false
  lower = Region { ..whole, shape: halves.0.shape, volume: halves.0.share * whole.volume }
  upper = Region { ..whole, shape: halves.1.shape, volume: halves.1.share * whole.volume }
  identical(after, before.with_item_at(at, lower) + [upper])
}

pub proof fn halving_keeps_cover(before: [Region], after: [Region], at: Int, halves: (Half, Half)) {
  require is_halved(before, after, at, halves), cuts.divide(before[at].shape, halves)
  claim every solid: Int {
    every point: List<F64> {
      times_covered(point, solid, after) == times_covered(point, solid, before)
    }
  }
}
