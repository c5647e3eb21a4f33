// The two steps by which a run changes: sampling its next part, and splitting a cell.
//
// Nothing here sees a tolerance or a budget, for the reason that meshes.stet gives.

part of cubature

fn Integration.part_of(self, solid: Size) -> read Part { @domain.parts[@domain.solids[solid].part] }

// This covers every field but the count of calls, including any that's added later.
spec fn has_same_state(a: Integration, b: Integration) -> Bool {
  identical(a, Integration { ..b, evaluations: a.evaluations })
}

// The run is as it was at the start, or as one of the steps since then left it.
spec fn is_reached(run: Integration, start: Integration) -> Bool {
  has_same_state(run, start)
    or (any Integration.add_solid(left) returned _ { has_same_state(run, left) })
    or any Integration.split(left) returned _ { has_same_state(run, left) }
}

spec fn spends_at_most(before: Integration, after: Integration, calls: Int) -> Bool {
  0 <= after.evaluations - before.evaluations <= calls
}

fn Integration.add_solid<E>(edit self, solid: Size, f: fn([F64], edit [F64]) fails E) {
  require solid < @domain.solids.size
  proved require solid == @mesh.added()

  claim identical(@domain, old @domain) and @mesh.outputs() == (old @mesh).outputs()
  claim if succeeds {
    @mesh.added() == (old @mesh).added() + 1
  } else {
    has_same_state(self, old self)
  }

  claim spends_at_most(old self, self, readings.cost(@part_of(solid).shape))

  // A part's first cell is the whole of it.
  claim if succeeds {
    whole = Region { solid, shape: @part_of(solid).shape, volume: @domain.solids[solid].volume }
    identical(regions_of(@mesh.cells), regions_of(old @mesh.cells) + [whole])
  }

  (cell, record) = @measure(solid, @part_of(solid).shape, @domain.solids[solid].volume, 0, f)
  @history.add(record)
  @mesh.add(cell)
}

// Both halves are measured before anything changes, so a failure leaves the run as it was.
fn Integration.split<E>(edit self, split: Split, f: fn([F64], edit [F64]) fails E) {
  require split.cell < @mesh.cells.size

  claim identical(@domain, old @domain) and @mesh.outputs() == (old @mesh).outputs()
  claim if succeeds { @mesh.added() == (old @mesh).added() } else { has_same_state(self, old self) }
  claim spends_at_most(old self, self, 2 * readings.cost((old @mesh.cells)[split.cell].shape))

  // Both halves stay in the part that the cell was in, and so does every other cell.
  claim if succeeds {
    @mesh.cells.map(cell => cell.solid)
      == (old @mesh.cells).map(cell => cell.solid) + [(old @mesh.cells)[split.cell].solid]
  }

  claim if succeeds {
    was = (old @mesh.cells)[split.cell]
    halves = cuts.halves(was.shape, split.direction, @domain.solids[was.solid].chart)
    regions.is_halved(regions_of(old @mesh.cells), regions_of(@mesh.cells), split.cell, halves)
  }

  whole = @mesh.cells[split.cell]
  (solid, volume, depth) = (whole.solid, whole.volume, whole.depth + 1)
  chart = @domain.solids[solid].chart
  (a, b) = cuts.halves(whole.shape, split.direction, chart)
  spec halves = (a, b)
  (lower, lower_record) = @measure(solid, a.shape, a.share * volume, depth, f)
  (upper, upper_record) = @measure(solid, b.shape, b.share * volume, depth, f)

  // The neighbors are found from the whole cell's faces, so they're warned while it's still there.
  before = View { cells: @mesh.cells, history: @history, solid: @domain.solids[solid] }
  @mesh.doubt(@lookout.warn_neighbors(split.cell, before), chart)

  @history.split(split.cell, Cut.new(split.direction, lower.shape), lower_record, upper_record)
  @mesh.split(split.cell, lower, upper, split.for_label)
  spec halved = regions_of(@mesh.cells)

  // What the cell held is judged by its halves' shapes and samples, so they have to be in place.
  after = View { cells: @mesh.cells, history: @history, solid: @domain.solids[solid] }
  @mesh.doubt(@lookout.hand_down(split, after), chart)
  prove identical(regions_of(@mesh.cells), halved)
  proof regions.halving_keeps_cover(regions_of(old @mesh.cells), halved, split.cell, halves)
}

fn Integration.measure<E>(
  edit self,
  solid: Size,
  take shape: Shape,
  volume: F64,
  depth: Size,
  f: fn([F64], edit [F64]) fails E,
) -> (meshes.Cell, Record) {
  proved require solid < @domain.solids.size and not @part_of(solid).shape.is_flat()

  claim if succeeds {
    result.0.solid == solid
      and result.0.label == @domain.solids[solid].label
      and identical((result.0.shape, result.0.volume), (old shape, volume))
  }

  claim has_same_state(self, old self)
  claim spends_at_most(old self, self, readings.cost(old shape))

  (start, cost) = (@evaluations, readings.cost(shape))
  outputs = @mesh.outputs()
  var lens = Lens.for_cell(shape, @domain.solids[solid].chart, outputs)
  stretched = lens.map(own => own.drawn_shape())
  drawn_shape = stretched else shape
  var values = List<F64>()
  values.reserve(cost * outputs)
  tally = readings.sample(drawn_shape, outputs, (drawn, edit out) => {
    invariant 0 <= @evaluations - start <= cost
    invariant has_same_state(self, old self)

    if @evaluations - start >= cost { panic("a rule takes as many samples as its cost") }
    if edit lens is some(own) {
      own.aim(drawn)
      @sample(solid, own.point, edit out, f)
      own.pass(drawn, edit out)
    } else {
      @sample(solid, drawn, edit out, f)
    }

    values.extend(out)
  })

  units = @domain.solids[solid].widths
  found = if lens is some(own) {
    readings.through_lens(own, tally, shape, volume, units)
  } else {
    readings.from_tally(tally, shape, volume, units)
  }

  if found.find_where(reading => not reading.is_finite()) is some(output) {
    fail Problem.overflow(output)
  }

  record = Record { volume, errors: found.map(reading => reading.error), values }
  label = @domain.solids[solid].label
  (meshes.Cell { solid, shape, volume, depth, readings: found, label }, record)
}

// This is the only place where the user's function is called.
fn Integration.sample<E>(
  edit self,
  solid: Size,
  point: [F64],
  edit out: [F64],
  f: fn([F64], edit [F64]) fails E,
) {
  claim has_same_state(self, old self) and @evaluations == old @evaluations + 1
  claim if succeeds {
    every value in out { value.is_finite() }
  }

  // An output that `f` forgets would otherwise keep a value from another point.
  out.fill(F64.nan())
  @evaluations += 1
  f(point, edit out)
  if out.find_where(value => not value.is_finite()) is some(output) {
    fail Problem.not_finite(output, @part_of(solid).label, copy point)
  }
}
