// Tests that look inside a run: what its alarms and witnesses do to its cells, checked in the
// user's coordinates, and that its count of calls does nothing to them.
import math
import random
import ./geometry/places { point_at }
import ./tests/fixtures { absolute, relative, touches, unit_box, unit_simplex }
import ./tests/scenes

// A cell as it was when it was split, with the error that its own samples gave it.
data Parent { shape: Shape, volume: F64, error: F64 }

fn center_of(shape: Shape) -> List<F64> {
  n = shape.dimension()
  point_at(
    shape,
    if shape is :box(_) { List.filled(n, 0.5) } else { List.filled(n + 1, 1.0 / F64(n + 1)) },
  )
}

fn steep(pole: [F64], point: [F64]) -> F64 {
  1.0 / (1e-9 + math.sum_of_pairs(pole, point, (a, b) => (a - b) * (a - b)))
}

fn answers_for(cell: meshes.Cell, parent: Parent) -> Bool {
  widths = parent.shape.widths()
  lengths = cuts.directions(cell.shape).map(direction => cuts.length(cell.shape, direction, widths))
  (lengths.all(length => length < 4.5) and cell.volume < 4.5.powi(widths.size) * parent.volume)
    or cell.readings[0].error >= min(cell.volume / parent.volume, 1.0) * parent.error
}

test "a cell that's much larger than a split neighbor is never more certain than that was" (
  seed: u32,
) {
  set_time_limit(120s)
  var rng = random.new(seed)
  n = rng.between(1, 4)
  var run = Integration.new([if rng.chance(0.5) { unit_box(n) } else { unit_simplex(n) }], 1)

  // A pole draws the splits to one place, where they soon outrun their neighbors.
  pole = List.filled_by(n, _ => rng.float() / F64(n))
  run.add_solid(0, (point, edit out) => { out[0] = steep(pole, point) })
  var parents = List<Parent>()
  for _ in 0..rng.between(1, 50) {
    split = run.mesh.next_split() else break
    cell = run.mesh.cells[split.cell]
    error = run.history.record_of(split.cell).errors[0]
    parents.push(Parent { shape: cell.shape, volume: cell.volume, error })
    run.split(split, (point, edit out) => { out[0] = steep(pole, point) })
  }

  for parent in parents {
    for face in places.face_places(parent.shape) {
      point = point_at(parent.shape, face)
      across = run.mesh.cells.filter(cell => {
        touches(cell.shape, point) and not touches(parent.shape, center_of(cell.shape))
      })

      // Where several cells meet at the point, any one of them will do.
      expect across.is_empty() or across.any(cell => answers_for(cell, parent))
    }
  }
}

test "whichever sample sees a lone spike, it's followed until its cell is small" (seed: u32) {
  set_time_limit(120s)
  var rng = random.new(seed)
  n = rng.between(1, 8)
  part = if rng.chance(0.5) { unit_box(n) } else { unit_simplex(n) }
  volume = part.shape.volume() else panic("the part isn't flat")
  count = readings.cost(part.shape)
  sample = if rng.chance(0.2) { count - 1 } else { rng.below(count) }

  // At a much looser tolerance, a spike on a corner probe is too small to matter from the start.
  var run = Integration.new([part], 1), spike = List<F64>(), calls = 0
  _ = run.refine([absolute(1e-5 * volume)], (point, edit out) => {
    if calls == sample { spike = copy point }
    calls += 1
    out[0] = F64(Int(point == spike))
  })

  expect run.cells().any(cell => touches(cell.shape, spike) and cell.volume <= 4e-5 * volume)
}

// Canceled splits can leave a resumed run with any count of calls.
test "the count of calls so far changes no split" (seed: u32) {
  peaks = scenes.peaks_from(seed, 1)
  endings = [0, 1 + Int(seed), 1 << 50].map(wasted => {
    var run = Integration { ..Integration.new([peaks.part], 1), evaluations: wasted }
    _ = run.refine(
      [relative(1e-4)],
      (p, edit out) => peaks.field(p, edit out),
      wasted + 4000,
    ) catch Problem.out_of_evaluations(_) {}

    run.cells()
  })

  expect endings.all(cells => cells == endings[0])
}
