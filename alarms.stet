// Follows a peak across the faces between a part's cells.
//
// A peak that one cell is closing in on can reach into a neighbor whose samples are too far apart
// to see it. So a cell that's split warns the neighbors that are much larger, and they're no more
// certain than it was until they've been cut down toward its size there. That doesn't depend on the
// function's values, so it works on any background.
import ./geometry/charts { Chart }
import ./geometry/cuts
import ./geometry/marks { Cut }
import ./histories { History }
import ./meshes { Cell, Doubt, Split }

// A neighbor is much larger if it's this many times as long in some direction. Less than this, and
// smooth functions cost over twice the calls. Much more, and the neighbor loses the edge of a peak.
const much_longer = 4.5

// `mark` is where the cell that was split touches the one that holds the alarm. The other fields
// are that first cell's.
type Alarm { mark: List<F64>, errors: List<F64>, widths: List<F64>, volume: F64 }

pub type Alarms { of_cell: Map<Size, List<Alarm>> }

pub fn Alarms.new() -> Alarms { Alarms { of_cell: Map() } }

// Warns the neighbors of a cell that's about to be split.
pub fn Alarms.sound(
  edit self,
  history: History,
  cells: [Cell],
  cell: Size,
  chart: Chart,
) -> List<Doubt> {
  // These are the cell's own errors. If a doubt were passed on, it could go round forever.
  errors = history.record_of(cell).errors
  (widths, volume) = (chart.widths(cells[cell].shape), cells[cell].volume)

  var doubts = List<Doubt>(), faces = marks.face_centers(cells[cell].shape, chart)
  for edit mark in faces {
    neighbor = history.cross(cell, edit mark) else continue
    if is_much_larger(cells[neighbor], chart, widths, volume) {
      doubts.push(@hold(neighbor, cells, Alarm { mark, errors, widths, volume }))
    }
  }

  doubts
}

// Gives the alarms of a cell that was just split to its halves, if they're still too large.
pub fn Alarms.hand_down(
  edit self,
  split: Split,
  cut: Cut,
  cells: [Cell],
  chart: Chart,
) -> List<Doubt> {
  var doubts = List<Doubt>(), held = @of_cell.swap_remove(split.cell) else []
  for edit alarm in held {
    side = marks.side_of(alarm.mark, cut)
    marks.enter_half(edit alarm.mark, cut, side)
    half = split.half(side, cells)
    if is_much_larger(cells[half], chart, alarm.widths, alarm.volume) {
      doubts.push(@hold(half, cells, alarm))
    }
  }

  doubts
}

fn Alarms.hold(edit self, cell: Size, cells: [Cell], take alarm: Alarm) -> Doubt {
  // A sliver can stay long however often it's cut, but it has ever less room to hide anything.
  share = min(cells[cell].volume / alarm.volume, 1.0)
  doubt = Doubt { cell, errors: alarm.errors.map(error => share * error), units: alarm.widths }
  @of_cell.get_or_insert(cell, []).push(alarm)
  doubt
}

fn is_much_larger(cell: Cell, chart: Chart, widths: [F64], volume: F64) -> Bool {
  // A slanted sliver is wide on every axis, so only its volume shows how fine it is.
  if cell.volume / volume >= much_longer.powi(widths.size) { return true }

  directions = cuts.directions(cell.shape)
  directions.any(direction => cuts.length(cell.shape, direction, widths, chart) >= much_longer)
}
