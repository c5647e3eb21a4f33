// Follows a peak across the faces between a part's cells.
//
// A peak that one cell is closing in on can reach into a neighbor whose samples are too far apart
// to see it. So a cell that's split warns the neighbors that are much larger, and they're no more
// certain than it was until they've been cut down toward its size there. That doesn't depend on the
// function's values, so it works on any background.
import ../geometry/charts { Chart }
import ../geometry/cuts
import ../geometry/marks { Mark }
import ../geometry/shapes { Shape }
import ../histories { Contact, View }
import ../meshes { Cell, Doubt, Split }

// A neighbor is much larger if it's this many times as long in some direction. Less than this, and
// smooth functions cost over twice the calls. Much more, and the neighbor loses the edge of a peak.
const much_longer = 4.5

// `mark` is where the cell that was split touches the one that holds the alarm. The other fields
// are that first cell's.
type Alarm { mark: Mark, errors: List<F64>, widths: List<F64>, volume: F64 }

pub type Alarms { of_cell: Map<Size, List<Alarm>> }

pub fn Alarms.new() -> Alarms { Alarms { of_cell: Map() } }

// Warns the neighbors of a cell that's about to be split. If it has glimpsed something thin, it
// warns them of that too, with the errors that its leads call for.
pub fn Alarms.sound(
  edit self,
  cell: Size,
  contacts: [Contact],
  glimpsed: List<F64>?,
  view: View,
) -> List<Doubt> {
  (cells, chart, record) = (view.cells, view.solid.chart, view.history.record_of(cell))
  (widths, volume) = (chart.widths(cells[cell].shape), cells[cell].volume)
  var doubts = List<Doubt>()
  for contact in contacts {
    (neighbor, mark) = (contact.neighbor, contact.mark)

    // These are the cell's own errors. If a doubt were passed on, it could go round forever.
    if is_much_larger(cells[neighbor], chart, widths, volume) {
      doubts.push(@hold(neighbor, cells, Alarm { mark, errors: record.errors, widths, volume }))
    }

    errors = glimpsed else continue
    narrow = narrowed(widths, cells[cell].shape, contact.face)
    if is_much_larger(cells[neighbor], chart, narrow, volume) {
      doubts.push(@hold(neighbor, cells, Alarm { mark, errors, widths: narrow, volume }))
    }
  }

  doubts
}

// A ridge can cross a box's face anywhere, so a neighbor has to be finer along that face to see it.
// It may still be long in the direction that the ridge runs.
fn narrowed(widths: [F64], shape: Shape, face: Size) -> List<F64> {
  List.filled_by(widths.size, axis => {
    if shape is :box(_) and axis != marks.axis_of(face) { widths[axis] / 2.0 } else { widths[axis] }
  })
}

// Gives the alarms of a cell that was just split to its halves, if they're still too large.
pub fn Alarms.hand_down(edit self, split: Split, view: View) -> List<Doubt> {
  (cells, chart, cut) = (view.cells, view.solid.chart, view.history.last_cut(split.cell))
  var doubts = List<Doubt>(), held = @of_cell.swap_remove(split.cell) else []
  for edit alarm in held {
    side = alarm.mark.descend(cut)
    half = split.half(side, cells)
    if is_much_larger(cells[half], chart, alarm.widths, alarm.volume) {
      doubts.push(@hold(half, cells, alarm))
    }
  }

  doubts
}

fn Alarms.hold(edit self, cell: Size, cells: [Cell], take alarm: Alarm) -> Doubt {
  // A sliver can stay long however often it's cut, but it has ever less room to hide anything.
  share = min(cells[cell].volume / alarm.volume, 1.0)
  doubt = Doubt { cell, errors: alarm.errors.map(error => share * error), units: alarm.widths }
  @of_cell.get_or_insert(cell, []).push(alarm)
  doubt
}

fn is_much_larger(cell: Cell, chart: Chart, widths: [F64], volume: F64) -> Bool {
  // A slanted sliver is wide on every axis, so only its volume shows how fine it is.
  if cell.volume / volume >= much_longer.powi(widths.size) { return true }

  directions = cuts.directions(cell.shape)
  directions.any(direction => cuts.length(cell.shape, direction, widths, chart) >= much_longer)
}
