// The user's labeled parts, checked and measured.
import ./geometry/charts { Chart, Guide }
import ./geometry/shapes { Flaw, Interval, Shape }

// Several parts may have the same label, as the cells of one material in a mesh would.
pub data Part { label: Text, shape: Shape, guides: List<Guide> = [] }

// Makes a box from the (low, high) ends of each axis, which may be infinite. If there are
// `guides`, there's one for each axis.
pub fn Part.box(take label: Text, sides: [(F64, F64)], take guides: List<Guide> = []) -> Part {
  Part { label, shape: :box(sides.map(((low, high)) => Interval { low, high })), guides }
}

// Makes a segment, a triangle, a tetrahedron or one of their kin, from its vertices in any order.
pub fn Part.simplex(take label: Text, take vertices: List<List<F64>>) -> Part {
  Part { label, shape: :simplex(vertices) }
}

// The first part that was refused. `index` is its position among the parts.
pub data BadPart { index: Int, label: Text, flaw: Flaw }

BadPart is Shown {
  fn text(self) -> Text { "can't integrate over part {@index} ({@label}): {@flaw}" }
}

// A part that isn't flat. `widths` has its extent along each axis. Those and its volume are as its
// chart draws them, and so are finite. `label` is a position among the domain's labels.
pub data Solid {
  part: Size,
  volume: F64,
  widths: List<F64>,
  chart: Chart = charts.plain,
  label: Size? = none,
}

// `labels` has those with tolerances of their own, in the order of their first parts.
pub type Domain {
  pub readonly parts: List<Part>,
  pub readonly solids: List<Solid>,
  pub readonly labels: Set<Text>,
}
  claim are_solids_of(@solids, @parts)
  claim every label in @labels {
    any part in @parts { part.label == label }
  }
  claim every solid in @solids { solid.label == @labels.position(@parts[solid.part].label) }

// The solids are the parts that aren't flat, each once and in order.
spec fn are_solids_of(solids: [Solid], parts: [Part]) -> Bool {
  (every solid in solids {
    solid.part < parts.size and not parts[solid.part].shape.is_flat()
  })
    and (every at, solid in solids {
      every earlier in solids[..at] { earlier.part < solid.part }
    })
    and every index, part in parts {
      part.shape.is_flat() or any solid in solids { solid.part == index }
    }
}

spec fn has_sound_guides(part: Part) -> Bool {
  (part.guides.is_empty() or (part.shape is :box(sides) and sides.size == part.guides.size))
    and every guide in part.guides {
      guide.center.is_finite() and guide.scale.is_finite() and guide.scale > 0.0
    }
}

// It leaves out any of the `named` labels that no part has.
pub fn Domain.new(take parts: List<Part>, named: [Text] = []) -> Domain fails BadPart {
  claim if succeeds { identical(result.parts, old parts) }
  claim if succeeds {
    every part in result.parts { has_sound_guides(part) }
  }

  wanted = Set.of(named)
  var labels = Set<Text>()
  for part in parts {
    if wanted.has(part.label) { labels.add(part.label) }
  }

  var solids = List<Solid>()
  for index, part in parts {
    shape = part.shape
    if (shape.flaw() else charts.flaw_in(part.guides, shape)) is some(flaw) {
      fail BadPart { index, label: part.label, flaw }
    }

    if shape.dimension() != parts[0].shape.dimension() {
      fail BadPart { index, label: part.label, flaw: :other_dimension }
    }

    if shape.is_flat() { continue }
    chart = Chart.new(shape, part.guides)
    volume = chart.volume(shape)
      else fail BadPart { index, label: part.label, flaw: :size_out_of_range }
    label = labels.position(part.label)
    solids.push(Solid { part: index, volume, widths: chart.widths(shape), chart, label })
  }

  Domain { parts, solids, labels }
}
