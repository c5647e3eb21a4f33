fn square() -> Part { Part.box("square", [(0.0, 2.0), (0.0, 2.0)]) }

test "flat parts stay in the domain, but aren't solids" {
  domain = Domain.new([
    Part.box("edge", [(0.0, 2.0), (1.0, 1.0)]),
    square(),
    Part.simplex("line", [[0.0, 0.0], [1.0, 1.0], [2.0, 2.0]]),
    Part.simplex("roof", [[0.0, 2.0], [2.0, 2.0], [1.0, 3.0]]),
  ])

  expect domain.parts.size == 4
  expect domain.solids == [
    Solid { part: 1, volume: 4.0, widths: [2.0, 2.0] },
    Solid { part: 3, volume: 1.0, widths: [2.0, 1.0] },
  ]
}

fn flaw_in_second(take part: Part) -> Flaw? {
  _ = Domain.new([square(), part]) catch bad {
    expect bad.index == 1 and bad.label == "bad"
    return bad.flaw
  }

  none
}

test "a bad part is refused by its position and label" {
  expect flaw_in_second(Part.box("bad", [(0.0, 1.0), (1.0, 0.0)])) == :reversed
  expect flaw_in_second(Part.box("bad", [(0.0, 1.0)])) == :other_dimension
  expect flaw_in_second(Part.box("bad", [(0.0, 0.0)])) == :other_dimension
  expect flaw_in_second(Part.box("bad", List.filled(3, (0.0, 1.0)))) == :other_dimension
}

test "a part whose volume underflows is refused, and not called flat" {
  expect flaw_in_second(Part.box("bad", [(0.0, 1e-200), (0.0, 1e-200)])) == :size_out_of_range
}

test "any shape is taken or refused without a panic" (shape: Shape) {
  domain = Domain.new([Part { label: "any", shape }]) catch bad {
    expect "{bad}".starts_with("can't integrate over part 0 (any): ")
    return
  }

  expect domain.solids.all(solid => solid.volume > 0.0 and solid.widths.all(width => width > 0.0))
}
